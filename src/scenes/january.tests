// The books that most scenes start from, the run that January makes of them, and what a crash
// leaves of that run.
import io
import server/scenarios { read_file, run_command }
import /src/helpers { by_hand, files_in, header, payrun, read_ledger, undo_release }
import /src/main { with_empty_books }

// The machine has this as january.csv.
pub const january = """
  {header}invoice,Acme,A-1,2027-01-01,2027-01-05,100.10
  invoice,Acme,A-2,2027-01-02,2027-01-07,50
  invoice,Acme,a1,2027-01-03,2027-01-05,100.10
  invoice,Acme,A-3,2027-01-04,2027-02-04,7
  credit,Acme,C-1,2027-01-02,,30.05
  invoice,Bolt,B-1,2027-01-01,2027-01-05,40
  credit,Bolt,C-1,2027-01-02,,65
  """

pub const pay_january = "pay --date 2027-01-07"

// This takes one invoice out of that run, and leaves it a file.
pub const reject_one = "reject Acme A-2"

pub const january_file = """
  record,reference,date,supplier,number,amount
  payment,000001-0001,2027-01-07,Acme,,120.05
  invoice,000001-0001,,Acme,A-1,100.10
  invoice,000001-0001,,Acme,A-2,50.00
  credit,000001-0001,,Acme,C-1,-30.05
  total,run-000001,2027-01-07,,,120.05

  """

// This is the file's SHA-256, as sha256sum gives it.
pub const january_receipt = "0cd64e920a9d1931859e7cba72eb43f34b5128ddde745951619c14ca565ee95a\n"

pub const january_notices: List<Text> = [
  """
    Payment notice 000001-0001
    To: Acme
    Date: 2027-01-07

    Invoice A-1  100.10
    Invoice A-2   50.00
    Credit C-1   -30.05
    Amount paid  120.05

    """,
  """
    Payment notice 000001-0002
    To: Bolt
    Date: 2027-01-07

    Invoice B-1   40.00
    Credit C-1   -40.00
    Amount paid    0.00

    Your credits cover these invoices, so no payment was made.

    """,
]

// What the next command says, if a crash came after the release.
pub const recovered = "payrun: run-000001 was interrupted, and is now finished\n"

pub fn with_books(scene: fn()) {
  with_empty_books(() => {
    _ = payrun("add january.csv")
    scene()
  })
}

// Leaves a run as a crash just before its release would.
pub fn stage_without_release(command: Str = pay_january, run: Str = "run-000001") {
  before = read_ledger()
  _ = payrun(command)
  undo_release("books", run, before)
}

// Leaves January's run as a crash just after its release would.
pub fn release_without_finish() {
  stage_without_release()
  by_hand(() => io.rename("books/outbox/.run-000001.staged", "books/outbox/run-000001.csv"))
}

// Checks that the books say that January's run happened exactly if the collector has its file.
pub fn check_agreement(collected: [Text]) {
  expect collected.size <= 1 and collected.all(file => file == january_file)
  listed = run_command("books invoices")
  expect listed.exit_code == 0
  expect listed.stdout.count(",settled,") == 3 * collected.size
  expect payrun("credits").contains("30.05,30.05,0.00") == (collected.size == 1)

  notices = files_in("notices").filter(path => not path.contains("/."))
  expect notices.size == 2 * collected.size
  if not notices.is_empty() { expect notices.filter_map(read_file) == january_notices }
}
