import ./account { Id, Status }
import ./helpers { chars_where, day, header }
import ./names { supplier_key }

const rows = "invoice,Acme,A-1,2027-01-01,2027-01-05,100.00\ncredit,Acme,C-1,2027-01-02,,30\n"

fn Ledger.invoice(self, supplier: Str, number: Str) -> read Invoice? {
  (try @account(supplier)).invoices.get(Id { number })
}

fn Ledger.credit(self, supplier: Str, number: Str) -> read Credit? {
  (try @account(supplier)).credits.get(Id { number })
}

fn ledger_with_rows() -> Ledger {
  var ledger = Ledger()
  expect add_rows(edit ledger, header + rows)
    == Summary { invoices: 1, credits: 1, new_suppliers: ["Acme"] }
  ledger
}

test "rows that the ledger has are skipped, even once they're settled" {
  var ledger = ledger_with_rows()
  _ = ledger.make_run(day(5))
  before = copy ledger
  expect add_rows(edit ledger, header + rows.replace("Acme", "ACME")) == Summary { known: 2 }
  expect ledger == before
}

test "a supplier is new once, by their first spelling, and not after being emptied" {
  var ledger = ledger_with_rows()
  ledger.correct("Acme", "A-1", :remove_invoice)
  ledger.correct("Acme", "C-1", :remove_credit)
  text = header
    + rows.replace("Acme", " Zed ")
    + rows
    + rows.replace("Acme", "Bolt")
    + rows.replace("Acme", "ZED")
  expect add_rows(edit ledger, text).new_suppliers == ["Zed", "Bolt"]
}

test "a copy of an invoice is held, even once the first is settled" {
  var ledger = ledger_with_rows()
  _ = ledger.make_run(day(5))
  summary = add_rows(edit ledger, header + "invoice,Acme,a 001,2027-01-03,2027-01-05,90\n")
  expect summary.held == [Suspect { supplier: "Acme", number: "a 001", like: "A-1 from Acme" }]
  expect ledger.invoice("Acme", "a 001")?.status == :held("A-1 from Acme")
}

test "however often suppliers are joined, each entry is known under each name" {
  var ledger = Ledger()
  names: List<Text> = ["Acme", "Bolt", "Cog", "Dyn"]
  for at, name in names {
    _ = add_rows(edit ledger, header + rows.replace("Acme", name).replace("01-0", "0{at + 1}-0"))
  }

  _ = ledger.make_run(Date { year: 2027, month: 5, day: 1 })
  ledger.join("Bolt", "Acme")
  ledger.join("Dyn", "Cog")
  ledger.join("Eel", each("Acme", "Dyn"))
  if each(true, false) { ledger.join("dyn", "bolt") } else { ledger.join("bolt", "dyn") }

  for name in names + ["EEL"] {
    for month in 1..=4 {
      text = header + rows.replace("Acme", name).replace("01-0", "0{month}-0")
      expect add_rows(edit ledger, text) == Summary { known: 2 }
    }

    for row in rows.replace("Acme", name).replace("01-0", "05-0").lines() {
      expect add_rows(edit ledger, header + row) fails BadRow { problem: :conflict, .. }
    }
  }
}

test "a copy is noticed under another of its supplier's names" {
  var ledger = ledger_with_rows()
  ledger.join("Zed", "Acme")
  summary = add_rows(edit ledger, header + "invoice,ZED,a 001,2027-01-03,2027-01-05,90")
  expect summary.held == [Suspect { supplier: "ZED", number: "a 001", like: "A-1 from Acme" }]
  expect add_rows(edit ledger, header + "credit,Zed,c01,2027-01-03,,30") fails BadRow {
    line: 2,
    problem: :like_credit("C-1 from Acme"),
  }
}

table Copy       | row: Str {
  number         | "invoice,Acme,a 001,2027-01-03,2027-01-05,90"
  date           | "invoice,Acme,X,2027-01-01,2027-01-09,100"
  digits         | "invoice,Acme,Z-1,2027-01-03,2027-01-09,100"
  other_supplier | "invoice,Acne,A-1,2027-01-01,2027-01-09,100"
}

test "each kind of copy is held, whatever has become of the first" {
  var ledger = Ledger()
  ledger.add_invoice("Acme", "A-1", Invoice {
    date: day(1),
    due: day(5),
    amount: 100,
    status: each(Status.open, Status.held("A-0"), Status.rejected, Status.settled(1)),
  })

  [held] = add_rows(edit ledger, header + each(Copy.all).row).held else panic("it's held")
  expect ledger.invoice(held.supplier, held.number)?.status == :held("A-1 from Acme")
}

test "a spreadsheet's export is read" {
  var ledger = Ledger()
  text = "\u{feff}Amount, Kind ,Supplier,Number,Date,Due,Note\r\n"
    + "5.5,invoice,\"Müller, Sohn\", 007 ,2027-01-01,2027-01-05,x\r\n"
  _ = add_rows(edit ledger, text)
  expect ledger.invoice("MÜLLER, SOHN", "007")?.amount == 5.50
}

test "a no-break space or an invisible character doesn't make another supplier" {
  var ledger = Ledger()
  pasted = each("Acme\u{a0}Ltd", "Acme Ltd\u{200b}", "\u{feff}Acme Ltd")
  summary = add_rows(edit ledger, """
    {header}invoice,Acme Ltd,1,2027-01-01,2027-01-05,100
    invoice,{pasted},01,2027-01-02,2027-01-05,100
    credit,{pasted},C,2027-01-01,,500
    """)
  expect summary.held.size == 1
  expect ledger.make_run(day(5)).total == 0
}

// Whether the row's name is refused, or else is known to be Acme's A-1.
fn is_nothing_new(supplier: Str, number: Str) -> Bool {
  var ledger = Ledger()
  _ = add_rows(edit ledger, "{header}invoice,Acme Ltd,A-1,2027-01-01,2027-01-05,1")
  summary = add_rows(
    edit ledger,
    "{header}invoice,\"{supplier}\",\"{number}\",2027-01-01,2027-01-05,1",
  ) catch BadRow { problem: :flawed(_), .. } {
    return true
  }

  summary == Summary { known: 1 }
}

test "no space or invisible character makes a new supplier, or a name by itself" {
  for c in chars_where(c => c.is_space() or unicode.is_default_ignorable(c)) {
    inside: Text = if c.is_space() { "Acme{c}Ltd" } else { "Ac{c}me Ltd" }
    for supplier in [inside, "{c}Acme Ltd", "Acme {c} Ltd", "Acme Ltd {c}", "{c}", "{c} {c}"] {
      expect is_nothing_new(supplier, "A-1")
    }

    expect is_nothing_new("Bolt", "{c}")
  }
}

// Whether a file with a row from each of these is accepted.
fn can_both_be_added(first: Str, second: Str) -> Bool {
  var ledger = Ledger(), file = csv.Writer.for_programs(',')
  for supplier in [first, second] {
    file.write_row(["credit", supplier, "1", "2027-01-01", "", "5"])
  }

  _ = add_rows(edit ledger, header + file.take_text()) catch BadRow { line: 3, .. } { return false }
  true
}

test "no punctuation or symbol splits a supplier, but letters, accents and digits count" {
  for c in chars_where(c => unicode.category(c).label[0] is 'P' | 'S') {
    expect not can_both_be_added("Acme Ltd", "Ac{c}me Ltd")
    expect not can_both_be_added("{c}Acme{c}Ltd {c}", "ACME LTD")
  }

  for (first, second) in [
    ("Muller", "Müller"),
    ("कमल", "कमला"),
    ("Unit 1", "Unit 01"),
    ("山田", "山本"),
  ] {
    expect can_both_be_added(first, second)
  }
}

// Whether rows from these would open two accounts.
fn are_split(first: Str, second: Str) -> Bool {
  supplier_key(first) != supplier_key(second) and can_both_be_added(first, second)
}

// In Turkish and Azerbaijani, the capital of i is İ, and the small letter of I is ı.
test "no change of case splits a supplier, by the usual rules or the Turkish ones" {
  for c in chars_where(c => unicode.is_upper(c) or unicode.is_lower(c)) {
    for name in ["A{c}z", unicode.nfd("A{c}z")] {
      for retyped in [
        unicode.upper(name),
        unicode.lower(name),
        unicode.upper(name.replace("i", "İ")),
        unicode.lower(name.replace("İ", "i").replace("I", "ı")),
      ] {
        expect (name, retyped, are_split(name, retyped)) == (name, retyped, false)
      }
    }
  }
}

test "the four letters i are one, and any other accent on them still counts" {
  letters: List<Text> = ["i", "ı", "I", "İ", "I\u{307}"]
  (one, other) = (each(letters), each(letters))
  expect not are_split("K{one}l{other}ç", "K{other}l{one}ç")
  for accented in ["í", "Î", "ï", "į", "ị"] { expect are_split("K{one}l", "K{accented}l") }
  expect are_split("{one}zak", "{other}żak") and are_split("Çel{one}k", "Cel{other}k")
}

test "another name counts when a near spelling is refused" {
  var ledger = ledger_with_rows()
  ledger.join("Zed Ltd", "Acme")
  expect add_rows(edit ledger, header + rows.replace("Acme", "Zed Ltd.")) fails BadRow {
    line: 2,
    problem: :like_supplier(Near { name: "Zed Ltd", difference: :punctuation }),
  }
}

test "an emptied supplier's names are checked against others', and not against each other" {
  var ledger = ledger_with_rows()
  for name in ["Acme.", "Zed."] { ledger.join(name, "Acme") }
  ledger.correct("Zed.", "A-1", :remove_invoice)
  ledger.correct("Zed.", "C-1", :remove_credit)
  if each(false, true) {
    expect add_rows(edit ledger, header + rows).invoices == 1
    return
  }

  expect add_rows(edit ledger, header + rows.replace("Acme", "Zed") + rows) fails BadRow {
    line: 4,
    problem: :like_supplier(Near { name: "Zed", difference: :punctuation }),
  }
}

test "each of a stopped supplier's names keeps a near spelling out, but not their own rows" {
  var ledger = ledger_with_rows()
  for name in ["Acme.", "Zed"] { ledger.join(name, "Acme") }
  ledger.correct("Acme", "A-1", :remove_invoice)
  ledger.correct("Acme", "C-1", :remove_credit)
  ledger.set_stopped("Acme", true)

  (near, name): (Text, Text) = each(("Ac-me", "Acme"), ("zed.", "Zed"))
  expect add_rows(edit ledger, header + rows.replace("Acme", near)) fails BadRow(bad)
    and bad == BadRow { line: 2, problem: :like_supplier(Near { name, difference: :punctuation }) }
  expect add_rows(edit ledger, header + rows.replace("Acme", each("ACME", "Acme.", "Zed")))
    == Summary { invoices: 1, credits: 1 }
}

test "of two emptied suppliers with near names, one takes rows unless the other is stopped" {
  var ledger = Ledger()
  for name in ["Acme", "Acme."] {
    ledger.add_credit(name, "C", Credit { date: day(1), amount: 1 })
    ledger.correct(name, "C", :remove_credit)
    ledger.set_stopped(name, each(false, true))
  }

  (name, other): (Text, Text) = each(("Acme", "Acme."), ("Acme.", "Acme"))
  text = header + rows.replace("Acme", name)
  if ledger.account(other)?.is_stopped == true {
    expect add_rows(edit ledger, text) fails BadRow(bad)
      and bad.problem == :like_supplier(Near { name: other, difference: :punctuation })
  } else {
    expect add_rows(edit ledger, text) == Summary { invoices: 1, credits: 1 }
  }
}

// Spellings of one `firm` differ just in case, punctuation, spaces and the dot on an i. Those with
// one `account` are the same supplier.
table Spelling | text: Str      | firm: Int | account: Int {
  plain        | "Acme Ltd"     | 1         | 1
  upper        | "ACME  LTD"    | 1         | 1
  full_stop    | "Acme Ltd."    | 1         | 2
  hyphen       | "acme-ltd"     | 1         | 3
  joined       | "AcmeLtd"      | 1         | 4
  limited      | "Acme Limited" | 2         | 5
  dotless      | "Acme Lımıted" | 2         | 8
  dotted       | "ACME LİMİTED" | 2         | 9
  initials     | "A. Limited"   | 3         | 6
  initial      | "A Limited"    | 3         | 7
}

// `inherit` makes an entry as an earlier build would have, with no check on its supplier.
type Step =
  | add(List<(Spelling, Kind)>)
  | inherit(Spelling)
  | remove_all(Spelling)
  | stop(Spelling, Bool)

// The model is a list of the entries, each with its supplier's spelling and its number, and a list
// of the suppliers who are stopped.
test "a file is refused exactly if it would split a supplier, after any history" (
  steps: List<Step>,
) {
  var ledger = Ledger(), entries = List<(Spelling, Kind, Text)>(), stopped = List<Spelling>()
  for at, step in steps {
    match step {
      :add(file) => {
        var text = copy header, added = entries, first_split: (Int, List<Spelling>)? = none
        for row, (spelling, kind) in file {
          number = "{at + 1}x{row + 1}"
          text += "{kind.name},{spelling.text},{number},2027-01-01,2027-01-05,5\n"
          is_new = added.all(entry => entry.0.account != spelling.account)
          alike = (added.map(entry => entry.0) + stopped).filter(
            other => other.firm == spelling.firm and other.account != spelling.account
          )
          if first_split is none and is_new and not alike.is_empty() {
            first_split = (row + 2, alike)
          }

          added.push((spelling, kind, number))
        }

        var changed = copy ledger
        if first_split is some((line, alike)) {
          expect add_rows(edit changed, text) fails BadRow(bad)
            and bad.line == line
            and alike.any(other => names(bad, other))
        } else {
          summary = add_rows(edit changed, text)
          expect summary.invoices + summary.credits == file.size
          ledger = changed
          entries = added
        }
      }
      :inherit(spelling) => {
        ledger.add_credit(spelling.text, "old {at}", Credit { date: day(1), amount: 1 })
        entries.push((spelling, :credit, "old {at}"))
      }
      :remove_all(spelling) => {
        for (had, kind, number) in entries.filter(entry => entry.0.account == spelling.account) {
          ledger.correct(
            had.text,
            number,
            if kind is :credit { :remove_credit } else { :remove_invoice },
          )
        }

        entries.retain(entry => entry.0.account != spelling.account)
      }
      :stop(spelling, is_stopped) => if ledger.account(spelling.text) is not none {
        ledger.set_stopped(spelling.text, is_stopped)
        stopped.retain(other => other.account != spelling.account)
        if is_stopped { stopped.push(spelling) }
      }
    }
  }
}

// Whether the message ends with a spelling of this supplier.
fn names(bad: BadRow, supplier: Spelling) -> Bool {
  Spelling.all.any(other => other.account == supplier.account and "{bad}".ends_with(other.text))
}

test "a file is accepted exactly if its header has the columns, however many rows follow" {
  cells = [
    ("kind", "credit"),
    ("supplier", "Acme"),
    ("number", "1"),
    ("date", "2027-01-01"),
    ("due", ""),
    ("amount", "5"),
  ]
  kept = cells.filter(_ => each(true, false))
  count = each(0..=2)
  text = kept.map(cell => "{cell.0},").join("")
    + "note\n"
    + (kept.map(cell => "{cell.1},").join("") + "x\n").repeat(count)

  var ledger = Ledger()
  is_complete = kept == cells
  summary = add_rows(edit ledger, text) catch _ {
    expect not is_complete
    return
  }

  expect is_complete and summary.credits + summary.known == count
}

table Bad      | row: Str                                         | problem: Problem {
  blank        | "invoice, ,1,2027-01-01,2027-01-05,1"            | :flawed(:blank)
  line_break   | "invoice,Acme,\"1\n2\",2027-01-01,2027-01-05,1"  | :flawed(:unprintable)
  reversed     | "invoice,Acme\u{202e},1,2027-01-01,2027-01-05,1" | :flawed(:unprintable)
  zero         | "invoice,Acme,1,2027-01-01,2027-01-05,0"         | :not_positive
  negative     | "credit,Acme,1,2027-01-01,,-5"                   | :not_positive
  undated      | "invoice,Acme,1,2027-01-01,,1"                   | :no_due_date
  other_amount | "invoice,Acme,A-1,2027-01-01,2027-01-05,100.01"  | :conflict
  other_due    | "invoice,Acme,A-1,2027-01-01,2027-01-06,100"     | :conflict
  other_date   | "invoice,Acme,A-1,2027-01-02,2027-01-05,100"     | :conflict
  other_credit | "credit,Acme,C-1,2027-01-02,,31"                 | :conflict
  credit_date  | "credit,Acme,C-1,2027-01-03,,30"                 | :conflict
}

test "a bad row is refused by its line" {
  bad = each(Bad.all)
  var ledger = ledger_with_rows()
  expect add_rows(edit ledger, header + bad.row) fails BadRow(row)
    and row.line == 2
    and row.problem == bad.problem
}

test "a row's supplier is checked after its amount, and before its due date" {
  var ledger = ledger_with_rows()
  (amount, problem): (Text, Problem) = each(
    ("0", Problem.not_positive),
    ("5", Problem.like_supplier(Near { name: "Acme", difference: :punctuation })),
  )
  expect add_rows(edit ledger, "{header}invoice,Acme.,A-1,2027-01-01,,{amount}") fails BadRow(bad)
    and bad.problem == problem
}

test "a copy of a credit is refused, even once the first is used up" {
  var ledger = ledger_with_rows()
  if each(false, true) { _ = ledger.make_run(day(5)) }
  expect add_rows(edit ledger, header + "credit,Acme,c01,2027-01-03,,30") fails BadRow {
    line: 2,
    problem: :like_credit("C-1 from Acme"),
  }
}

test "an amount is never rounded or guessed at" {
  var ledger = Ledger()
  amount = each("1.005", "\"1,50\"", "$5", "", "99999999999999999999")
  expect add_rows(
    edit ledger,
    "{header}invoice,Acme,1,2027-01-01,2027-01-05,{amount}",
  ) fails csv.RecordError { column: "amount", .. }
}

type Places = Int where 0 <= it <= 6

test "an amount is read exactly, unless its point could separate thousands" (
  whole: u32,
  cents: u8,
  places: Places,
) {
  fraction = "{(cents % 100).zero_pad(2)}0000".first_bytes(places)
  units =
    (Int(whole) + 1) * 100 + ("{fraction}00".first_bytes(2).to_int() else panic("it's digits"))
  written = "{Int(whole) + 1}.{fraction}"
  cell = each(written, "+{written}", "0{written}", " {written}\t", "\"{written} \"")
  kind = each(Kind.all)

  // Points in the other columns don't matter.
  text = "Kind,Supplier,Number,Date,Due, Amount ,Rate\n\n{kind.name},A.100,1.500,2027-01-01,2027-01-05,{cell},1.500"
  var ledger = Ledger()
  if places == 3 {
    expect add_rows(edit ledger, text) fails BadRow { line: 3, .. }
    return
  }

  _ = add_rows(edit ledger, text)
  amount = ledger.invoice("A.100", "1.500")?.amount else ledger.credit("A.100", "1.500")?.amount
  expect amount?.units == units
}

test "damaged input never panics" (position: u16, new_byte: u8?) {
  var input = copy (header + rows + rows).bytes, ledger = Ledger()
  at = Int(position) % input.size
  if new_byte is some(byte) { input[at] = byte } else { input.truncate(at) }
  _ = add_rows(edit ledger, input.utf8_lossy()) catch _ {}
}
