// Books that earlier builds saved. The ledgers here have to keep their bytes, so a test that's not
// about the saved form makes its books by commands instead.
import server/scenarios { read_file, run_command, write_file }
import /src/helpers { collect, header, payrun, read_ledger, refusal }
import /src/main { with_empty_books }
import ./january {
  check_agreement, pay_january, release_without_finish, stage_without_release, with_books,
}

// Its first run's receipt is blank, as an earlier build left it.
pub fn with_saved_books(ledger: Str, scene: fn()) {
  with_empty_books(() => {
    write_file("books/ledger.json", ledger)
    write_file("books/outbox/.run-000001.receipt", "")
    scene()
  })
}

// An earlier build saved this. It let punctuation split a supplier in two.
const split_ledger = `{"accounts":{"acme ltd":{"name":"Acme Ltd","invoices":{`
  + `"A-2":{"date":"2026-12-01","due":"2027-01-04","amount":250.00,"status":"open"}},"credits":{}},`
  + `"acme ltd.":{"name":"Acme Ltd.","invoices":{`
  + `"B-1":{"date":"2026-12-03","due":"2027-01-04","amount":70.00,"status":"open"}},"credits":{}},`
  + `"bolt.":{"name":"Bolt.","invoices":{},"credits":{}}},"runs":[]}`

// An earlier build saved this, with each ~ a no-break space. It took these for two suppliers.
const saved_ledger = `{"accounts":{"acme~ltd":{"name":"Acme~Ltd","invoices":{`
  + `"A-1":{"date":"2027-01-01","due":"2027-01-02","amount":100.00,"status":{"settled":1}},`
  + `"a1":{"date":"2027-01-01","due":"2027-01-02","amount":100.00,`
  + `"status":{"held":"A-1 from Acme~Ltd"}}},`
  + `"credits":{"C-1":{"date":"2027-01-01","amount":130.50,"used":100.00}}},`
  + `"acme ltd":{"name":"Acme Ltd","invoices":{`
  + `"B":{"date":"2027-01-01","due":"2027-02-02","amount":7.00,"status":"rejected"}},`
  + `"credits":{}}},"runs":[{"date":"2027-01-07","total":0.00}]}`

// The build before joins saved this.
pub const ledger_to_join = `{"accounts":{"acme limited":{"name":"Acme Limited","invoices":{`
  + `"INV-1001":{"date":"2026-11-03","due":"2026-12-01","amount":1200.00,"status":{"settled":1}},`
  + `"1002":{"date":"2026-11-20","due":"2026-12-01","amount":300.00,"status":{"settled":1}},`
  + `"1003":{"date":"2026-12-11","due":"2027-01-04","amount":450.00,"status":"open"},`
  + `"1004":{"date":"2026-12-15","due":"2027-01-04","amount":200.00,"status":"open"}},`
  + `"credits":{"CN-7":{"date":"2026-11-25","amount":100.00,"used":100.00},`
  + `"CN-8":{"date":"2026-12-20","amount":150.00,"used":0.00}}},`
  + `"bolt":{"name":"Bolt","invoices":{`
  + `"B-1":{"date":"2026-12-05","due":"2027-01-04","amount":80.00,"status":"open"}},`
  + `"credits":{"BC-1":{"date":"2026-12-06","amount":30.00,"used":0.00}}},`
  + `"acme ltd":{"name":"Acme Ltd","invoices":{`
  + `"INV-1001":{"date":"2026-11-02","due":"2026-12-01","amount":1200.00,"status":{"settled":1}},`
  + `"INV-1002":{"date":"2026-12-01","due":"2027-01-04","amount":300.00,"status":"open"},`
  + `"INV-1003":{"date":"2026-12-10","due":"2027-01-04","amount":450.00,"status":"open"}},`
  + `"credits":{}}},`
  + `"runs":[{"date":"2026-12-01","total":2600.00}]}`

pub const join_acme = "join 'Acme Limited' 'acme ltd'"

// The build before `clear` saved this.
pub const ledger_to_clear = `{"accounts":{"acme":{"name":"Acme","invoices":{`
  + `"A-1":{"date":"2026-09-01","due":"2026-10-01","amount":100.00,"status":{"settled":1}},`
  + `"A-2":{"date":"2026-09-02","due":"2026-10-02","amount":200.00,"status":{"settled":2}},`
  + `"a2":{"date":"2026-09-02","due":"2026-10-02","amount":200.00,"status":{"held":"A-2 from Acme"}},`
  + `"A-3":{"date":"2026-09-05","due":"2026-11-30","amount":300.00,"status":{"settled":3}},`
  + `"A-4":{"date":"2026-09-06","due":"2026-10-06","amount":45.00,"status":"rejected"},`
  + `"A-5":{"date":"2026-11-20","due":"2026-12-20","amount":150.00,"status":"open"}},`
  + `"credits":{"C-1":{"date":"2026-09-10","amount":30.00,"used":30.00},`
  + `"C-2":{"date":"2026-12-01","amount":20.00,"used":20.00}},"is_stopped":false,"other_names":[]},`
  + `"bolt":{"name":"Bolt","invoices":{`
  + `"B-1":{"date":"2026-09-03","due":"2026-10-01","amount":50.00,"status":{"settled":1}}},`
  + `"credits":{"K-1":{"date":"2026-09-01","amount":80.00,"used":50.00}},`
  + `"is_stopped":false,"other_names":[]},`
  + `"cog ltd":{"name":"Cog Ltd","invoices":{`
  + `"G-7":{"date":"2026-10-01","due":"2026-11-01","amount":40.00,"status":{"settled":2}}},`
  + `"credits":{},"is_stopped":true,"other_names":["Cog Limited"]}},`
  + `"runs":[{"date":"2026-10-01","total":70.00},{"date":"2026-11-02","total":240.00},`
  + `{"date":"2026-12-01","total":280.00}],"joined":{"cog limited":"cog ltd"}}`

pub fn with_books_to_clear(scene: fn()) {
  with_saved_books(ledger_to_clear, () => {
    for run in 2..=3 { write_file("books/outbox/.run-00000{run}.receipt", "") }
    scene()
  })
}

test "a new supplier is compared with the saved ones, however those were spelled" with scenarios {
  with_empty_books(() => {
    (saved, typed) = each(("Smith-Jones", "smith jones"), ("Acme\u{a0}Ltd", "Acme Ltd"))
    before = `{"accounts":{"KEY":{"name":"NAME","credits":{},"invoices":{`
        .replace("KEY", saved.lower_ascii())
        .replace("NAME", saved)
      + `"S-1":{"date":"2026-12-01","due":"2027-01-04","amount":250.00,"status":"open"}}}},"runs":[]}`
    write_file("books/ledger.json", before)
    write_file("in.csv", "{header}credit,{typed},C1,2026-12-02,,50\n")
    expect refusal("add in.csv").ends_with("set it apart from {saved}")
    expect read_ledger() == before

    write_file("in.csv", "{header}credit,{saved},C1,2026-12-02,,50\n")
    _ = payrun("add in.csv")
    expect payrun(pay_january).starts_with("released run-000001: 200.00 ")
  })
}

test "suppliers who are apart already take rows, and an emptied one is in nobody's way"
    with scenarios {
  with_empty_books(() => {
    write_file("books/ledger.json", split_ledger)
    write_file(
      "in.csv",
      """
        {header}invoice,Acme Ltd,A-3,2026-12-10,2027-01-10,1.5000
        invoice,ACME LTD.,B-4,2026-12-11,2027-01-10,1500
        invoice,Bolt,X-5,2026-12-12,2027-01-10,1.5
        credit,Acme Limited,C-6,2026-12-13,,1.50
        """,
    )
    expect payrun("add in.csv") == """
      added 3 invoices and 1 credit, and skipped 0 already known
      new supplier Bolt
      new supplier Acme Limited

      """
    expect payrun("pay --dry-run") == """
      supplier   invoices  credits  payment
      Acme Ltd     251.50     0.00   251.50
      Acme Ltd.   1570.00     0.00  1570.00
      Bolt           1.50     0.00     1.50
      total                         1823.00

      """
  })
}

test "a saved ledger is read, and each account is found by its own spelling" with scenarios {
  with_empty_books(() => {
    write_file("books/ledger.json", saved_ledger.replace("~", "\u{a0}"))
    write_file(
      "more.csv",
      """
        {header}invoice,Acme\u{a0}Ltd,A-1,2027-01-01,2027-01-02,100
        invoice,ACME\u{a0}LTD,A-2,2027-01-03,2027-01-04,50
        invoice,Acme Ltd,A-2,2027-01-04,2027-01-04,50
        """,
    )
    expect payrun("add more.csv").replace("\u{a0}", "~") == """
      added 2 invoices and 0 credits, and skipped 1 already known
      held A-2 from Acme Ltd, which looks like A-2 from ACME~LTD

      """
    expect payrun(pay_january) == "released run-000002: 19.50 in 1 payment, 1 notice\n"
  })
}

test "an account that was saved under a no-break space is still found once it's joined"
    with scenarios {
  with_saved_books(saved_ledger.replace("~", "\u{a0}"), () => {
    _ = payrun(each("join Acme\u{a0}Ltd 'Acme Ltd'", "join 'Acme Ltd' Acme\u{a0}Ltd"))
    name = each("Acme\u{a0}Ltd", "Acme Ltd")
    write_file("in.csv", "{header}invoice,{name},A-1,2027-01-01,2027-01-02,100\n")
    expect payrun("add in.csv") == "added 0 invoices and 0 credits, and skipped 1 already known\n"
  })
}

test "a run that the build before joins left unfinished is finished" with scenarios {
  with_books(() => {
    if each(false, true) { release_without_finish() } else { stage_without_release() }
    for path in ["books/ledger.json", "books/intent.json"] {
      saved = read_file(path) else panic("a run has both")
      earlier =
        saved.replace(`,"is_stopped":false,"other_names":[]`, "").replace(`,"joined":{}`, "")
      expect ["is_stopped", "other_names", "joined"].all(field => not earlier.contains(field))
      write_file(path, earlier)
    }

    expect run_command("books {pay_january}").exit_code == 0
    collected = collect()
    expect collected.size == 1
    check_agreement(collected)
  })
}

test "a blank receipt, from an earlier build or made by hand, shows a release" with scenarios {
  with_books(() => {
    release_without_finish()
    write_file("books/outbox/.run-000001.receipt", each("", "\n"))
    check_agreement(collect())
  })
}
