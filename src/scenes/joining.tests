// `join`, and how a joined supplier is listed.
import server/scenarios { check_all_or_nothing, write_file }
import /src/helpers { add, collect, header, lists, payrun, read_ledger, refusal }
import /src/main { with_empty_books }
import ./earlier_builds { join_acme, ledger_to_join, with_saved_books }
import ./january { pay_january, with_books }

test "joined suppliers are one, in files, lists and runs" with scenarios {
  with_saved_books(ledger_to_join, () => {
    joined = """
      joined Acme Limited to Acme Ltd
      held INV-1002 from Acme Ltd, which looks like 1002 from Acme Limited
      both settled: INV-1001 from Acme Limited, which looks like INV-1001 from Acme Ltd
      held 1003 from Acme Limited, which looks like INV-1003 from Acme Ltd

      """
    expect payrun("{join_acme} --dry-run") == joined and read_ledger() == ledger_to_join
    expect payrun(join_acme) == joined

    write_file(
      "in.csv",
      """
        {header}invoice,Acme Limited,INV-1001,2026-11-03,2026-12-01,1200.00
        invoice,Acme Ltd,INV-1001,2026-11-02,2026-12-01,1200.00
        credit,Acme Limited,CN-7,2026-11-25,,100.00
        invoice,ACME LIMITED,1005,2026-12-21,2027-01-04,60.00
        invoice,Cog,K-1,2026-12-22,2027-02-01,25.00

        """,
    )
    expect payrun("add in.csv") == """
      added 2 invoices and 0 credits, and skipped 3 already known
      new supplier Cog

      """
    expect payrun("stop bolt") == ""
    expect payrun("pay --date 2027-01-05") == """
      released run-000002: 560.00 in 1 payment, 1 notice
      left out 80.00 due to Bolt, who is stopped

      """
    expect payrun("suppliers") == """
      supplier,status,open,held,credit,other_names
      Bolt,stopped,80.00,0.00,30.00,
      Acme Ltd,active,0.00,750.00,0.00,Acme Limited
      Cog,active,25.00,0.00,0.00,

      """
    expect payrun("invoices") == """
      supplier,number,date,due,amount,status,detail
      Bolt,B-1,2026-12-05,2027-01-04,80.00,open,
      Acme Ltd,INV-1001,2026-11-02,2026-12-01,1200.00,settled,run-000001
      Acme Ltd,INV-1002,2026-12-01,2027-01-04,300.00,held,looks like 1002 from Acme Limited
      Acme Ltd,INV-1003,2026-12-10,2027-01-04,450.00,settled,run-000002
      Acme Ltd,INV-1001,2026-11-03,2026-12-01,1200.00,settled,run-000001
      Acme Ltd,1002,2026-11-20,2026-12-01,300.00,settled,run-000001
      Acme Ltd,1003,2026-12-11,2027-01-04,450.00,held,looks like INV-1003 from Acme Ltd
      Acme Ltd,1004,2026-12-15,2027-01-04,200.00,settled,run-000002
      Acme Ltd,1005,2026-12-21,2027-01-04,60.00,settled,run-000002
      Cog,K-1,2026-12-22,2027-02-01,25.00,open,

      """
    expect collect() == [
      """
        record,reference,date,supplier,number,amount
        payment,000002-0001,2027-01-05,Acme Ltd,,560.00
        invoice,000002-0001,,Acme Ltd,INV-1003,450.00
        invoice,000002-0001,,Acme Ltd,1004,200.00
        invoice,000002-0001,,Acme Ltd,1005,60.00
        credit,000002-0001,,Acme Ltd,CN-8,-150.00
        total,run-000002,2027-01-05,,,560.00

        """,
    ]

    write_file("near.csv", "{header}invoice,Acme Limited.,1006,2026-12-23,2027-01-20,15.00\n")
    expect refusal("add near.csv").ends_with("set it apart from Acme Limited")

    _ = payrun("approve 'acme limited' INV-1002")
    expect refusal("remove 'Acme Limited' INV-1001").contains("has been settled")
  })
}

test "a join is refused until a number that's on both sides has been removed" with scenarios {
  with_empty_books(() => {
    _ = add("""
      invoice,Dyn Ltd,D-9,2026-11-02,2026-12-01,70.00
      invoice,Dyn Limited,D-9,2026-12-03,2027-01-04,70.00
      """)
    _ = payrun("pay --date 2026-12-01")
    before = read_ledger()

    join = "join 'Dyn Limited' 'Dyn Ltd'" + each("", " --dry-run")
    expect refusal(join) == "both have invoice D-9, so first remove one that isn't settled"
    expect read_ledger() == before

    _ = payrun("remove 'Dyn Limited' D-9")
    expect payrun(join) == "joined Dyn Limited to Dyn Ltd\n"
  })
}

test "a join says that a held invoice has a settled one's number, on either side" with scenarios {
  with_empty_books(() => {
    // G-7 and G-8 are held for G-1, and h2 for K-5. The run settles H-2 and g7.
    _ = add("""
      invoice,Cog Ltd,H-2,2026-11-02,2026-11-05,60.00
      invoice,Cog Ltd,G-1,2026-12-01,2026-12-31,100.00
      invoice,Cog Ltd,G-7,2026-12-01,2026-12-31,100.00
      invoice,Cog Ltd,G-8,2026-12-01,2026-12-31,100.00
      invoice,Cog Limited,g7,2026-11-03,2026-11-05,100.00
      invoice,Cog Limited,K-5,2026-12-02,2026-12-31,60.00
      invoice,Cog Limited,h2,2026-12-02,2026-12-31,60.00
      """)
    _ = payrun("pay --date 2026-11-06")
    before = read_ledger()

    join = "join 'Cog Limited' 'Cog Ltd'"
    joined = """
      joined Cog Limited to Cog Ltd
      held G-7 from Cog Ltd, which looks like g7 from Cog Limited
      held h2 from Cog Limited, which looks like H-2 from Cog Ltd

      """
    expect payrun("{join} --dry-run") == joined and read_ledger() == before
    expect payrun(join) == joined
    expect payrun("invoices").lines().filter(line => line.contains(",held,")) == [
      "Cog Ltd,G-7,2026-12-01,2026-12-31,100.00,held,looks like g7 from Cog Limited",
      "Cog Ltd,G-8,2026-12-01,2026-12-31,100.00,held,looks like G-1 from Cog Ltd",
      "Cog Ltd,h2,2026-12-02,2026-12-31,60.00,held,looks like H-2 from Cog Ltd",
    ]
  })
}

test "a join's hold names only an invoice that it's held for" with scenarios {
  with_empty_books(() => {
    _ = add("""
      invoice,Cog Ltd,G-1,2026-12-01,2026-12-31,100.00
      invoice,Cog Limited,K-5,2026-12-01,2026-12-05,100.00
      invoice,Cog Limited,g1,2026-12-03,2026-12-31,70.00
      """)
    _ = payrun("pay --date 2026-12-06")

    // g1 has a number like G-1's, but isn't settled.
    expect payrun("join 'Cog Limited' 'Cog Ltd' --dry-run") == """
      joined Cog Limited to Cog Ltd
      held G-1 from Cog Ltd, which looks like K-5 from Cog Limited
      held g1 from Cog Limited, which looks like G-1 from Cog Ltd

      """
  })
}

test "a refused join names the credit or the spelling that's in its way" with scenarios {
  with_empty_books(() => {
    _ = add("""
      invoice,Acme,A-1,2026-11-02,2026-11-05,100.00
      credit,Acme,C-1,2026-11-03,,30.00
      invoice,Bolt,B-1,2026-12-01,2026-12-31,40.00
      credit,Bolt,c01,2026-12-02,,30.00
      credit,"Yılmaz, Ltd",Y-1,2026-12-02,,5.00
      """)
    for command in [
      "pay --date 2026-11-06",
      "remove 'Yılmaz, Ltd' Y-1 --credit",
      "stop 'Yılmaz, Ltd'",
    ] {
      _ = payrun(command)
    }

    expect refusal("join Bolt Acme")
      == "credit c01 from Bolt looks like a copy of C-1 from Acme, so first remove one that hasn't been used"
    expect refusal("join 'YILMAZ LTD' Acme")
      == "YILMAZ LTD is new, but only punctuation, spaces or the dot on an i set it apart from Yılmaz, Ltd"
    expect payrun("suppliers").lines().last() == `"Yılmaz, Ltd",stopped,0.00,0.00,0.00,`
  })
}

test "names follow their supplier through joins, and so does a stop" with scenarios {
  with_books(() => {
    for command in ["join Ace Acme", "join 'Bolt, Inc' Bolt", "join Nut 'bolt, inc'"] {
      _ = payrun(command)
    }

    expect refusal("join Acme Cog") == "there's no such supplier"
    expect refusal(each("join Acme ACME", "join ace Acme", "join Acme ace"))
      == "those names are both Acme's already"

    _ = payrun("stop " + each("Ace", "Nut"))
    _ = payrun("remove Nut C-1 --credit")
    expect payrun("join nut ace") == "joined Bolt to Acme\n"
    expect payrun("suppliers").lines()[1..]
      == [`Acme,stopped,197.10,100.10,30.05,"Ace; Bolt; Bolt, Inc; Nut"`]

    _ = payrun("allow 'Bolt, Inc'")
    expect payrun(pay_january) == "released run-000001: 160.05 in 1 payment, 1 notice\n"
  })
}

test "a list of names is quoted only as need be, and is never a formula" with scenarios {
  with_books(() => {
    for command in ["join Ace Acme", "join A-Z Acme", "join =1+1 Bolt", "join Nut Bolt"] {
      _ = payrun(command)
    }

    expect payrun("suppliers").lines()[1..] == [
      "Acme,active,157.10,100.10,30.05,Ace; A-Z",
      `"Bolt","active","40.00","0.00","65.00","'=1+1; Nut"`,
    ]
  })
}

test "a name that a spreadsheet could misread is noticed, though every name needs quotes"
    with scenarios {
  with_empty_books(() => {
    _ = add(`credit,"Cog, Inc",C-1,2027-01-01,,5`)
    for name in ["A, B", "C; D, E"] { _ = payrun("join '{name}' 'Cog, Inc'") }
    expect payrun("suppliers").lines()[1]
      == `"Cog, Inc","active","0.00","0.00","5.00","A, B; C; D, E"`
  })
}

test "whatever fails, suppliers are joined wholly or not at all" with scenarios {
  with_saved_books(
    ledger_to_join,
    () => check_all_or_nothing("books {join_acme}", reads: lists + ["books suppliers"]),
  )
}
