// `stop` and `allow`, and the sums that `pay` and `suppliers` then give.
import server/scenarios { check_all_or_nothing, write_file }
import /src/helpers { collect, files_in, header, payrun, read_ledger, refusal }
import /src/main { with_empty_books }
import ./january { january_file, pay_january, stage_without_release, with_books }

const most_money = "92233720368547758.07"

test "a stopped supplier is left out of runs, with their credit, until they're allowed"
    with scenarios {
  with_books(() => {
    for _ in 0..2 { expect payrun("stop BOLT") == "" }
    left_out = "left out 40.00 due to Bolt, who is stopped\n"
    expect payrun("{pay_january} --dry-run") == """
      supplier  invoices  credits  payment
      Acme        150.10    30.05   120.05
      total                         120.05
      {left_out}
      """
    expect payrun(pay_january) == "released run-000001: 120.05 in 1 payment, 1 notice\n{left_out}"
    expect collect() == [january_file] and files_in("notices").size == 1
    expect payrun("invoices").ends_with("Bolt,B-1,2027-01-01,2027-01-05,40.00,open,\n")
    expect payrun("credits").ends_with("Bolt,C-1,2027-01-02,65.00,0.00,65.00\n")

    for _ in 0..2 { expect payrun("allow bolt") == "" }
    expect payrun(pay_january) == "settled run-000002 by credits alone: no file, 1 notice\n"
    expect refusal(each("stop Cog", "allow Cog")) == "there's no such supplier"
  })
}

test "a stop doesn't land on an emptied misspelling" with scenarios {
  with_empty_books(() => {
    (wrong, right, difference): (Text, Text, Text) = each(
      ("Bolt Ltd.", "Bolt Ltd", "punctuation or spaces"),
      ("Bolt-Smith", "BoltSmith", "punctuation or spaces"),
      ("YILMAZ", "Yılmaz", "punctuation, spaces or the dot on an i"),
    )
    write_file("wrong.csv", "{header}invoice,{wrong},B1,2026-12-01,2026-12-05,100.00\n")
    write_file("right.csv", "{header}invoice,{right},B1,2026-12-01,2026-12-05,100.00\n")
    for command in ["add wrong.csv", "remove '{wrong}' B1", "add right.csv"] { _ = payrun(command) }

    before = read_ledger()
    expect refusal("stop '{wrong}'")
      == "that supplier has no entries, and only {difference} set them apart from {right}, who has some"
    expect read_ledger() == before

    for command in ["allow '{wrong}'", "stop '{right}'"] { expect payrun(command) == "" }
    expect payrun(pay_january) == "left out 100.00 due to {right}, who is stopped\n"
  })
}

test "what's left out is what's open and due, and replaces nothing is due" with scenarios {
  with_books(() => {
    write_file("more.csv", "{header}invoice,Acme,A-4,2027-01-05,2027-01-06,0.02\n")
    for command in ["stop Bolt", "stop Acme", "add more.csv", "reject Acme A-2"] {
      _ = payrun(command)
    }

    pay = each("pay", "pay --dry-run")
    expect payrun("{pay} --date 2027-01-04") == "nothing is due\n"
    expect payrun("{pay} --date 2027-01-07") == """
      left out 100.12 due to Acme, who is stopped
      left out 40.00 due to Bolt, who is stopped

      """
    expect payrun("status") == "no runs yet\n"
  })
}

test "a stopped supplier's huge invoices hold up nobody else" with scenarios {
  with_books(() => {
    write_file(
      "huge.csv",
      "{header}invoice,Cog,1,2027-01-01,2027-01-01,{most_money}\ninvoice,Cog,2,2027-01-02,2027-01-02,{most_money}\n",
    )
    for command in ["add huge.csv", "stop Cog"] { _ = payrun(command) }
    expect payrun(pay_january) == """
      released run-000001: 120.05 in 1 payment, 2 notices
      left out 184467440737095516.14 due to Cog, who is stopped

      """
    expect payrun("suppliers").ends_with("Cog,stopped,184467440737095516.14,0.00,0.00,\n")
  })
}

test "an interrupted run leaves out a stopped supplier, and pay says so once" with scenarios {
  with_books(() => {
    _ = payrun("stop Bolt")
    stage_without_release()
    expect payrun(pay_january) == """
      released run-000001: 120.05 in 1 payment, 1 notice
      left out 40.00 due to Bolt, who is stopped

      """
  })
}

test "whatever fails, a supplier is stopped or allowed wholly or not at all" with scenarios {
  with_books(() => {
    _ = payrun("stop Bolt")
    check_all_or_nothing(each("books stop Acme", "books allow Bolt"), reads: [
      "books {pay_january} --dry-run",
    ])
  })
}

test "every supplier is listed with their sums, even one with no entries" with scenarios {
  with_books(() => {
    write_file("more.csv", "{header}invoice,\"Cog, Inc\",1,2027-01-01,2027-01-02,5\n")
    for command in ["add more.csv", "remove 'Cog, Inc' 1", "reject Acme A-2"] {
      _ = payrun(command)
    }

    expect payrun("suppliers") == """
      supplier,status,open,held,credit,other_names
      Acme,active,107.10,100.10,30.05,
      Bolt,active,40.00,0.00,65.00,
      "Cog, Inc",active,0.00,0.00,0.00,

      """

    for command in [pay_january, "stop Bolt"] { _ = payrun(command) }
    expect payrun("suppliers").lines()[1..3]
      == ["Acme,active,7.00,100.10,0.00,", "Bolt,stopped,0.00,0.00,25.00,"]
  })
}
