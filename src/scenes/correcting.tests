// `approve`, `reject` and `remove`.
import server/scenarios { write_file }
import /src/helpers { payrun, refusal }
import ./january { january, pay_january, with_books }

test "a held invoice is paid only once it's approved" with scenarios {
  with_books(() => {
    _ = payrun("reject Acme A-2")
    expect payrun(pay_january).starts_with("released run-000001: 70.05 ")
    _ = payrun("approve acme a1")
    expect payrun(pay_january).starts_with("released run-000002: 100.10 ")

    _ = payrun("add january.csv")
    expect payrun("invoices").contains("Acme,A-2,2027-01-02,2027-01-07,50.00,rejected,")
    expect payrun(pay_january) == "nothing is due\n"
  })
}

test "a mistake can be removed and added again" with scenarios {
  with_books(() => {
    _ = payrun("remove Acme A-2")
    _ = payrun("remove Acme C-1 --credit")
    write_file("mended.csv", january.replace(",50", ",60").replace("30.05", "0.10"))
    expect payrun("add mended.csv") == "added 1 invoice and 1 credit, and skipped 5 already known\n"
    expect payrun(pay_january).starts_with("released run-000001: 160.00 ")
  })
}

test "what a run has used can't be changed" with scenarios {
  with_books(() => {
    _ = payrun(pay_january)
    for command in ["approve", "reject", "remove"] {
      expect refusal("{command} Acme A-1")
        == "that invoice has been settled, so it can't be changed"
      expect refusal("{command} Acme C-1") == "that supplier has no such invoice"
      expect refusal("{command} Cog A-1") == "there's no such supplier"
    }

    expect refusal("remove Bolt C-1 --credit")
      == "that credit has been used, so it can't be removed"
    expect refusal("remove Bolt B-1 --credit") == "that supplier has no such credit"
  })
}
