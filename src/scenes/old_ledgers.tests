// A ledger that's older than the outbox or the notices, as after a backup is restored.
import io
import server/scenarios { read_file, remove_file, write_file }
import /src/helpers { by_hand, collect, files_in, header, payrun, read_ledger, refusal }
import /src/main { with_empty_books }
import ./january { january_file, pay_january, stage_without_release, with_books }

// All that can be left to show that there were runs. An earlier build left no receipts.
type Trace = receipts | latest_file | latest_notices

fn leave_only(trace: Trace, latest: Str) {
  by_hand(() => {
    for name in io.list_names("books/outbox") {
      is_kept = name == ".payrun"
        or (trace is :receipts and name.ends_with(".receipt"))
        or (trace is :latest_file and name == "{latest}.csv")
      if not is_kept { io.remove("books/outbox/{name}") }
    }

    for name in io.list_names("books/notices") {
      if trace is not :latest_notices or name != latest { io.remove_tree("books/notices/{name}") }
    }
  })
}

// Either of these shows that a run with this number has been released.
table Earlier | path: Str {
  file        | "books/outbox/run-000001.csv"
  notice      | "books/notices/run-000001/000001-0001-cog.txt"
}

test "an old copy of the ledger doesn't pay again" with scenarios {
  with_books(() => {
    backup = read_ledger()
    _ = payrun(pay_january)
    remove_file("books/outbox/run-000001.csv")
    write_file("books/ledger.json", backup)
    expect refusal(pay_january).contains("may be an old copy")
  })
}

test "an old copy of the ledger doesn't pay again once the notices have gone too" with scenarios {
  with_books(() => {
    backup = read_ledger()
    _ = payrun(pay_january)
    expect collect() == [january_file]
    by_hand(() => io.remove_tree("books/notices/run-000001"))
    write_file("books/ledger.json", backup)
    expect refusal(pay_january).contains("may be an old copy")
  })
}

test "no earlier ledger releases a file, while any trace of a later one is left" with scenarios {
  with_empty_books(() => {
    // The credit covers the first invoice, so the first run has no file.
    write_file(
      "days.csv",
      """
        {header}credit,Cog,C,2027-01-01,,15
        invoice,Cog,1,2027-01-01,2027-01-01,10
        invoice,Cog,2,2027-01-02,2027-01-02,20
        invoice,Cog,3,2027-01-03,2027-01-03,30
        """,
    )
    _ = payrun("add days.csv")
    var backups = List<Text>()
    for day in 1..=3 {
      backups.push(read_ledger())
      _ = payrun("pay --date 2027-01-0{day}")
    }

    leave_only(each(Trace.all), "run-000003")
    if backups.get(each(0..=backups.size)) is some(backup) {
      write_file("books/ledger.json", backup)
    } else {
      remove_file("books/ledger.json")
      _ = payrun("init")
      _ = payrun("add days.csv")
    }

    before = files_in("outbox") + files_in("notices")
    expect refusal(pay_january).ends_with("isn't in the ledger, which may be an old copy")
    expect files_in("outbox") + files_in("notices") == before
  })
}

test "neither a new run nor a staged one replaces an earlier file or its notices" with scenarios {
  with_books(() => {
    if each(false, true) { stage_without_release() }
    status = payrun("status")
    earlier = each(Earlier.all)
    write_file(earlier.path, "earlier")

    expect refusal(pay_january).ends_with("isn't in the ledger, which may be an old copy")
    expect read_file(earlier.path) == "earlier" and payrun("status") == status
    expect collect().all(file => file == "earlier")
  })
}
