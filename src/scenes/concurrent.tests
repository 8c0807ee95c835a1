// Commands on the same books at the same time.
import tasks
import server/scenarios { check_concurrent, run_command, write_file }
import /src/helpers { add, collect, header }
import ./earlier_builds { join_acme, ledger_to_join, with_books_to_clear, with_saved_books }
import ./january { january_file, pay_january, with_books }

table Concurrent | arguments: Str {
  pay            | "books pay --date 2027-01-07"
  add            | "books add more.csv"
  list           | "books invoices"
}

test "two commands at once act as if one ran after the other" with scenarios {
  set_time_limit(120s)
  with_books(() => {
    write_file("more.csv", "{header}invoice,Cog,1,2027-01-01,2027-01-02,5\n")
    check_concurrent(each(Concurrent.all).arguments, each(Concurrent.all).arguments)
  })
}

test "a join or a stop acts wholly before or after another command" with scenarios {
  set_time_limit(120s)
  with_saved_books(ledger_to_join, () => {
    check_concurrent(
      each("books {join_acme}", "books stop 'Acme Limited'"),
      each("books {pay_january}", "books join 'Acme Ltd' Bolt"),
    )
  })
}

test "a clear acts wholly before or after another command" with scenarios {
  set_time_limit(120s)
  with_books_to_clear(() => {
    check_concurrent(
      "books clear 2027-02-01",
      each("books {pay_january}", "books stop Acme", "books clear 2026-12-01"),
    )
  })
}

test "three runs at once release one file" with scenarios {
  with_books(() => {
    codes = simulate(
      only: [],
      () => tasks.map_index(3, _ => run_command("books {pay_january}").exit_code),
    )
    expect codes == [0, 0, 0] and collect() == [january_file]
  })
}
