// Runs the real main on a simulated machine. The tests that do so are in scenes/, by subject.
import server/scenarios { write_file }
import ./helpers { payrun, refusal }
import ./scenes/january { january, with_books }

// Runs a scene on a machine where `init` has just made the books.
pub fn with_empty_books(scene: fn()) {
  scenarios.run(main, autostart: false, files: [("january.csv", january)], () => {
    _ = payrun("init")
    scene()
  })
}

test "books are never started over, or read as empty" with scenarios {
  with_books(() => {
    expect refusal("init").contains("already exists")
    write_file("books/ledger.json", each("", `{}`, "junk"))
    expect refusal("invoices").contains("is damaged")
  })
}
