import ./account { Credit, Id, Money, SameNumber }
import ./helpers { day }

fn Ledger.bill(edit self, supplier: Str, number: Str, status: Status = :open) {
  @add_invoice(supplier, number, Invoice { date: day(1), due: day(5), amount: 100, status })
}

const statuses: List<Status> = [:open, :held("X from Y"), :rejected, :settled(1)]

test "a pair of like invoices is held or reported by their statuses" {
  (ours, theirs) = (each(statuses), each(statuses))
  var ledger = Ledger()
  ledger.bill("Cog Ltd", "INV-1001", ours)
  ledger.bill("Cog Limited", "1001", theirs)
  found =
    join(edit ledger, "cog limited", "cog ltd").suspects.map(one => (one.number, one.is_settled))

  now = ledger.accounts["cog ltd"].invoices.map((_, invoice) => invoice.status)
  match (ours, theirs) {
    (_, :open) =>
      expect now == [ours, :held("INV-1001 from Cog Ltd")] and found == [("1001", false)]
    (:open, :settled(_)) =>
      expect now == [:held("1001 from Cog Limited"), theirs] and found == [("INV-1001", false)]
    (:settled(_), :settled(_)) => expect now == [ours, theirs] and found == [("1001", true)]
    else => expect now == [ours, theirs] and found.is_empty()
  }
}

test "a held invoice is reported just if its number is like a settled one's on the other side" {
  (status, is_ours) = (each(statuses), each(true, false))
  (number, is_like): (Text, Bool) = each(("inv1001", true), ("INV-01-001", true), ("1001", false))
  var ledger = Ledger()
  ledger.bill("Acme", "B-1", status)
  ledger.bill("Acme", "INV-1001", status)
  ledger.bill("Bolt", number, :held("X from Y"))
  (other, supplier) = if is_ours { ("Acme", "Bolt") } else { ("Bolt", "Acme") }
  found = join(edit ledger, other, supplier).suspects.filter(one => one.supplier == "Bolt")

  is_reported = is_like and status is :settled(_)
  like: Text = if is_reported { "INV-1001 from Acme" } else { "X from Y" }
  expect found.map(one => one.like) == if is_reported { [like] } else { [] }
  expect ledger.account("Bolt")?.invoices.get(Id { number })?.status == :held(like)
}

test "an invoice's number can be on both sides only if both are settled" {
  (ours, theirs) = (each(statuses), each(statuses))
  var ledger = Ledger()
  ledger.bill("Acme", "D-9", ours)
  ledger.bill("Bolt", "D-9", theirs)
  if (ours, theirs) is (:settled(_), :settled(_)) {
    _ = join(edit ledger, "Bolt", "Acme")
    expect ledger.accounts["acme"].invoices.map((id, _) => id.number) == ["D-9", "D-9"]
  } else {
    expect join(edit ledger, "Bolt", "Acme") fails SameNumber.invoice("D-9")
  }
}

test "a credit's number or its copy can be on both sides only if both are used up" {
  (number, amount, clashes): (Text, Money, Bool) =
    each(("C-1", 30, true), ("C-1", 31, true), ("c01", 30, true), ("c01", 31, false))
  (our_left, their_left): (Money, Money) = (each(0, 1, 30), each(0, 1, amount))
  var ledger = Ledger()
  ledger.add_credit("Acme", "C-1", Credit { date: day(1), amount: 30, used: 30 - our_left })
  ledger.add_credit("Bolt", number, Credit { date: day(2), amount, used: amount - their_left })

  is_refused = clashes and our_left + their_left > 0
  _ = join(edit ledger, "Bolt", "Acme") catch e {
    expect is_refused and "{e}".contains(number)
    return
  }

  expect not is_refused and ledger.accounts["acme"].credits.size == 2
}

// Returns why the join was refused, if it was.
fn refusal_of(take ledger: Ledger, other: Str, supplier: Str) -> Text? {
  _ = join(edit ledger, other, supplier) catch e { return "{e}" }
  none
}

test "a name that's new is checked as in a file, but not against the supplier's own" {
  var ledger = Ledger()
  for name in ["Acme Ltd", "Acme-Ltd", "Bolt", "Cog"] { ledger.bill(name, "1") }
  ledger.join("Bolt Inc", "Bolt")
  ledger.correct("Cog", "1", :remove_invoice)

  for name in ["", " \u{200b}", "A\nB"] {
    expect refusal_of(ledger, name, "Bolt")
      == "a supplier's name can't be blank or have control characters"
  }

  for name in ["Bolt.", "Bolt, Inc.", "Cog."] { expect refusal_of(ledger, name, "Bolt") is none }
  expect refusal_of(ledger, "Bolt, Inc", "Cog")
    == "Bolt, Inc is new, but only punctuation or spaces set it apart from Bolt Inc"
  expect refusal_of(ledger, "Acme Ltd.", "Acme Ltd")?.ends_with("apart from Acme-Ltd") == true
  expect join(edit ledger, " Zed\u{a0}", "bolt inc")
    == Summary { other: "Zed", supplier: "Bolt", suspects: [] }
}

test "a new name can't be near a stopped supplier's, even if they have no entries" {
  var ledger = Ledger()
  for name in ["Bolt", "Cog"] { ledger.bill(name, "1") }
  ledger.join("Cog Ltd", "Cog")
  ledger.correct("Cog", "1", :remove_invoice)
  ledger.set_stopped("Cog", true)

  name: Text = each("Cog", "Cog Ltd")
  expect refusal_of(ledger, "{name}.", "Bolt")
    == "{name}. is new, but only punctuation or spaces set it apart from {name}"
  expect refusal_of(ledger, "{name}.", "Cog") is none

  ledger.set_stopped("Cog", false)
  expect refusal_of(ledger, "{name}.", "Bolt") is none
}
