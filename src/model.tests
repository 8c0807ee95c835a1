// Takes a ledger and a plain model through the same additions, corrections, joins, stops, runs and
// clears. The model uses none of the program's code.
import json
import random
import ./account { Correction, Id }
import ./helpers { header }
import ./intake
import ./joins
import ./ledger { Ledger }

const names: List<Text> = ["Acme", "Bolt", "Cog", "Dyn", "Eel", "Fox"]

// Numbers with one `form` differ just in case, punctuation and zeros.
table Number | text: Str | form: Int | digits: Int {
  plain      | "N-1"     | 1         | 1
  retyped    | "n01"     | 1         | 1
  lettered   | "X-1"     | 2         | 1
  second     | "N-2"     | 3         | 2
  third      | "N-03-01" | 4         | 301
  squeezed   | "N301"    | 4         | 301
}

type State = open | held | rejected | settled

data Bill {
  number: Number,
  day: Int,
  amount: Int,
  state: State = :open,
  run_day: Int? = none,
  is_listed: Bool = true,
}

data Note { number: Number, day: Int, amount: Int, used: Int = 0, is_listed: Bool = true }

data Supplier {
  names: List<Text>,
  bills: List<Bill> = [],
  notes: List<Note> = [],
  is_stopped: Bool = false,
}

type Model { suppliers: List<Supplier> = [] }

fn are_alike(one: Bill, other: Bill) -> Bool {
  one.number.form == other.number.form
    or (one.amount == other.amount
      and (one.day == other.day or one.number.digits == other.number.digits))
}

fn is_same_bill(one: Bill, other: Bill) -> Bool {
  (one.number.form, one.day, one.amount) == (other.number.form, other.day, other.amount)
}

fn are_copies(one: Note, other: Note) -> Bool {
  one.number.form == other.number.form and one.amount == other.amount
}

// Of the bills that it looks like, these are the ones that a hold may name.
fn closest(bill: Bill, alike: [Bill]) -> List<Bill> {
  numbered = alike.filter(one => one.number.form == bill.number.form)
  settled = numbered.filter(one => one.state is :settled)
  best = if not settled.is_empty() {
    settled
  } else if not numbered.is_empty() {
    numbered
  } else {
    copy alike
  }

  // The first with its date and amount is named unless there's a better one.
  same_day = alike.first_where(one => (one.day, one.amount) == (bill.day, bill.amount))
  if same_day is some(first) and best.has(first) { [first] } else { best }
}

fn Supplier.label(self, bill: Bill) -> Text { "{bill.number.text} from {@names[0]}" }

// What a new hold on this supplier's bill may name.
fn Model.may_name(self, name: Text, bill: Bill) -> List<Text> {
  var own = List<Text>(), others = List<Text>()
  for supplier in @suppliers {
    if supplier.names.has(name) {
      alike = supplier.bills.filter(one => are_alike(one, bill))
      own = closest(bill, alike).map(one => supplier.label(one))
      if alike.any(one => one.number.form == bill.number.form or one.day == bill.day) { return own }
    } else {
      others += supplier.bills
        .filter(one => is_same_bill(one, bill))
        .map(one => supplier.label(one))
    }
  }

  own + others
}

fn Model.find(self, name: Text) -> Int? { @suppliers.find_where(one => one.names.has(name)) }

fn Model.open(edit self, name: Text) -> Int {
  if @find(name) is some(at) { return at }
  @suppliers.push(Supplier { names: [name] })
  @suppliers.size - 1
}

// Each of these returns false, or none, for a refusal.
fn Model.add_bill(edit self, name: Text, bill: Bill) -> Bool {
  at = @open(name)
  had = @suppliers[at].bills.filter(one => one.number == bill.number)
  if not had.is_empty() {
    return had.any(one => (one.day, one.amount) == (bill.day, bill.amount))
  }

  is_held = @suppliers[at].bills.any(one => are_alike(one, bill))
    or @suppliers.any(other => other.bills.any(one => is_same_bill(one, bill)))
  @suppliers[at].bills.push(Bill { ..bill, state: if is_held { :held } else { :open } })
  true
}

fn Model.add_note(edit self, name: Text, note: Note) -> Bool {
  at = @open(name)
  had = @suppliers[at].notes.filter(one => one.number == note.number)
  if not had.is_empty() {
    return had.any(one => (one.day, one.amount) == (note.day, note.amount))
  }

  if @suppliers[at].notes.any(one => are_copies(one, note)) { return false }
  @suppliers[at].notes.push(note)
  true
}

fn Model.correct(edit self, name: Text, number: Number, correction: Correction) -> Bool {
  edit supplier = @suppliers[@find(name) else return false]
  if correction is :remove_credit {
    _ = supplier.notes.remove(
      supplier.notes.find_where(one => one.number == number and one.used == 0) else return false
    )
    return true
  }

  at = supplier.bills.find_where(one => one.number == number and one.state is not :settled)
    else return false
  if correction is :remove_invoice {
    _ = supplier.bills.remove(at)
  } else {
    supplier.bills[at].state = if correction is :approve { :open } else { :rejected }
  }

  true
}

// An invoice that a join reports, and those that it may name.
data Report { supplier: Text, number: Text, is_settled: Bool, may_name: List<Text> }

fn Model.join(edit self, other_name: Text, name: Text) -> List<Report>? {
  into = try @find(name)
  if @find(other_name) == into { return none }
  from = @open(other_name)
  (ours, theirs) = (copy @suppliers[into], copy @suppliers[from])
  for one in ours.bills {
    if theirs.bills.any(
      other => one.number == other.number and (one.state, other.state) != (:settled, :settled)
    ) {
      return none
    }
  }

  for one in ours.notes {
    for other in theirs.notes.filter(
      other => one.number == other.number or are_copies(one, other)
    ) {
      if one.used < one.amount or other.used < other.amount { return none }
    }
  }

  var reported = List<Report>(), bills = ours.bills + theirs.bills
  for at, edit bill in bills {
    is_ours = at < ours.bills.size
    (side, other_side) = if is_ours { (ours, theirs) } else { (theirs, ours) }
    alike = other_side.bills.filter(
      other => are_alike(bill, other) and match (is_ours, bill.state) {
        (false, :open) => true
        (true, :open) | (false, :settled) => other.state is :settled
        (_, :held) => other.state is :settled and other.number.form == bill.number.form
        else => false
      }
    )

    if alike.is_empty() { continue }
    is_settled = bill.state is :settled
    reported.push(Report {
      supplier: side.names[0],
      number: bill.number.text,
      is_settled,
      may_name: (if is_settled { alike } else { closest(bill, alike) }).map(
        one => other_side.label(one)
      ),
    })

    if bill.state is :open { bill.state = :held }
  }

  @suppliers[into] = Supplier {
    names: ours.names + theirs.names,
    bills,
    notes: ours.notes + theirs.notes,
    is_stopped: ours.is_stopped or theirs.is_stopped,
  }

  _ = @suppliers.remove(from)
  reported
}

// Gives what each supplier is paid.
fn Model.pay(edit self, day: Int) -> List<(Text, Int)> {
  var payments = List<(Text, Int)>()
  for edit supplier in @suppliers {
    var owed = supplier.bills.filter(bill => bill.state is :open).sum(bill => bill.amount)
    if owed == 0 or supplier.is_stopped { continue }
    for edit bill in supplier.bills {
      if bill.state is :open { bill = Bill { ..bill, state: :settled, run_day: day } }
    }

    for edit note in supplier.notes {
      part = min(owed, note.amount - note.used)
      note.used += part
      owed -= part
    }

    payments.push((supplier.names[0], owed))
  }

  payments
}

// Gives how many invoices and credits it took out.
fn Model.clear(edit self, day: Int) -> (Int, Int) {
  var bills = 0, notes = 0
  for edit supplier in @suppliers {
    for edit bill in supplier.bills {
      if bill.run_day is some(run_day) and run_day < day {
        if bill.is_listed { bills += 1 }
        bill.is_listed = false
      }
    }

    for edit note in supplier.notes {
      if note.used == note.amount and note.day < day {
        if note.is_listed { notes += 1 }
        note.is_listed = false
      }
    }
  }

  (bills, notes)
}

fn number_of(id: Id) -> Number {
  Number.all.first_where(number => number.text == id.number) else panic("it was drawn")
}

fn as_model(ledger: Ledger) -> List<Supplier> {
  ledger.accounts.map((_, found) => Supplier {
    names: found.names(),
    bills: found.invoices.map((id, invoice) => Bill {
      number: number_of(id),
      day: invoice.date.day,
      amount: invoice.amount.units,
      state: match invoice.status {
        :open => :open
        :held(_) => :held
        :rejected => :rejected
        :settled(_) => :settled
      },
      run_day: if invoice.status is :settled(run) { ledger.runs[run - 1].date.day } else { none },
      is_listed: not invoice.is_cleared,
    }),
    notes: found.credits.map((id, credit) => Note {
      number: number_of(id),
      day: credit.date.day,
      amount: credit.amount.units,
      used: credit.used.units,
      is_listed: not credit.is_cleared,
    }),
    is_stopped: found.is_stopped,
  })
}

// As a command does, this saves the ledger unless the change fails.
fn attempt<T: Owned, E>(edit saved: Text, change: fn(edit Ledger) -> T fails E) -> T? {
  var ledger = read_back(saved)
  result = change(edit ledger) catch _ { return none }
  saved = json.encode(ledger)
  result
}

fn read_back(saved: Str) -> Ledger {
  json.decode_saved<Ledger>(saved) catch e { panic("{e}") }
}

fn add_row(edit saved: Text, row: Str) -> Bool {
  attempt(edit saved, (edit ledger) => intake.add_rows(edit ledger, header + row)) is not none
}

// What the hold on this invoice names, if it's held.
fn named_by(saved: Str, name: Str, number: Str) -> Text? {
  ledger = read_back(saved)
  :held(like) = (try (try ledger.account(name)).invoices.get(Id { number })).status else return none
  like
}

const corrections: List<Correction> = [:approve, :approve, :reject, :remove_invoice, :remove_credit]

fn take_step(edit rng: random.Rng, edit saved: Text, edit model: Model) {
  (name, other) = (names[rng.below(names.size)], names[rng.below(names.size)])
  number = Number.all[rng.below(Number.all.size)]
  (day, amount) = (rng.between(1, 3), rng.between(1, 3))

  // Every invoice is due by this date. The runs' dates come in any order.
  date = helpers.day(rng.between(7, 9))
  match rng.below(17) {
    0..=5 => {
      bill = Bill { number, day, amount }
      may_name = model.may_name(name, bill)
      was_named = named_by(saved, name, number.text)
      expect add_row(
        edit saved,
        "invoice,{name},{number.text},2027-01-0{day},2027-01-07,0.0{amount}",
      ) == model.add_bill(name, bill)
      if named_by(saved, name, number.text) is some(like) {
        expect was_named == like or may_name.has(like)
      }
    }
    6..=7 => expect add_row(edit saved, "credit,{name},{number.text},{date},,0.0{amount}")
      == model.add_note(name, Note { number, day: date.day, amount })
    8..=10 => {
      correction = corrections[rng.below(corrections.size)]
      done = attempt(edit saved, (edit ledger) => {
        ledger.correct(name, number.text, correction)
        true
      })

      expect (done is not none) == model.correct(name, number, correction)
    }
    11 => if model.find(name) is some(at) {
      is_stopped = rng.chance(0.3)
      model.suppliers[at].is_stopped = is_stopped
      _ = attempt(edit saved, (edit ledger) => {
        ledger.set_stopped(name, is_stopped)
        true
      })
    }
    12 => {
      suspects = attempt(edit saved, (edit ledger) => joins.join(edit ledger, other, name).suspects)
      reports = model.join(other, name)
      expect suspects?.map(one => (one.supplier, one.number, one.is_settled))
        == reports?.map(one => (one.supplier, one.number, one.is_settled))
      if (suspects, reports) is (some(found), some(expected)) {
        for at, one in found {
          expect expected[at].may_name.has(one.like)
          expect one.is_settled or named_by(saved, name, one.number) == one.like
        }
      }
    }
    13 => {
      count = attempt(edit saved, (edit ledger) => ledger.clear(date))
      expect count.map(cleared => (cleared.invoices, cleared.credits)) == model.clear(date.day)
    }
    else => {
      run = attempt(edit saved, (edit ledger) => ledger.make_run(date))
      expect run?.settlements.map((_, made) => (made.supplier, made.paid.units))
        == model.pay(date.day)
    }
  }
}

// Returns the ledger that it ends with.
fn check_history(seed: Int) -> Ledger {
  var rng = random.new(seed), saved = json.encode(Ledger()), model = Model {}
  for _ in 0..150 {
    take_step(edit rng, edit saved, edit model)
    expect as_model(read_back(saved)) == model.suppliers
  }

  read_back(saved)
}

test "the ledger agrees with the model after every step" (seed: Int) { _ = check_history(seed) }

test "the histories reach numbers that are there twice, and three times, and clear some" {
  accounts =
    List.filled_by(200, seed => check_history(seed)).flat_map(ledger => ledger.accounts.values())
  expect accounts.count(found => found.credits.any((id, _) => id.twin > 0)) >= 5
  expect accounts.count(
    found => found.invoices.any(
      (id, _) => found.invoices.count((other, _) => other.number == id.number) > 2
    )
  ) >= 3
  expect accounts.count(
    found => found.invoices.any((id, invoice) => id.twin > 0 and invoice.is_cleared)
  ) >= 5
  expect accounts.count(found => found.credits.any((_, credit) => credit.is_cleared)) >= 5
}
