import ./helpers { chars_where }

fn document(supplier: Str, number: Str, day: time.Day, amount: Money) -> Document {
  sender = Sender(Account(supplier), supplier)
  Document { sender, number, date: helpers.day(day), amount, is_settled: false }
}

// Whether an invoice looks like Acme's INV-2027-010, of January 1, for 100.00.
fn is_suspected(invoice: Document) -> Bool {
  var index = Index()
  expect index.add_invoice(document("Acme", "INV-2027-010", 1, 100)) is none
  suspect = index.add_invoice(invoice) else return false
  expect suspect.like == "INV-2027-010 from Acme"
  true
}

test "a number that's typed another way is suspected" {
  number =
    each("inv-2027-010", "INV2027010", "INV 2027/10", "INV-2027-010.", "INV-2027-\u{200b}010")
  expect is_suspected(document("ACME", number, 9, 55))
}

test "the same amount is suspected with the same date or the same digits" {
  expect is_suspected(document("Acme", "X", 1, 100))
  expect is_suspected(document("Acme", "2027-10 copy", 9, 100))
}

test "the same invoice under another supplier's name is suspected" {
  expect is_suspected(document("Acme Ltd.", "INV-2027-010", 1, 100))
  expect not is_suspected(document("Bolt", "INV-2027-010", 1, 101))
  expect not is_suspected(document("Bolt", "INV-2027-010", 2, 100))
  expect not is_suspected(document("Bolt", "B-1", 1, 100))
}

test "the next invoice in a series isn't suspected" {
  expect not is_suspected(
    document("Acme", each("INV-2027-011", "INV-2027-100", "INV-2027-1"), 9, 100)
  )
  expect not is_suspected(document("Acme", "INV-2027-011", 1, 100.01))
}

test "a credit needs a like number and the same amount, and never looks like an invoice" {
  var index = Index()
  expect index.add_invoice(document("Acme", "7", 1, 100)) is none
  expect index.add_credit(document("Acme", "7", 1, 100)) is none
  expect index.add_credit(document("Acme", "8", 1, 100)) is none
  expect index.add_credit(document("Bolt", "7", 1, 100)) is none
  expect index.add_credit(document("Acme", "07", 1, 50)) is none
  expect index.add_credit(document("Acme", "#007", 2, 100)) == "7 from Acme"
}

test "digits that aren't ASCII are part of a number" {
  expect is_suspected(document("Acme", "INV-２０２７-０１０", 9, 55))

  var index = Index()
  expect index.add_credit(document("Acme", "CN-١", 1, 100)) is none
  expect index.add_credit(document("Acme", "CN-٢", 2, 100)) is none
}

fn are_alike(first: Str, second: Str) -> Bool {
  var index = Index()
  _ = index.add_credit(document("Acme", first, 1, 100))
  index.add_credit(document("Acme", second, 2, 100)) is not none
}

test "every script's digits count by their value, and every visible letter or numeral counts" {
  for c in chars_where(unicode.is_digit) {
    for value in 0..=9 {
      expect are_alike("N-{c}5", "N-{value}5") == (unicode.digit_value(c) == value)
    }

    expect are_alike("N-{c}5", "N-5") == (unicode.digit_value(c) == 0)
  }

  for c in chars_where(c => unicode.category(c).label[0] is 'L' | 'N') {
    expect are_alike("N-5{c}", "N-5") == unicode.is_default_ignorable(c)
  }
}

// These are the ways to read a number that has just the characters below.
data Readings { whole: Text, zeros_first: Text, punctuation_first: Text }

fn drop_zeros(number: Str) -> Text {
  var rest = "-{number}"
  for _ in 0..number.size { rest = rest.replace("-0", "-").replace("n0", "n") }
  rest.replace("-", "")
}

fn readings(number: Str, letter: Str) -> Readings {
  whole = number.replace("-", "")
  Readings {
    whole: whole.replace("n", letter),
    zeros_first: drop_zeros(number).replace("n", letter),
    punctuation_first: drop_zeros(whole).replace("n", letter),
  }
}

// Gives the readings in which they match.
fn shared_readings(one: Readings, other: Readings) -> List<Text> {
  var shared = [one.whole, one.zeros_first].filter(
    reading => reading == other.whole or reading == other.zeros_first
  )
  if one.punctuation_first == other.punctuation_first { shared.push(one.punctuation_first) }
  shared
}

fn short_numbers() -> List<Text> {
  var all: List<Text> = [""]
  for size in 0..4 {
    all += all
      .filter(start => start.size == size)
      .flat_map(start => "01n-".char_list().map(last => "{start}{last}"))
  }

  all.filter(number => number != "")
}

test "every pair of short numbers is alike just if a reading of them matches, in each comparison" {
  set_time_limit(120s)
  numbers = short_numbers()
  first = each(numbers)
  var index = Index()
  _ = index.add_credit(document("Acme", first.upper_ascii(), 1, 100))
  _ = index.add_invoice(document("Acme", first.upper_ascii(), 1, 100))
  for second in numbers {
    is_alike = not shared_readings(readings(first, "n"), readings(second, "n")).is_empty()
    shares_digits = shared_readings(readings(first, ""), readings(second, "")).any(d => d != "")
    found = [
      index.any_like_credit(document("Acme", second, 2, 100)),
      index.closest_invoice(document("Acme", second, 2, 55)),
      index.closest_invoice(document("Bolt", second, 1, 100)),
      index.closest_invoice(document("Acme", second, 2, 100)),
    ]
    expect (second, found.map(like => like is not none))
      == (second, [is_alike, is_alike, is_alike, is_alike or shares_digits])
  }
}
