// Finds the earlier invoice or credit that a new one may be a copy of.
import time { Date }
import unicode
import ./account { Account, Credit, Invoice, Money }
import ./names { keep_chars, supplier_key }

// Whose documents are compared as one supplier's: an account's, or those on both sides of a join.
type Owner = account(key: Text) | both_sides

// Whom a document is from. It's shown with `name`, which may be any of its owner's names.
pub type Sender { owner: Owner, pub readonly name: Text }

pub fn Sender.new(account: Account, name: Str) -> Sender {
  Sender { owner: :account(supplier_key(account.name)), name }
}

pub fn Sender.in_join(side: Account) -> Sender { Sender { owner: :both_sides, name: side.name } }

// The parts of an invoice or a credit that a copy would be likely to share.
pub type Document { sender: Sender, number: Text, date: Date, amount: Money, is_settled: Bool }

pub fn Sender.invoice(self, number: Str, invoice: Invoice) -> Document {
  Document {
    sender: self,
    number,
    date: invoice.date,
    amount: invoice.amount,
    is_settled: invoice.is_settled(),
  }
}

pub fn Sender.credit(self, number: Str, credit: Credit) -> Document {
  Document { sender: self, number, date: credit.date, amount: credit.amount, is_settled: false }
}

fn Document.label(self) -> Text { "{@number} from {@sender.name}" }

// An invoice that looks like the one that `like` names. It's held, unless both are settled, as a
// join may find.
pub data Suspect { supplier: Text, number: Text, like: Text, is_settled: Bool = false }

pub fn Document.suspect(self, like: Str) -> Suspect {
  Suspect { supplier: @sender.name, number: @number, like, is_settled: @is_settled }
}

// A `squeezed` form of a number lost its punctuation and then its leading zeros. It matches only
// another such, or 01-05 would pass for 10-05.
type Reading = plain | squeezed

// Two documents look alike if they share a mark, in the same reading.
type Mark =
  | number(supplier: Owner, number: Text)
  | digits(supplier: Owner, digits: Text, amount: Money)
  | day(supplier: Owner, date: Date, amount: Money)
  | any_supplier(number: Text, date: Date, amount: Money)  // The supplier's name may be misspelled.
  | credit(supplier: Owner, number: Text, amount: Money)

fn invoice_marks(invoice: Document) -> List<(Reading, Mark)> {
  supplier = invoice.sender.owner
  var marks: List<(Reading, Mark)> = [(:plain, :day(supplier, invoice.date, invoice.amount))]
  for (reading, number) in loose_forms(invoice.number) {
    marks.push((reading, :number(supplier, number)))
    marks.push((reading, :any_supplier(number, invoice.date, invoice.amount)))
    digits = keep_chars(number, c => c.is_digit())
    if not digits.is_empty() {
      marks.push((reading, :digits(supplier, digits, invoice.amount)))
    }
  }

  marks
}

// It takes a closer match than for an invoice, since such a credit is refused and not held.
fn credit_marks(credit: Document) -> List<(Reading, Mark)> {
  supplier = credit.sender.owner
  loose_forms(credit.number)
    .map(((reading, number)) => (reading, Mark.credit(supplier, number, credit.amount)))
}

// Whether these marks are from the same supplier as the invoice, and have a number like its own.
fn has_like_number(invoice: Document, marks: [(Reading, Mark)]) -> Bool {
  invoice_marks(invoice).any(own => own.1 is :number(_, _) and marks.has(own))
}

// Someone will approve a hold that names an invoice which plainly isn't the same. So a hold names
// the closest, and of equals the first. These go from the closest down.
type Closeness = settled_with_like_number | like_number | otherwise_alike

table closeness(is_like_number: Bool, is_settled: Bool) -> Closeness {
  true  | true  => :settled_with_like_number
  true  | false => :like_number
  false | _     => :otherwise_alike
}

// Its methods name a document as in "A-1 from Acme".
pub type Index {
  documents: List<Document> = [],

  // For each mark, the place of the closest document that has it, in each reading. The readings
  // share an entry because most marks are the same in both, and there may be millions.
  best: Map<Mark, [Size?; 2]> = Map(),
}

pub fn Index.new() -> Index { Index {} }

pub fn Index.remember_invoice(edit self, take invoice: Document) {
  marks = invoice_marks(invoice)
  @remember(invoice, marks)
}

pub fn Index.remember_credit(edit self, take credit: Document) {
  marks = credit_marks(credit)
  @remember(credit, marks)
}

// Names the invoice that this one should be held for.
pub fn Index.closest_invoice(self, invoice: Document) -> Text? {
  @closest_match(invoice_marks(invoice))?.label()
}

// The same, but only if that one has a like number.
pub fn Index.closest_with_like_number(self, invoice: Document) -> Text? {
  marks = invoice_marks(invoice)
  closest = try @closest_match(marks)
  if has_like_number(closest, marks) { closest.label() } else { none }
}

// Names an invoice that this one looks like, whether or not it's the closest.
pub fn Index.any_like_invoice(self, invoice: Document) -> Text? {
  @first_match(invoice_marks(invoice))?.label()
}

pub fn Index.any_like_credit(self, credit: Document) -> Text? {
  @first_match(credit_marks(credit))?.label()
}

// This is `closest_invoice` and then `remember_invoice`, with the marks worked out once.
pub fn Index.add_invoice(edit self, take invoice: Document) -> Suspect? {
  marks = invoice_marks(invoice)
  suspect = @closest_match(marks).map(earlier => invoice.suspect(earlier.label()))
  @remember(invoice, marks)
  suspect
}

// Likewise, this is `any_like_credit` and then `remember_credit`.
pub fn Index.add_credit(edit self, take credit: Document) -> Text? {
  marks = credit_marks(credit)
  earlier = @first_match(marks)?.label()
  @remember(credit, marks)
  earlier
}

fn Index.remember(edit self, take document: Document, marks: [(Reading, Mark)]) {
  is_settled = document.is_settled
  @documents.push(document)
  for (reading, mark) in marks {
    is_number = mark is :number(_, _)
    edit place = @best.get_or_insert(mark, [none, none])[Int(reading)]
    is_kept = place is some(at)
      and Int(closeness(is_number, @documents[at].is_settled))
        <= Int(closeness(is_number, is_settled))
    if not is_kept { place = @documents.size - 1 }
  }
}

// The places of the documents that these marks lead to, in the order of the marks.
fn Index.matches(self, marks: [(Reading, Mark)]) -> List<Size> {
  var found = List<Size>()
  for (reading, mark) in marks {
    if @best.get(mark) is some(places) and places[Int(reading)] is some(at) {
      found.push_unique(at)
    }
  }

  found
}

fn Index.first_match(self, marks: [(Reading, Mark)]) -> read Document? {
  @documents[try @matches(marks).first()]
}

fn Index.closest_match(self, marks: [(Reading, Mark)]) -> read Document? {
  at = try @matches(marks).min_by(place => {
    earlier = @documents[place]
    Int(closeness(has_like_number(earlier, marks), earlier.is_settled))
  })

  @documents[at]
}

// A number without its case and punctuation: with its leading zeros, and with those dropped before
// the punctuation or after it. So INV-01-005 shares a form with inv01005, INV 1/5 and INV1005.
fn loose_forms(number: Str) -> List<(Reading, Text)> {
  lower = with_ascii_digits(unicode.name_key(number))
  whole = keep_chars(lower, is_significant)
  var forms: List<(Reading, Text)> = [(:plain, whole)]
  forms.push_unique((:plain, keep_chars(without_leading_zeros(lower), is_significant)))
  forms.push((:squeezed, without_leading_zeros(whole)))
  forms
}

fn is_significant(c: Char) -> Bool {
  (unicode.is_letter(c) and not unicode.is_default_ignorable(c))
    or unicode.category(c) is :decimal_number | :letter_number | :other_number
}

fn with_ascii_digits(text: Str) -> Text {
  var plain = ""
  for c in text.chars {
    if unicode.digit_value(c) is some(value) { plain.add_int(value) } else { plain.push_char(c) }
  }

  plain
}

fn without_leading_zeros(text: Str) -> Text {
  var kept = "", is_in_number = false
  for c in text.chars {
    if c == '0' and not is_in_number { continue }
    is_in_number = c.is_digit()
    kept.push_char(c)
  }

  kept
}
