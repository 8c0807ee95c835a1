// Finds the earlier invoice or credit that a new one may be a copy of.
import time { Date }
import unicode
import ./account { Account, Credit, Invoice, Money }
import ./names { keep_chars, supplier_key }

// Whom a document is from. It's compared with the others that have its `key`, and shown with
// `name`.
pub data Sender { key: Text, name: Text }

// A document that came under `name` is compared as one of this account's.
pub fn Sender.new(account: Account, name: Str) -> Sender {
  Sender { key: supplier_key(account.name), name }
}

// The parts of an invoice or a credit that a copy would be likely to share.
pub type Document { sender: Sender, number: Text, date: Date, amount: Money, is_settled: Bool }

pub fn Sender.invoice(self, number: Str, invoice: Invoice) -> Document {
  Document {
    sender: self,
    number,
    date: invoice.date,
    amount: invoice.amount,
    is_settled: invoice.is_settled(),
  }
}

pub fn Sender.credit(self, number: Str, credit: Credit) -> Document {
  Document { sender: self, number, date: credit.date, amount: credit.amount, is_settled: false }
}

fn Document.label(self) -> Text { "{@number} from {@sender.name}" }

// An invoice that looks like the one that `like` names. It's held, unless both are settled, as a
// join may find.
pub data Suspect { supplier: Text, number: Text, like: Text, is_settled: Bool = false }

pub fn Document.suspect(self, like: Str) -> Suspect {
  Suspect { supplier: @sender.name, number: @number, like, is_settled: @is_settled }
}

// A `squeezed` form of a number lost its punctuation and then its leading zeros. It matches only
// another such, or 01-05 would pass for 10-05.
type Reading = plain | squeezed

// Two documents look alike if they share a mark, in the same reading.
type Mark =
  | number(supplier: Text, number: Text)
  | digits(supplier: Text, digits: Text, amount: Money)
  | day(supplier: Text, date: Date, amount: Money)
  | any_supplier(number: Text, date: Date, amount: Money)  // The supplier's name may be misspelled.
  | credit(supplier: Text, number: Text, amount: Money)

pub type Index {
  documents: List<Document> = [],

  // For each mark, the place of the first document with it in each reading, or for a number, of the
  // first that's settled if any is. The readings share an entry because most marks are the same in
  // both, and there may be millions.
  first: Map<Mark, [Size?; 2]> = Map(),
}

pub fn Index.new() -> Index { Index {} }

// Remembers the invoice, and names the earlier one that it should be held for.
pub fn Index.add_invoice(edit self, invoice: Document) -> Text? {
  marks = invoice_marks(invoice)
  earlier = @closest(marks)?.label()
  @remember(invoice, marks)
  earlier
}

pub fn Index.remember_invoice(edit self, invoice: Document) {
  @remember(invoice, invoice_marks(invoice))
}

// Names the invoice that this one should be held for.
pub fn Index.find_invoice(self, invoice: Document) -> Text? {
  @closest(invoice_marks(invoice))?.label()
}

// The same, but only if that one has a like number.
pub fn Index.find_number(self, invoice: Document) -> Text? {
  marks = invoice_marks(invoice)
  earlier = try @closest(marks)
  if has_number(earlier, marks) { earlier.label() } else { none }
}

// Names the first invoice that this one looks like, whatever its number.
pub fn Index.find_first(self, invoice: Document) -> Text? { @find(invoice_marks(invoice)) }

// Someone will approve a hold that names an invoice which plainly isn't the same. So a like number
// from the same supplier comes first, and above all one that's been paid.
fn Index.closest(self, marks: [(Reading, Mark)]) -> read Document? {
  at = try @places(marks).min_by(place => {
    earlier = @documents[place]
    if not has_number(earlier, marks) { 2 } else if not earlier.is_settled { 1 } else { 0 }
  })

  @documents[at]
}

fn has_number(invoice: Document, marks: [(Reading, Mark)]) -> Bool {
  invoice_marks(invoice).any(own => own.1 is :number(_, _) and marks.has(own))
}

fn invoice_marks(invoice: Document) -> List<(Reading, Mark)> {
  supplier = invoice.sender.key
  var marks: List<(Reading, Mark)> = [(:plain, :day(supplier, invoice.date, invoice.amount))]
  for (reading, number) in loose_forms(invoice.number) {
    marks.push((reading, :number(supplier, number)))
    marks.push((reading, :any_supplier(number, invoice.date, invoice.amount)))
    digits = keep_chars(number, c => c.is_digit())
    if not digits.is_empty() {
      marks.push((reading, :digits(supplier, digits, invoice.amount)))
    }
  }

  marks
}

// Remembers the credit, and names an earlier one that it looks like.
pub fn Index.add_credit(edit self, credit: Document) -> Text? {
  marks = credit_marks(credit)
  earlier = @find(marks)
  @remember(credit, marks)
  earlier
}

pub fn Index.find_credit(self, credit: Document) -> Text? { @find(credit_marks(credit)) }

// It takes a closer match than for an invoice, since such a credit is refused and not held.
fn credit_marks(credit: Document) -> List<(Reading, Mark)> {
  supplier = credit.sender.key
  loose_forms(credit.number)
    .map(((reading, number)) => (reading, Mark.credit(supplier, number, credit.amount)))
}

// The places of the documents that these marks lead to, in the order of the marks.
fn Index.places(self, marks: [(Reading, Mark)]) -> List<Size> {
  var found = List<Size>()
  for (reading, mark) in marks {
    if @first.get(mark) is some(places) and places[Int(reading)] is some(at) {
      found.push_unique(at)
    }
  }

  found
}

fn Index.find(self, marks: [(Reading, Mark)]) -> Text? {
  @documents[try @places(marks).first()].label()
}

fn Index.remember(edit self, document: Document, marks: [(Reading, Mark)]) {
  @documents.push(document)
  for (reading, mark) in marks {
    edit place = @first.get_or_insert(mark, [none, none])[Int(reading)]
    is_kept = place is some(at)
      and (mark is not :number(_, _) or @documents[at].is_settled or not document.is_settled)
    if not is_kept { place = @documents.size - 1 }
  }
}

// A number without its case and punctuation: with its leading zeros, and with those dropped before
// the punctuation or after it. So INV-01-005 shares a form with inv01005, INV 1/5 and INV1005.
fn loose_forms(number: Str) -> List<(Reading, Text)> {
  lower = with_ascii_digits(unicode.name_key(number))
  whole = keep_chars(lower, is_significant)
  var forms: List<(Reading, Text)> = [(:plain, whole)]
  forms.push_unique((:plain, keep_chars(without_leading_zeros(lower), is_significant)))
  forms.push((:squeezed, without_leading_zeros(whole)))
  forms
}

fn is_significant(c: Char) -> Bool {
  (unicode.is_letter(c) and not unicode.is_default_ignorable(c))
    or unicode.category(c) is :decimal_number | :letter_number | :other_number
}

fn with_ascii_digits(text: Str) -> Text {
  var plain = ""
  for c in text.chars {
    if unicode.digit_value(c) is some(value) { plain.add_int(value) } else { plain.push_char(c) }
  }

  plain
}

fn without_leading_zeros(text: Str) -> Text {
  var kept = "", is_in_number = false
  for c in text.chars {
    if c == '0' and not is_in_number { continue }
    is_in_number = c.is_digit()
    kept.push_char(c)
  }

  kept
}
