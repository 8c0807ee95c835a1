// The text of a run's payment file, and of its notices to suppliers.
import csv
import unicode
import ./account { Settlement }
import ./ledger { Run, run_name }

pub data Notice { file_name: Text, text: Text }

// Keeps a notice's file name well within what a disk allows. The notice has the whole name.
const max_label_bytes = 40

// A supplier who isn't paid has no rows. If nobody is, there's no file.
pub fn payment_file(run: Run) -> Text? {
  claim (result is none) == (run.total == 0)

  if run.total == 0 { return none }

  var file = csv.Writer.for_programs(',', line_ending: :lf)
  file.write_row(["record", "reference", "date", "supplier", "number", "amount"])
  for at, made in run.settlements.values() {
    if made.paid == 0 { continue }
    reference = reference_of(run, at)
    file.write_row(["payment", reference, "{run.date}", made.supplier, "", "{made.paid}"])
    for id, amount in made.invoices {
      file.write_row(["invoice", reference, "", made.supplier, id.number, "{amount}"])
    }

    for id, amount in made.credits {
      file.write_row(["credit", reference, "", made.supplier, id.number, "{-amount}"])
    }
  }

  file.write_row(["total", run_name(run.number), "{run.date}", "", "", "{run.total}"])
  file.take_text()
}

pub fn notices(run: Run) -> List<Notice> {
  claim result.size == run.settlements.size

  var all = List<Notice>()
  for at, made in run.settlements.values() {
    reference = reference_of(run, at)
    all.push(Notice {
      file_name: "{reference}-{label(made.supplier)}.txt",
      text: notice_text(run, reference, made),
    })
  }

  all
}

// Ties a notice to its payment, by the settlement's position in the run.
fn reference_of(run: Run, at: Int) -> Text { "{run.number.zero_pad(6)}-{(at + 1).zero_pad(4)}" }

fn label(supplier: Str) -> Text {
  var kept = ""
  for c in unicode.lower(supplier).chars {
    kept.push_char(if c.is_digit() or unicode.is_letter(c) { c } else { '_' })
  }

  kept.first_bytes(max_label_bytes)
}

fn notice_text(run: Run, reference: Str, made: Settlement) -> Text {
  var rows = List<List<Text>>()
  for id, amount in made.invoices { rows.push(["Invoice {id.number}", "{amount}"]) }
  for id, amount in made.credits { rows.push(["Credit {id.number}", "{-amount}"]) }
  rows.push(["Amount paid", "{made.paid}"])

  var text = "Payment notice {reference}\nTo: {made.supplier}\nDate: {run.date}\n\n"
  text += unicode.format_table(rows, [:left, :right])
  if made.paid == 0 {
    text += "\nYour credits cover these invoices, so no payment was made.\n"
  }

  text
}
