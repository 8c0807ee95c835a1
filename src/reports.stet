// What the commands print.
import csv
import time { Date }
import unicode
import ./account { Account, Cleared, Id, Invoice, Money }
import ./books { Books }
import ./duplicates { Suspect }
import ./intake
import ./joins
import ./ledger { Ledger, Run, run_name }

pub const nothing_due = "nothing is due\n"

pub fn imported(summary: intake.Summary) -> Text {
  var text = "added {summary.invoices.with_noun("invoice", "invoices")} and "
  text += "{summary.credits.with_noun("credit", "credits")}, and skipped {summary.known} already known\n"
  for suspect in summary.held { text += suspect_line(suspect) }
  for name in summary.new_suppliers { text += "new supplier {name}\n" }

  text
}

pub fn joined(summary: joins.Summary) -> Text {
  var text = "joined {summary.other} to {summary.supplier}\n"
  for suspect in summary.suspects { text += suspect_line(suspect) }
  text
}

pub fn cleared(count: Cleared) -> Text {
  invoices = count.invoices.with_noun("invoice", "invoices")
  "cleared {invoices} and {count.credits.with_noun("credit", "credits")}\n"
}

fn suspect_line(suspect: Suspect) -> Text {
  label = if suspect.is_settled { "both settled:" } else { "held" }
  "{label} {suspect.number} from {suspect.supplier}, which looks like {suspect.like}\n"
}

pub fn released(run: Run) -> Text {
  payments = run.settlements.count((_, made) => made.paid > 0)
  notices = run.settlements.size.with_noun("notice", "notices")
  name = run_name(run.number)
  if payments == 0 {
    return "settled {name} by credits alone: no file, {notices}\n"
  }

  "released {name}: {run.total} in {payments.with_noun("payment", "payments")}, {notices}\n"
}

pub fn preview(run: Run) -> Text {
  if run.settlements.is_empty() { return "" }

  var rows: List<List<Text>> = [["supplier", "invoices", "credits", "payment"]]
  for _, made in run.settlements {
    owed = made.invoices.values().sum()
    rows.push([made.supplier, "{owed}", "{owed - made.paid}", "{made.paid}"])
  }

  rows.push(["total", "", "", "{run.total}"])
  unicode.format_table(rows, [:left, :right, :right, :right])
}

pub fn left_out(ledger: Ledger, today: Date) -> Text {
  var text = ""
  for _, account in ledger.accounts {
    if not account.is_stopped or not account.has_payable(today) { continue }
    due = sum_of_invoices(account, invoice => invoice.is_payable(today))
    text += "left out {due} due to {account.name}, who is stopped\n"
  }

  text
}

fn sum_of_invoices(account: Account, includes: fn(Invoice) -> Bool) -> Text {
  sum_text(account.invoices, invoice => if includes(invoice) { invoice.amount } else { 0 })
}

// The sum may be more than Money can hold, which is no reason to refuse a list or others' payments.
fn sum_text<T>(entries: Map<Id, T>, amount_of: fn(T) -> Money) -> Text {
  var cents: i128 = 0
  for _, entry in entries { cents += amount_of(entry).units }
  "{cents / 100}.{Int(cents % 100).zero_pad(2)}"
}

pub fn status(books: Books) -> Text {
  var text = ""
  for at, run in books.ledger.runs {
    outcome: Text = if run.total > 0 { "released, {run.total}" } else { "settled by credits alone" }
    text += "{run_name(at + 1)} {run.date} {outcome}\n"
  }

  if books.waiting is some(date) {
    text += "{run_name(books.ledger.next_run())} {date} staged, not released\n"
  }

  if text.is_empty() { "no runs yet\n" } else { text }
}

fn new_sheet(first_row: [Text]) -> csv.Writer {
  var sheet = csv.Writer.for_people(',', line_ending: :lf)
  sheet.write_row(first_row)
  sheet
}

pub fn invoices(ledger: Ledger) -> Text {
  var sheet = new_sheet(["supplier", "number", "date", "due", "amount", "status", "detail"])
  for _, account in ledger.accounts {
    for id, invoice in account.invoices {
      if invoice.is_cleared { continue }
      (status, detail): (Text, Text) = match invoice.status {
        :open => ("open", "")
        :held(like) => ("held", "looks like {like}")
        :rejected => ("rejected", "")
        :settled(run) => ("settled", run_name(run))
      }

      sheet.write_row([
        account.name,
        id.number,
        "{invoice.date}",
        "{invoice.due}",
        "{invoice.amount}",
        status,
        detail,
      ])
    }
  }

  sheet.take_text()
}

pub fn credits(ledger: Ledger) -> Text {
  var sheet = new_sheet(["supplier", "number", "date", "amount", "used", "left"])
  for _, account in ledger.accounts {
    for id, credit in account.credits {
      if credit.is_cleared { continue }
      sheet.write_row([
        account.name,
        id.number,
        "{credit.date}",
        "{credit.amount}",
        "{credit.used}",
        "{credit.left()}",
      ])
    }
  }

  sheet.take_text()
}

pub fn suppliers(ledger: Ledger) -> Text {
  var sheet = new_sheet(["supplier", "status", "open", "held", "credit", "other_names"])
  var text = sheet.take_text()
  for _, account in ledger.accounts {
    row: List<Text> = [
      account.name,
      if account.is_stopped { "stopped" } else { "active" },
      sum_of_invoices(account, invoice => invoice.status is :open),
      sum_of_invoices(account, invoice => invoice.status is :held(_)),
      sum_text(account.credits, credit => credit.left()),
      account.other_names.join("; "),
    ]

    // The sheet would quote every cell for the semicolon between two names, which would hide the
    // row from a search for ",stopped,".
    if account.other_names.size > 1 and are_safe_in_spreadsheet(account.names()) {
      csv.add_exact_row(edit text, row, ',', line_ending: :lf)
    } else {
      sheet.append_to(edit text, (edit part) => part.write_row(row))
    }
  }

  text
}

// Whether a sheet for people leaves these names just as they'd be written for a program.
fn are_safe_in_spreadsheet(names: [Text]) -> Bool {
  // This shows a row that's quoted whole, even if each name needs quotes anyway.
  cells = names + [""]
  var exact = "", sheet = new_sheet(cells)
  csv.add_exact_row(edit exact, cells, ',', line_ending: :lf)
  sheet.take_text() == exact
}
