// What the commands print.
import csv
import ./intake
import ./ledger { Ledger, run_name }

pub fn imported(summary: intake.Summary) -> Text {
  var text = "added {summary.invoices.with_noun("invoice", "invoices")} and "
  text += "{summary.credits.with_noun("credit", "credits")}, and skipped {summary.known} already known\n"
  for held in summary.held {
    text += "held {held.number} from {held.supplier}, which looks like {held.like}\n"
  }

  text
}

pub fn invoices(ledger: Ledger) -> Text {
  var sheet = csv.Writer.for_people(',', line_ending: :lf)
  sheet.write_row(["supplier", "number", "date", "due", "amount", "status", "detail"])
  for _, account in ledger.accounts {
    for number, invoice in account.invoices {
      (status, detail): (Text, Text) = match invoice.status {
        :open => ("open", "")
        :held(like) => ("held", "looks like {like}")
        :rejected => ("rejected", "")
        :settled(run) => ("settled", run_name(run))
      }

      sheet.write_row([
        account.name,
        number,
        "{invoice.date}",
        "{invoice.due}",
        "{invoice.amount}",
        status,
        detail,
      ])
    }
  }

  sheet.take_text()
}

pub fn credits(ledger: Ledger) -> Text {
  var sheet = csv.Writer.for_people(',', line_ending: :lf)
  sheet.write_row(["supplier", "number", "date", "amount", "used", "left"])
  for _, account in ledger.accounts {
    for number, credit in account.credits {
      sheet.write_row([
        account.name,
        number,
        "{credit.date}",
        "{credit.amount}",
        "{credit.used}",
        "{credit.left()}",
      ])
    }
  }

  sheet.take_text()
}
