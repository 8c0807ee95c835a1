// payrun BOOKS COMMAND
import cli
import io
import system
import ./books
import ./intake
import ./reports

// Pays suppliers' due invoices, less their credits, by handing a payment file to a collector.
data Options {
  books: cli.File,  // the folder that holds the ledger
  command: Command,
}

type Command =
  | init                 // start new books
  | add(file: cli.File)  // add the invoices and credits in a CSV file
  | invoices             // list every invoice, as CSV
  | credits              // list every credit, as CSV

Options is cli.Cli { books as "BOOKS", command as "COMMAND" }

fn run(path: Path, command: Command) {
  match command {
    :init => books.create(path)
    :add(file) => {
      text = io.read_text(file.path())
      print(
        reports.imported(
          books.open(path).change((edit ledger) => intake.add_rows(edit ledger, text))
        )
      )
    }
    :invoices => print(reports.invoices(books.open(path).ledger))
    :credits => print(reports.credits(books.open(path).ledger))
  }
}

fn print(text: Str) { io.write_stdout(text) }

fn main() -> u8 {
  options = cli.read<Options>("payrun") catch e { return cli.report(e) }
  run(options.books.path(), options.command) catch e {
    return io.report(1, "payrun: {system.unquoted_line("{e}")}")
  }

  0
}
