// A mark book as a CSV file, for a spreadsheet.
import csv
import error
import unicode
import extra/text_order
import server/backend { Staff }
import server/http
import server/sheets
import server/verbs { Verbs }
import ../share/homework_sets { column_heading }
import ./mark_book { Book, Row }
import ./utc

pub fn add_route(edit router: backend.Router) { router.read("GET /sets/:id/marks.csv", download) }

fn download(lecturer: Staff, id: Str) -> http.Response {
  book = mark_book.one(lecturer, id) catch _ { fail error.not_found() }  // Its only refusal
  sheets.download("{book.title} marks.csv", sheet_of(book))
}

fn sheet_of(book: Book) -> csv.Writer {
  // A sheet for people puts a ' before a cell that starts like a formula, and before words that
  // would be taken for a number. It doesn't look past spaces, which a spreadsheet may trim, so
  // names and titles are trimmed first.
  var sheet = csv.Writer.for_people(',', List.filled(2 + book.columns.size, :words))
  titles =
    book.columns.map(column => column_heading(unicode.trim(column.title), column.is_withdrawn))
  sheet.write_row(
    ["Name", "Email"] + titles + ["Deadline (UTC)", "On time", "Late", "Out of", "Slips", "Hints"]
  )

  for row in book.rows.sorted_by(it => text_order.sort_key(it.name)) {
    sheet.write_row(cells_of(row))
  }

  sheet
}

fn cells_of(row: Row) -> List<Text> {
  claim result.size == row.marks.size + 8
  claim every i, mark in row.marks { result[2 + i] == mark.label }

  totals = row.totals
  numbers = [totals.on_time, totals.late, totals.out_of, totals.slips, totals.hints]
  var cells: List<Text> = [unicode.trim(row.name), row.email]
  cells += row.marks.map(mark => Text(mark.label))
  cells.push(utc.to_the_minute(row.deadline))
  cells + numbers.map(number => "{number}")
}
