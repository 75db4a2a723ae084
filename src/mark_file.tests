import test_tabs
import server/scenarios { anonymous }
import ./helpers/accounts { joined, signed_in }
import ./helpers/clock { march }
import ./helpers/lecturer { add_set, extend, file_rows, hidden, set_published, week }
import ./helpers/student { Solver }
import ./main { play }
import ./mark_book { Column }
import ./marks { Totals }

test "the file has a heading row, and then each student by name" with scenarios, test_tabs {
  play(() => {
    (lee, _, ann) = (signed_in("admin"), joined("Bo"), joined("ann"))
    (a, b) = (hidden(lee, " =1+1"), hidden(lee, "3-4"))
    id = add_set(lee, week([a, b], title: "Week 3/4"))
    Solver(ann, a).finish()
    Solver(ann, b).finish()
    set_published(lee, a, false)
    extend(lee, id, "Bo", march("09 07:05"))
    expect file_rows(lee, id).map(row => row.join("|")) == [
      "Name|Email|'=1+1 (Withdrawn)|'3-4|Deadline (UTC)|On time|Late|Out of|Slips|Hints",
      "ann|ann@example.com|On time|On time|2027-03-08 17:00|1|0|1|0|1",
      "Bo|Bo@example.com|Not started|Not started|2027-03-09 07:05|0|0|1|0|0",
    ]

    link = lee.open_tab("/sets/{id}").attribute("Download CSV", "href") else panic("it's a link")
    expect lee.get(link).header("content-disposition").contains("Week 3_4 marks.csv")
    expect ann.get(link).status() == 403 and anonymous().get(link).status() == 401
    expect lee.get("/sets/missing/marks.csv").status() == 404
  })
}

// The characters that start a formula, or that may hide or split one.
type Piece = Int where 0 <= it < 13

const pieces: List<Text> = [
  "=", "+", "-", "@", "\t", "\r", "\n", " ", ",", ";", "\"", "'", "SUM(A1)",
]

test "no name or title runs as a formula, and each is read back from one cell" (
  drawn: List<Piece>,
) {
  text: Text = "{drawn.map(at => pieces[at]).join("")}x"
  totals = Totals { on_time: 0, late: 0, out_of: 1, slips: 0, hints: 0 }
  row = Row {
    id: "1",
    name: text,
    email: "ann@example.com",
    extension: none,
    deadline: march("08 17:00"),
    marks: [:not_started],
    totals,
  }

  column = Column { id: "1", title: text, is_withdrawn: false }
  var sheet = sheet_of(Book { title: "Week", columns: [column], rows: [row] })
  rows = csv.rows(sheet.take_text(), ',')
  expect rows.map(cells => cells.size) == [9, 9]
  for cell in [rows[0][2], rows[1][0]] {
    expect cell.trim()[0] is not '=' | '+' | '-' | '@' and csv.unescape_formula(cell) == text.trim()
  }
}
