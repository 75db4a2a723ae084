// How a scene types in the page's tables, and reads them back.
import test_tabs { BrowserTab, css }
import ../../share/equations
import ../../share/notation { NamedMove }
import ../algebra/matrix { cells }

// Types the rows of a table such as "1 2 3; ; 4 5 6", and skips any that's blank.
pub fn type_table(tab: BrowserTab, table: Str) {
  for row, texts in cells(table) {
    for column, text in texts { tab.type(equations.cell_name(row, column, texts.size), text) }
  }
}

// Reads back the table that has this label, as in "1 2 3; 4 5 6".
pub fn shown_table(tab: BrowserTab, label: Str) -> Text {
  body: Text = `table[aria-label="` + label + `"] tbody`
  numbers = tab.texts(css("{body} td")).map(text => text.replace("−", "-").replace(" ", ""))
  width = numbers.size / tab.count(css("{body} tr"))
  numbers.chunks(width).map(row => row.join(" ")).join("; ")
}

pub fn take_step(tab: BrowserTab, move: NamedMove, table: Str) {
  name_move(tab, move)
  type_table(tab, table)
  tab.click("Check my step")
}

fn name_move(tab: BrowserTab, move: NamedMove) {
  tab.click(move.kind.label)
  tab.type("Row to change", "row {move.row + 1}")
  if move.kind != :scale { tab.type("Other row", "row {move.other + 1}") }
  if move.kind != :swap { tab.type("Multiplier", move.factor) }
}

// The screen's rows, each as its cells from the second on, with "; " between them.
pub fn shown_rows(tab: BrowserTab) -> List<Text> {
  cells = tab.texts(css(".mark-book tbody tr > :not(:first-child)"))
  cells.chunks(cells.size / tab.count(css(".mark-book tbody tr"))).map(row => row.join("; "))
}
