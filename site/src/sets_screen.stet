// The lecturers' list of homework sets.
import icons { Icon }
import locale
import extra/data_table { column }
import ../../src/sets
import ./layout { Shell }

view SetsScreen() at "/sets" in Shell {
  live summaries = await Server.sets.list()
  live columns = [
    column("title", "Set", cell_class: "wrap"),
    column("opens", "Opens"),
    column("due", "Due"),
    column("problems", "Problems"),
  ]
  live table = data_table.table(@summaries, it => it.id, @columns, default_sort: "-due")

  <title>"Sets"</title>
  <header>
    <hgroup><h1>"Sets"</h1><p>"Open one to see its mark book, and to give extensions."</p></hgroup>
    <a class="button primary" href="/new-set"><Icon name={icons.plus}/>"New set"</a>
  </header>
  <data_table.Table table={@table} label="Sets" empty="There are no sets yet.">
    view cell(set, field) {
      match field {
        "title" => <a class="row-link" href="/sets/{set.id}">{set.title}</a>
        "opens" => "{locale.date_time(set.opens)}"
        "due" => "{locale.date_time(set.due)}"
        else => "{set.problems}"
      }
    }
  </data_table.Table>
  if @summaries.size > 10 { <data_table.Footer table={@table}/> }
}
