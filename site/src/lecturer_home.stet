// A lecturer's first screen: every problem, and how far the class has got with it.
import icons { Icon }
import extra/data_table { column }
import ../../src/examples
import ../../src/results { ProblemSummary }
import ./layout { WithdrawnBadge }

pub view LecturerHome() {
  live summaries = Server.results.overview()

  <header>
    <hgroup>
      <h1>"Problems"</h1>
      <p>"Open one to see who has finished, and to replay their work."</p>
    </hgroup>
    <a class="button primary" href="/new-problem"><Icon name={icons.plus}/>"New problem"</a>
  </header>
  if @summaries?.is_empty() == true {
    <div class="empty">
      <p>"There are no problems yet. Write one, or begin with some examples."</p>
      <button on.click={await Server.examples.add()}>"Add five examples"</button>
    </div>
  } else {
    <ProblemTable summaries={@summaries}/>
  }
}

view ProblemTable(summaries: List<ProblemSummary>?) {
  live columns = [
    column("title", "Problem", cell_class: "wrap"),
    column("size", "Size", has_data: false),
    column("is_published", "Status"),
    column("started", "Started"),
    column("finished", "Finished"),
  ]
  live table = data_table.table(summaries, it => it.id, @columns)

  <data_table.Table table={@table} label="Problems">
    view cell(problem, field) {
      match field {
        "title" => {
          <a class="row-link" href="/problems/{problem.id}">{problem.title}</a>
          if problem.set_title is some(title) { <small class="muted">" in {title}"</small> }
        }
        "size" => {
          "{problem.equations.with_noun("equation", "equations")}, "
          "{problem.unknowns.with_noun("unknown", "unknowns")}"
        }
        "is_published" => {
          if problem.is_published {
            <span class="badge primary">"Published"</span>
          } else if problem.is_withdrawn {
            <WithdrawnBadge/>
          } else {
            <span class="badge">"Hidden"</span>
          }
        }
        "started" => "{problem.started}"
        else => {
          <span class="share">
            <progress
              aria-hidden="true"
              value={problem.finished}
              max={max(problem.students, 1)}
            ></progress>
            "{problem.finished} of {problem.students}"
          </span>
        }
      }
    }
  </data_table.Table>
  if summaries is some(all) and all.size > 10 { <data_table.Footer table={@table}/> }
}
