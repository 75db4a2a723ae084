// Where a lecturer writes a problem, or changes one.
import calls
import editing { Draft }
import icons { Icon }
import router
import ../../share/equations { cell_name, Grid, max_equations, max_unknowns }
import ../../src/authoring { ManagedProblem }
import ./layout { BackLink, Field, SaveOrCancel, Shell }
import ./maths { Answer, Equations, MatrixFrame, NumberInput }

view NewProblem() at "/new-problem" in Shell {
  <title>"New problem"</title>
  <BackLink href="/">"Problems"</BackLink>
  <header>
    <hgroup><h1>"New problem"</h1><p>"Students won't see it until you publish it."</p></hgroup>
  </header>
  <ProblemForm problem={none}/>
}

view EditProblem(id: Text) at "/problems/{id}/edit" in Shell {
  live problem = await Server.authoring.one(id)

  <title>"Edit {@problem.wording.title}"</title>
  <BackLink href="/problems/{id}">{@problem.wording.title}</BackLink>
  <header><h1>"Edit problem"</h1></header>
  if @problem.is_started {
    <p class="alert warning">"Someone has started this problem, so it's locked."</p>
  }
  <ProblemForm problem={@problem}/>
}

// With no problem, it adds one.
view ProblemForm(problem: ManagedProblem?) {
  var draft = Draft.of(copy problem?.wording).preset((edit new) => {
    if problem is none { new.rows.set(List.filled(2, blank_row(3))) }
  })

  <form
    class="wide-form"
    edits={edit @draft}
    key={problem?.id else ""}
    on.submit={
      if problem is some(saved) {
        await Server.authoring.update(saved.id, form)
        router.push("/problems/{saved.id}")
      } else {
        id = await Server.authoring.add(form)
        router.push("/problems/{id}")
      }
    }
  >
    <div class="columns">
      <div class="wide stack">
        <Field label="Title" value={edit @draft.title} required autocomplete="off"/>
        <label>
          "Instructions (optional)"
          <textarea value={edit @draft.instructions}></textarea>
        </label>
        <TableFields rows={edit @draft.rows}/>
      </div>
      <Preview rows={@draft.rows.map(row => row.map(cell => Text(cell.text())))}/>
    </div>
    <SaveOrCancel back_to={if problem is some(saved) { "/problems/{saved.id}" } else { "/" }}/>
  </form>
}

fn blank_row(width: Size) -> List<Text> { List.filled(width, Text("")) }

view TableFields(edit rows: Draft<Grid>) {
  live height = @rows.size
  live width = @rows[0].size

  // The right-hand sides stay in the last column as unknowns come and go.
  fn add_unknown() {
    for edit row in @rows { row.insert(row.size - 1, Draft.of(Text(""))) }
  }

  fn remove_unknown() {
    for edit row in @rows { _ = row.remove(row.size - 2) }
  }

  <div class="card stack">
    <div class="row steppers">
      <Stepper
        noun="equation"
        count={@height}
        most={max_equations}
        on.add={@rows.push(Draft.of(blank_row(@width)))}
        on.remove={_ = @rows.pop()}
      />
      <Stepper
        noun="unknown"
        count={@width - 1}
        most={max_unknowns}
        on.add={add_unknown()}
        on.remove={remove_unknown()}
      />
    </div>
    <MatrixFrame label="The system" height={@height} width={@width}>
      view cell(row, column) {
        <NumberInput
          aria-label={cell_name(row, column, @width)}
          length={@rows[row][column].text().size}
          value={edit @rows[row][column]}
        />
      }
    </MatrixFrame>
    <small class="muted">"Enter whole numbers, fractions such as -2/5, or decimals."</small>
  </div>
}

view Stepper(noun: Str, count: Int, most: Int, on.add, on.remove) {
  <div class="row stepper">
    <button
      type="button"
      class="icon small"
      aria-label="Remove an {noun}"
      disabled={count <= 1}
      on.click={on.remove()}
    >
      <Icon name={icons.minus}/>
    </button>
    <output>{count.with_noun(noun, "{noun}s")}</output>
    <button
      type="button"
      class="icon small"
      aria-label="Add an {noun}"
      disabled={count >= most}
      on.click={on.add()}
    >
      <Icon name={icons.plus}/>
    </button>
  </div>
}

view Preview(rows: Grid) {
  live reply = Server.authoring.preview(rows)

  // The last answer stays while the next is on its way, so that the panel doesn't flicker.
  live shown = calls.keep_previous(@reply)
  live has_blanks = rows.any(row => row.any(cell => cell.is_blank()))

  <aside class="card stack preview" aria-label="Preview">
    <h2>"Preview"</h2>
    match if @has_blanks { none } else { @shown.value } {
      none => <p class="muted">"Fill in every cell to see the equations and their solution."</p>
      some(:refused(reason)) => <p class="danger">{reason}</p>
      some(:solved(table, solution, moves)) => {
        <Equations rows={table}/>
        <Answer solution={solution}/>
        <p class="muted">"Following the hints takes {moves.with_noun("move", "moves")}."</p>
      }
    }
  </aside>
}
