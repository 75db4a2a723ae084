// Where a student works on a problem.
import calls
import icons { Icon }
import ../../src/algebra/solution { Solution }
import ../../src/attempt { Tally }
import ../../src/authoring { Wording }
import ../../src/problems
import ../../src/working { Progress }
import ./coach_notes { FinishNote }
import ./layout { BackLink, Deadline, Shell, WithdrawnBadge }
import ./maths { Answer, Equations, Matrix, Route }
import ./step_form { StepForm }

view WorkScreen(id: Text) at "/work/{id}" in Shell {
  live sheet = await Server.working.sheet(id)
  live wording = @sheet.wording

  <title>{@wording.title}</title>
  <BackLink href="/">"Problems"</BackLink>
  <header>
    <hgroup>
      <h1>{@wording.title}</h1>
      if @sheet.set is some(set) { <p>"{set.title} · " <Deadline at={set.deadline}/></p> }
    </hgroup>
    if @sheet.is_withdrawn { <WithdrawnBadge/> }
  </header>
  <div class="desk" class.large={@wording.rows[0].size > 4}>
    <Brief wording={@wording}/>
    <div class="card stack" tabindex="-1">
      match @sheet.progress {
        none => <Start id={id} wording={@wording}/>
        some(progress) if progress.solution is some(found) => {
          <Finish progress={progress} found={found}/>
        }
        some(progress) => <NextStep id={id} progress={progress}/>
      }
    </div>
  </div>
  if @sheet.progress is some(progress) and not progress.steps.is_empty() {
    <section>
      <h2>"Your working"</h2>
      <Route start={@wording.rows} steps={progress.steps}/>
    </section>
  }
}

view Brief(wording: Wording) {
  <aside class="stack">
    <div class="stack">
      <h2>"The system"</h2>
      <Equations rows={wording.rows}/>
    </div>
    if not wording.instructions.is_blank() { <p class="instructions">{wording.instructions}</p> }
    <details>
      <summary>"When is it fully simplified?"</summary>
      <ul class="muted">
        <li>"In each row, the first number that isn't 0 is a 1."</li>
        <li>"The rest of that 1's column is 0."</li>
        <li>"Each leading 1 is to the right of the one above."</li>
        <li>"Any rows of zeros are at the bottom."</li>
      </ul>
    </details>
  </aside>
}

view Start(id: Str, wording: Wording) {
  live decision = calls.deciding_on(wording)

  <h2>"Simplify this table"</h2>
  <Matrix label="Starting table" rows={wording.rows}/>
  <p>
    "At each step, name a move and type the table that it gives. Take any route you like. The coach checks your arithmetic, and has a hint whenever you want one."
  </p>
  <p class="muted">"Your lecturer can see your steps, slips and hints. Other students can't."</p>
  <div>
    <button class="primary" on.click={await Server.problems.start(id, @decision.seen)}>
      "Start"
    </button>
  </div>
}

view NextStep(id: Str, progress: Progress) {
  live decision = calls.deciding_on(progress.turn)

  <div class="row">
    <h2>"Step {progress.steps.size + 1}"</h2>
    <div role="status">
      if not progress.steps.is_empty() {
        <span class="badge success">
          <Icon name={icons.check}/>"Step {progress.steps.size} is right"
        </span>
      }
    </div>
    if not progress.steps.is_empty() {
      <button class="ghost end" on.click={await Server.working.undo(id, @decision.seen)}>
        <Icon name={icons.undo_2}/>
        "Undo step {progress.steps.size}"
      </button>
    }
  </div>
  <StepForm key={progress.turn} id={id} progress={progress}/>
}

view Finish(progress: Progress, found: Solution) {
  <FinishNote heading="Fully simplified. Well done!" role="status">
    <p>"You made {counted(progress.tally)}."</p>
  </FinishNote>
  <div class="row statement">
    <Matrix label="Final table" rows={progress.rows}/>
    <Answer solution={found}/>
  </div>
  <div><a class="button primary" href="/">"Back to the problems"</a></div>
}

fn counted(tally: Tally) -> Text {
  (slips, hints) = (tally.slips.with_noun("slip", "slips"), tally.hints.with_noun("hint", "hints"))
  "{tally.moves.with_noun("move", "moves")}, with {slips} and {hints}"
}
