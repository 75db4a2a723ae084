// A lecturer's view of one problem.
import calls
import icons { Icon }
import locale
import router
import widgets/dialog
import ../../src/authoring { ManagedProblem }
import ../../src/results
import ./class_list { ClassList }
import ./layout { BackLink, Shell }
import ./maths { Answer, Equations, Matrix, Route }

view ProblemScreen(id: Text) at "/problems/{id}" in Shell {
  live problem = await Server.authoring.one(id)
  live report = await Server.results.report(id)
  live wording = @problem.wording

  <title>{@wording.title}</title>
  <BackLink href="/">"Problems"</BackLink>
  <header>
    <hgroup>
      <h1>{@wording.title}</h1>
      <p>{status(@problem.set is not none, @problem.is_published, @problem.is_started)}</p>
      if @problem.set is some(set) {
        <p>
          "It's in " <a href="/sets/{set.id}">{set.title}</a>
          ", whose opening time is {locale.date_time(set.opens)}."
        </p>
      }
    </hgroup>
    <Actions problem={@problem}/>
  </header>
  if not @wording.instructions.is_blank() {
    <p class="instructions">{@wording.instructions}</p>
  }
  <div class="card row statement">
    <Equations rows={@wording.rows}/>
    <Matrix label="Starting table" rows={@wording.rows}/>
    <Answer solution={@report.solution}/>
  </div>
  <section class="stack">
    <h2>"The class"</h2>
    <ClassList problem_id={id} students={@report.students}/>
  </section>
  <section>
    <h2>"The route that the hints take"</h2>
    <Route start={@wording.rows} steps={@report.model}/>
  </section>
}

view Actions(problem: ManagedProblem) {
  live decision = calls.deciding_on(problem)

  <div class="row">
    if not problem.is_started {
      <a class="button ghost" href="/problems/{problem.id}/edit">
        <Icon name={icons.pencil}/>"Edit"
      </a>
      <button
        class="ghost"
        on.click={
          question: Text = "Delete “{problem.wording.title}”?"
          if await dialog.confirm(question, accept: "Delete it", is_destructive: true) {
            await Server.authoring.delete(@decision.seen)
            router.push("/")
          }
        }
      >
        <Icon name={icons.trash}/>
        "Delete"
      </button>
    }
    <button
      class="ghost"
      on.click={
        id = await Server.authoring.duplicate(problem.id)
        router.push("/problems/{id}/edit")
      }
    >
      <Icon name={icons.copy_plus}/>
      "Make a copy"
    </button>
    <button
      class.primary={not problem.is_published}
      on.click={await Server.authoring.set_published(@decision.seen, not problem.is_published)}
    >
      if problem.is_published { "Hide" } else { "Publish" }
    </button>
  </div>
}

table status(is_in_set: Bool, is_published: Bool, is_started: Bool) -> Str {
  false | false | false => "Hidden. Students won't see it until you publish it."
  false | true  | false => "Published. You can edit it until someone starts."
  _     | true  | true  => "Published, and locked because someone has started it."
  false | false | true  => "Hidden from all but those who have started it, and locked."
  true  | true  | false => "Published once its set is open. You can edit it until someone starts."
  true  | false | false => "Withdrawn. It isn't shown or counted until you publish it."
  true  | false | true  => "Withdrawn, and locked. Those who started it keep it, but it isn't counted."
}
