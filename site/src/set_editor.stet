// Where a lecturer makes a homework set, or changes one.
import editing { Draft }
import icons { Icon }
import router
import text_search
import extra/sortable { Sortable }
import widgets/combobox { Combobox }
import ../../share/homework_sets { max_set_problems }
import ../../src/sets { Choice, ManagedSet }
import ./layout { BackLink, Field, SaveOrCancel, Shell, TimeZoneNote, WithdrawnBadge }

view NewSet() at "/new-set" in Shell {
  live choices = await Server.sets.choices(none)

  <title>"New set"</title>
  <BackLink href="/sets">"Sets"</BackLink>
  <header>
    <hgroup>
      <h1>"New set"</h1>
      <p>"Students won't see it or its problems until it opens."</p>
    </hgroup>
  </header>
  <SetForm set={none} choices={@choices}/>
}

view EditSet(id: Text) at "/sets/{id}/edit" in Shell {
  live set = await Server.sets.one(id)
  live choices = await Server.sets.choices(id)

  <title>"Edit {@set.plan.title}"</title>
  <BackLink href="/sets/{id}">{@set.plan.title}</BackLink>
  <header><h1>"Edit set"</h1></header>
  if @set.is_started {
    <p class="alert warning">"Someone has started this set, so its opening time is fixed."</p>
  }
  <SetForm set={@set} choices={@choices}/>
}

// With no set, it adds one.
view SetForm(set: ManagedSet?, choices: [Choice]) {
  var draft = Draft.of(copy set?.plan)

  <form
    edits={edit @draft}
    key={set?.id else ""}
    on.submit={
      if set is some(saved) {
        await Server.sets.update(saved.id, form)
        router.push("/sets/{saved.id}")
      } else {
        id = await Server.sets.add(form)
        router.push("/sets/{id}")
      }
    }
  >
    <Field label="Title" value={edit @draft.title} required autocomplete="off"/>
    <div class="columns times">
      <Field label="Opens" type="datetime-local" value={edit @draft.opens} required/>
      <Field label="Due" type="datetime-local" value={edit @draft.due} required/>
    </div>
    <TimeZoneNote/>
    <ProblemList problem_ids={edit @draft.problem_ids} choices={choices}/>
    <SaveOrCancel back_to={if set is some(saved) { "/sets/{saved.id}" } else { "/sets" }}/>
  </form>
}

view ProblemList(edit problem_ids: Draft<List<Text>>, choices: [Choice]) {
  live ids = @problem_ids.map(id => Text(id.text()))
  live chosen = @ids.map(id => choices.first_where(it => it.id == id) else no_longer_free(id))

  fn reorder(move: sortable.Move<Text>) {
    var moved = copy @ids
    move.apply(edit moved, id => copy id)
    @problem_ids.set(moved)
  }

  <div class="card stack">
    <h2>"Problems"</h2>
    if @chosen.is_empty() {
      <p>"There are none yet."</p>
    } else {
      <Sortable
        items={@chosen}
        id={choice => choice.id}
        name={choice => choice.title}
        label="Problems in this set"
        on.move={reorder(value)}
      >
        view row(choice) {
          <ChosenProblem
            choice={choice}
            on.remove={@problem_ids.set(@ids.filter(id => id != choice.id))}
          />
        }
      </Sortable>
    }
    if @ids.size < max_set_problems {
      <ProblemPicker
        free={choices.filter(it => not @ids.has(it.id))}
        on.pick={@problem_ids.push(Draft.of(value))}
      />
    }
    <small class="muted">
      "Choose up to {max_set_problems}, from those that are in no set and that nobody has started. Putting one in publishes it, and taking it out hides it."
    </small>
  </div>
}

// It was started, deleted or put in another set after it was picked. Saving says which.
fn no_longer_free(id: Str) -> Choice {
  Choice { id, title: "A problem that's no longer free", is_started: false, is_withdrawn: false }
}

view ChosenProblem(choice: Choice, on.remove) {
  <div class="row chosen-problem">
    <span class="name">{choice.title}</span>
    if choice.is_withdrawn { <WithdrawnBadge/> }
    if choice.is_started {
      <span class="badge end">"Started"</span>
    } else {
      <button
        type="button"
        class="ghost icon small end"
        aria-label="Take out {choice.title}"
        on.click={on.remove()}
      >
        <Icon name={icons.x}/>
      </button>
    }
  </div>
}

view ProblemPicker(free: [Choice], on.pick: Text) {
  var search = ""

  <Combobox
    aria-label="Add a problem"
    placeholder="Add a problem"
    mode={:auto_highlight}
    text={@search}
    options={free.filter(it => text_search.contains(it.title, @search))}
    no_options="No problem that's free has that title."
    on.input={@search = value}
    // An Enter that picks nothing would send the form. `on.keydown.enter` misses Shift+Enter.
    on.keydown={if event.key == "Enter" { event.prevent_default() }}
    on.pick={
      on.pick(value.id)
      @search = ""
    }
  >
    view row(choice) { {choice.title} }
  </Combobox>
}
