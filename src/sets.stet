// How lecturers make, change and delete homework sets.
import calls { Edit, Seen }
import fields
import server/backend { Staff, Tx }
import ../share/homework_sets { max_set_problems }
import ./access
import ./state { HomeworkSet, Minute, Place, Problem, State }

// A set as it's written and shown.
pub data Plan { title: state.Title, opens: Minute, due: Minute, problem_ids: List<Text> }

fn Plan.new(db: State, id: Str, set: HomeworkSet) -> Plan {
  Plan { title: set.title, opens: set.opens, due: set.due, problem_ids: db.problems_in(id) }
}

pub data ManagedSet { key id: Text, plan: Plan, is_started: Bool }

fn ManagedSet.new(db: State, id: Str, set: HomeworkSet) -> ManagedSet {
  ManagedSet { id, plan: Plan(db, id, set), is_started: db.is_set_started(id) }
}

export query one(lecturer: Staff, db: State, id: Text) -> ManagedSet {
  ManagedSet(db, id, access.managed_set(db, lecturer, id))
}

// `problems` doesn't count those that are withdrawn.
pub data SetSummary { id: Text, title: Text, opens: Moment, due: Moment, problems: Int }

pub SetSummary is fields.Fields

export query list(lecturer: Staff, db: State) -> List<SetSummary> {
  access.managed_sets(db, lecturer).map(((id, set)) => {
    problems = db.problems_in(id).map(it => access.managed_problem(db, lecturer, it))
    SetSummary {
      id,
      title: set.title,
      opens: set.opens,
      due: set.due,
      problems: problems.count(problem => not problem.is_withdrawn()),
    }
  })
}

pub data Choice { key id: Text, title: Text, is_started: Bool, is_withdrawn: Bool }

// The problems that are in this set or could be put in it, oldest first. A new set has no id.
export query choices(lecturer: Staff, db: State, set_id: Text?) -> List<Choice> {
  access.managed_problems(db, lecturer).filter_map(((id, problem)) => {
    is_started = db.is_started(id)
    is_offered = if problem.place is none { not is_started } else { problem.set_id() == set_id }
    if not is_offered { return none }
    Choice { id, title: problem.exercise.title, is_started, is_withdrawn: problem.is_withdrawn() }
  })
}

export mutation add(lecturer: Staff, edit db: State, edit tx: Tx, plan: Plan) -> Text {
  set = set_from(plan)
  if set.due < tx.now {
    fail calls.invalid("A new set can't be due in the past.", field: "due")
  }

  id = tx.new_id()
  db.sets.insert(id, set)
  fill(edit db, lecturer, id, plan.problem_ids)
  id
}

export mutation update(
  lecturer: Staff,
  edit db: State,
  edit tx: Tx,
  id: Text,
  change: Edit<Plan>,
) -> Plan {
  saved = access.managed_set(db, lecturer, id)
  plan = change.over(Plan(db, id, saved))
  if plan.opens != saved.opens and db.is_set_started(id) {
    fail calls.invalid(
      "Someone has started a problem in this set, so its opening time is fixed.",
      field: "opens",
    )
  }

  if plan.due < saved.due and plan.due < tx.now {
    fail calls.invalid(
      "The due time can't be moved earlier to a time that has passed.",
      field: "due",
    )
  }

  db.sets.put(id, set_from(plan))
  fill(edit db, lecturer, id, plan.problem_ids)
  prove state.keeps_started_sets(old db, db) and state.keeps_deadlines(old db, db, tx.now)
  plan
}

export mutation delete(lecturer: Staff, edit db: State, seen: Seen<ManagedSet>) {
  id = seen.value.id
  current = ManagedSet(db, id, access.managed_set(db, lecturer, id))
  if current.is_started {
    fail calls.forbidden("Someone has started a problem in this set, so it can't be deleted.")
  }

  seen.check_unchanged(current)
  fill(edit db, lecturer, id, [])
  _ = db.extensions.remove_range(:under(id))
  _ = db.deliveries.remove_range(:under(id))
  db.sets.remove(id)
  prove state.keeps_started_sets(old db, db)
  prove every now: Moment { state.keeps_deadlines(old db, db, now) }
}

fn set_from(plan: Plan) -> HomeworkSet {
  if plan.due <= plan.opens {
    fail calls.invalid("The due time has to be after the opening time.", field: "due")
  }

  HomeworkSet { title: plan.title, opens: plan.opens, due: plan.due }
}

// Makes these the set's problems, in this order. One that was already withdrawn stays so.
fn fill(edit db: State, lecturer: Staff, set_id: Str, problem_ids: [Text]) {
  claim is_rearranged(old db, db)

  if problem_ids.size > max_set_problems {
    fail calls.invalid("A set can have up to {max_set_problems} problems.")
  }

  if Set.of(problem_ids).size < problem_ids.size {
    fail calls.invalid("A problem can be in a set only once.")
  }

  for id in db.problems_in(set_id) {
    invariant is_rearranged(old db, db)

    if problem_ids.has(id) { continue }
    problem = access.managed_problem(db, lecturer, id)
    if db.is_started(id) {
      fail calls.invalid(
        "Someone has started “{problem.exercise.title}”, so it can't be taken out. You can withdraw it."
      )
    }

    db.problems.put(id, Problem { ..problem, is_published: false, place: none })
  }

  for position, id in problem_ids {
    invariant is_rearranged(old db, db)

    problem = access.managed_problem(db, lecturer, id)
    is_new = problem.set_id() != set_id
    if is_new { check_is_free(db, id, problem) }
    db.problems.put(id, Problem {
      ..problem,
      is_published: problem.is_published or is_new,
      place: Place { set_id, position },
    })
  }
}

// Whether only the problems' places have changed, and whether they're published. One that's started
// is in the same set, and one that has left its set is hidden.
spec fn is_rearranged(before: State, after: State) -> Bool {
  identical(after, State { ..before, problems: after.problems }) and every id: Text {
    match (before.problems.row(id), after.problems.row(id)) {
      (some(from), some(to)) => identical(to.exercise, from.exercise)
        and (to.set_id() == from.set_id() or not before.is_started(id))
        and (from.place is none or to.place is not none or not to.is_published)
      (from, to) => from is none and to is none
    }
  }
}

fn check_is_free(db: State, id: Str, problem: Problem) {
  title = problem.exercise.title
  if problem.place is not none { fail calls.invalid("“{title}” is already in another set.") }
  if db.is_started(id) {
    fail calls.invalid("Someone has started “{title}”, so it can't be put in a set.")
  }
}
