// What the store asks of a change to the problems. The rules on their places are in sets.stet.
part of state

fn problem_rules(before: State, after: State, edit tx: Tx) {
  kept_authors =
    tx.keeps_rule("only a lecturer can change the problems", may_change_problems(before, after, tx))
  proved require kept_authors

  kept_started = tx.keeps_rule(
    "a started problem is never changed or deleted",
    started_problems_stay(before, after),
  )
  proved require kept_started
}

fn may_change_problems(before: State, after: State, tx: Tx) -> Bool {
  after.problems.all_changes(before.problems, (_, _, _) => is_by_lecturer(tx))
}

fn started_problems_stay(before: State, after: State) -> Bool {
  after.problems.all_changes(before.problems, (id, old_problem, new_problem) => {
    previous = old_problem else return true
    after.attempts.count_under(id) == 0 or new_problem?.exercise == previous.exercise
  })
}
