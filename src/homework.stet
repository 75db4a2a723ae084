// The open sets as a student sees them, with her own deadlines and marks.
import server/backend { Now, User }
import ./access { OpenSet }
import ./authoring { Wording }
import ./marks { Score, Totals }
import ./state { State }

pub data SetProblem { key id: Text, wording: Wording, score: Score }

pub data ListedSet {
  key id: Text,
  title: Text,
  deadline: Moment,
  problems: List<SetProblem>,
  finished: Int,
  out_of: Int,
}

// Those with work left lead, and each group goes by her deadline.
export query list(user: User, db: State, now: Now) -> List<ListedSet> {
  claim succeeds and every set in result { set.is_right_for(db, user, now) }

  sets = access.open_sets(db, user, now).map(set => listed(db, user, set, now))
  sets.sorted_by(set => (set.finished == set.out_of, set.deadline))
}

pub fn listed(db: State, user: User, set: OpenSet, now: Moment) -> ListedSet {
  claim if set.is_open_for(db, user, now) { result.is_right_for(db, user, now) }

  problems = access.assignments_in(db, user, set.id, now).map(it => SetProblem {
    id: it.id,
    wording: Wording(it.problem.exercise),
    score: Score(it.attempt, set.deadline, it.problem.is_withdrawn()),
  })

  totals = Totals.of(problems.map(problem => problem.score))
  ListedSet {
    id: set.id,
    title: set.title,
    deadline: set.deadline,
    problems,
    finished: totals.on_time + totals.late,
    out_of: totals.out_of,
  }
}

// Whether the set has opened, and this has her own deadline, marks that she has earned on its
// problems, and the count of those marks.
spec fn ListedSet.is_right_for(self, db: State, user: User, now: Moment) -> Bool {
  scores = @problems.map(problem => problem.score)
  db.sets.row(@id) is some(set)
    and set.opens <= now
    and db.saved_deadline(@id, user.id) == @deadline
    and @finished == scores.count(it => it.mark is :on_time | :late and not it.is_withdrawn)
    and @out_of == scores.count(it => not it.is_withdrawn)
    and every problem in @problems {
      db.is_in_set(problem.id, @id)
        and if db.is_valid() { problem.score.is_earned(db, problem.id, user.id, @deadline) }
    }
}
