// The problems that a student has been set, and starting one.
import calls { Seen }
import server/backend { Now, Tx, User }
import server/private_rows { Private }
import ./access
import ./attempt { Attempt }
import ./authoring { Wording }
import ./roles { Role }
import ./state { State }
import ./status { Status }

pub data ListedProblem { key id: Text, wording: Wording, status: Status }

// Those in an open set are listed with it, by homework.list.
export query list(user: User, db: State, now: Now) -> List<ListedProblem> {
  // She can have started one whose set hasn't opened only if the clock has been set back since.
  claim succeeds and every listed in result {
    not db.is_in_unopened_set(listed.id, now) or db.saved_attempt(listed.id, user.id) is not none
  }

  loose = access.assignments(db, user, now).filter(it => it.set is none)
  loose.map(it => ListedProblem {
    id: it.id,
    wording: Wording(it.problem.exercise),
    status: Status.of(it.attempt),
  })
}

// Starting locks the problem. Starting again, as from a second tab, changes nothing.
export mutation start(user: User, edit db: State, edit tx: Tx, id: Text, seen: Seen<Wording>) {
  // Any student can start a published problem that she has read, once any set that it's in has
  // opened.
  claim if user.role < Role.lecturer.rank()
      and user.id == tx.user_id
      and (old db).problems.row(id) is some(problem)
      and problem.is_published
      and (problem.place is none
        or (problem.place is some(place)
          and (old db).sets.row(place.set_id) is some(set)
          and set.opens <= tx.now))
      and seen.value == Wording(problem.exercise) {
    succeeds and db.saved_attempt(id, user.id) is not none
  }

  access.check_is_student(user)
  assignment = access.assignment(db, user, id, tx.now)
  if assignment.attempt is not none { return }
  exercise = assignment.problem.exercise
  seen.check_unchanged(
    Wording(exercise),
    message: "Your lecturer has just changed this problem. Read it again before you start.",
  )

  db.attempts.insert((id, tx.user_id), Private(tx.user_id, Attempt(exercise.matrix, tx.now)))
  proof state.start_stays_valid(old db, db, id, tx.user_id, tx.now)
}
