// The problems that the lecturers have set.
import server/backend { User }
import ./access
import ./state { State }

pub data ListedProblem { key id: Text, title: Text }

export query list(user: User, db: State) -> List<ListedProblem> {
  access.problems(db, user)
    .map(((id, problem)) => ListedProblem { id, title: problem.exercise.title })
}
