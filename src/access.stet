// Who may see and do what. Queries and mutations get their rows from these functions, and don't
// test the user themselves.
import calls
import server/backend { Staff, User }
import ./roles { Role }
import ./state { Problem, State }

fn is_lecturer(user: User) -> Bool { user.role >= Role.lecturer.rank() }

// The problems that `user` may see, with their ids, oldest first.
pub fn problems(db: State, user: User) -> List<(Text, Problem)> {
  db.problems.all().to_list().filter(((_, problem)) => problem.is_published or is_lecturer(user))
}

// Every lecturer may read and manage every problem.
pub fn managed_problem(db: State, _lecturer: Staff, id: Str) -> Problem {
  db.problems.get(id) else fail calls.not_found("That problem has been deleted.")
}
