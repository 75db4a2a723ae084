// Who may see and do what. Queries and mutations get their rows from these functions, and don't
// test the user themselves.
import calls
import server/backend { Staff, User }
import server/members { Member }
import server/private_rows { Reader }
import ./algebra/hints
import ./attempt { Attempt, Event }
import ./roles { Role }
import ./state { database, HomeworkSet, Minute, Problem, State }

// ## Roles

// Everyone else is a lecturer, which includes the admins.
pub fn is_student(rank: Int) -> Bool { rank < Role.lecturer.rank() }

pub fn is_admin(rank: Int) -> Bool { rank >= Role.admin.rank() }
pub fn is_enrolled(member: Member) -> Bool { is_student(member.role) and not member.disabled }

pub fn check_is_student(user: User) {
  if not is_student(user.role) { fail calls.forbidden("Only students can work on a problem.") }
}

pub fn check_may_give_roles(lecturer: Staff) {
  if not is_admin(lecturer.role) { fail calls.forbidden("You aren't allowed to do that.") }
}

// Whether People offers buttons for this account. server/members refuses the rest by itself.
pub fn may_change(lecturer: Staff, member: Member) -> Bool {
  member.role < lecturer.role
    or (member.role == lecturer.role and is_admin(lecturer.role) and member.id != lecturer.id)
}

// ## Students

// This opens her own rows, and nobody else's.
pub fn own(user: User) -> Reader {
  claim result.owner == user.id

  private_rows.read_as(user.id)
}

// A problem, its set if that's open, and the user's attempt at it if she has started.
pub data Assignment { id: Text, problem: Problem, set: OpenSet?, attempt: Attempt? }

// Whether it's the saved problem with her own attempt, and she may see it.
pub spec fn Assignment.is_hers(self, db: State, user: User, now: Moment) -> Bool {
  db.problems.row(@id) == @problem
    and db.saved_attempt(@id, user.id) == @attempt
    and (@attempt is not none or (@problem.is_published and not db.is_in_unopened_set(@id, now)))
}

// Oldest first.
pub fn assignments(db: State, user: User, now: Moment) -> List<Assignment> {
  assignments_among(db, user, db.problems.all().keys(), now)
}

// In the set's order.
pub fn assignments_in(db: State, user: User, set_id: Str, now: Moment) -> List<Assignment> {
  claim every found in result {
    db.is_in_set(found.id, set_id) and found.is_hers(db, user, now)
  }

  assignments_among(db, user, db.problems_in(set_id), now)
}

fn assignments_among(db: State, user: User, ids: [Text], now: Moment) -> List<Assignment> {
  claim every found in result { ids.has(found.id) and found.is_hers(db, user, now) }

  // In two steps, so that the proof in privacy.stet can compare them one problem at a time.
  found = ids.map(id => find_assignment(db, user, id, now))
  found.filter_map(it => copy it)
}

// She can't tell a hidden problem, or one whose set hasn't opened, from one that doesn't exist.
pub fn assignment(db: State, user: User, id: Str, now: Moment) -> Assignment {
  find_assignment(db, user, id, now) else fail calls.not_found("That problem isn't available.")
}

fn find_assignment(db: State, user: User, id: Str, now: Moment) -> Assignment? {
  problem = try db.problems.get(id)
  attempt = db.attempt_of(own(user), id)
  if attempt is none and not db.is_on_offer(problem, now) { return none }
  set = if problem.place is some(place) { open_set(db, user, place.set_id, now) } else { none }
  Assignment { id, problem, set, attempt }
}

// All that a student may know of a set. The deadline is her own.
pub data OpenSet { id: Text, title: Text, deadline: Moment }

pub spec fn OpenSet.is_open_for(self, db: State, user: User, now: Moment) -> Bool {
  db.sets.row(@id) is some(set)
    and set.opens <= now
    and db.saved_deadline(@id, user.id) == @deadline
}

// Oldest first.
pub fn open_sets(db: State, user: User, now: Moment) -> List<OpenSet> {
  claim every set in result { set.is_open_for(db, user, now) }

  found = db.sets.all().keys().map(id => open_set(db, user, id, now))
  found.filter_map(it => copy it)
}

fn open_set(db: State, user: User, id: Str, now: Moment) -> OpenSet? {
  set = try db.sets.get(id)
  if not set.is_open(now) { return none }
  OpenSet { id, title: set.title, deadline: try db.deadline_of(own(user), id) }
}

// Oldest first.
pub fn own_events(db: State, user: User, problem_id: Str) -> List<Event> {
  db.record_of(own(user), problem_id)
}

// An attempt that the user may add to.
pub fn open_attempt(db: State, user: User, problem_id: Str, now: Moment) -> Attempt {
  // A student is never kept from her own unfinished attempt, even at a problem that's now hidden.
  claim succeeds
    == (user.role < Role.lecturer.rank()
      and db.problems.row(problem_id) is not none
      and db.saved_attempt(problem_id, user.id) is some(saved)
      and not hints.is_simplified_before(saved.matrix, saved.matrix.width()))
  claim if succeeds { result == db.saved_attempt(problem_id, user.id) }

  check_is_student(user)
  attempt = assignment(db, user, problem_id, now).attempt
    else fail calls.invalid("Start the problem first.")
  if attempt.is_finished() { fail calls.invalid("You've already finished this problem.") }
  attempt
}

// ## Lecturers

// Every lecturer may read and manage every problem.
pub fn managed_problem(db: State, _lecturer: Staff, id: Str) -> Problem {
  db.problems.get(id) else fail calls.not_found("That problem has been deleted.")
}

// With their ids, oldest first.
pub fn managed_problems(db: State, _lecturer: Staff) -> List<(Text, Problem)> {
  db.problems.all().to_list()
}

// A problem that may still be changed or deleted.
pub fn unstarted_problem(db: State, lecturer: Staff, id: Str) -> Problem {
  if db.is_started(id) {
    fail calls.forbidden(
      "Someone has started this problem, so it can't be changed or deleted. You can hide it, and make a copy."
    )
  }

  managed_problem(db, lecturer, id)
}

pub fn managed_set(db: State, _lecturer: Staff, id: Str) -> HomeworkSet {
  db.sets.get(id) else fail calls.not_found("That set has been deleted.")
}

// Until a set opens, students mustn't hear of it or of its problems, even by mail.
pub fn check_may_remind(db: State, lecturer: Staff, set_id: Str, now: Moment) {
  if not managed_set(db, lecturer, set_id).is_open(now) {
    fail calls.invalid("Reminders can't be sent until the set opens.")
  }
}

// While a reminder waits for the relay, she may leave the class, or the set may be put off or
// deleted.
pub fn may_get_reminder(db: State, member: Member, set_id: Str, now: Moment) -> Bool {
  // Mail tells only a current student, and only of a set that she could find in her list.
  claim result
    == (member.role < Role.lecturer.rank()
      and not member.disabled
      and db.sets.row(set_id) is some(saved)
      and saved.opens <= now)

  is_enrolled(member) and db.sets.get(set_id) is some(set) and set.is_open(now)
}

// With their ids, oldest first.
pub fn managed_sets(db: State, _lecturer: Staff) -> List<(Text, HomeworkSet)> {
  db.sets.all().to_list()
}

pub fn everyone(_lecturer: Staff) -> List<Member> { database.members().list().items }

// Every lecturer may read every attempt and extension. The server gives a Staff only to an export
// that one called.
pub fn for_lecturer(_lecturer: Staff, student_id: Str) -> Reader {
  private_rows.read_as(student_id)
}

pub fn attempt_by(db: State, lecturer: Staff, problem_id: Str, student_id: Str) -> Attempt? {
  db.attempt_of(for_lecturer(lecturer, student_id), problem_id)
}

// Oldest first.
pub fn events_by(db: State, lecturer: Staff, problem_id: Str, student_id: Str) -> List<Event> {
  db.record_of(for_lecturer(lecturer, student_id), problem_id)
}

pub fn extension_for(db: State, lecturer: Staff, set_id: Str, student_id: Str) -> Minute? {
  db.extension_of(for_lecturer(lecturer, student_id), set_id)
}
