// What the server saves, and the rules that it follows. Rows are held in memory, and each change is
// synced to a log on disk before the reply is sent.
import server/members
import server/private_rows { Private, Reader }
import server/saved_state
import server/store
import ./algebra/matrix { Matrix }
import ./attempt { Attempt, Event }
import ./record
import ./roles { Role }

// A form shows the message that follows each `where`.
pub type UserName = Text
  where not it.is_blank() and it.char_count() <= 100, "Enter a name of up to 100 characters."

pub type Title = Text
  where not it.is_blank() and it.char_count() <= 80, "Enter a title of up to 80 characters."

pub type Instructions = Text
  where it.char_count() <= 1_000, "Keep the instructions to 1,000 characters."

// All that a student is asked to do.
pub data Exercise { title: Title, instructions: Instructions, matrix: Matrix }

pub data Problem { exercise: Exercise, is_published: Bool = false }

pub type State {
  // By user id. Show these to others, and not email addresses.
  pub names: store.Table<Text, UserName> = store.Table(),
  pub problems: store.Table<Text, Problem> = store.Table(),  // by id, so oldest first

  // By problem and student. Each row's owner is the student.
  pub attempts: store.Table<(Text, Text), Private<Attempt>> = store.Table(),

  // By problem, student and a number that counts from 0.
  pub events: store.Table<(Text, Text, Int), Private<Event>> = store.Table(),
}

pub State is store.Tables

pub fn State.is_started(self, problem_id: Str) -> Bool { @attempts.count_under(problem_id) > 0 }

// A Reader is for one student, and these look only under her id. src/access.stet gives them out.
pub fn State.attempt_of(self, reader: Reader, problem_id: Str) -> Attempt? {
  stored = try @attempts.get((problem_id, reader.owner))
  stored.read(reader)
}

// Oldest first.
pub fn State.record_of(self, reader: Reader, problem_id: Str) -> List<Event> {
  List.filled_by(@events.count_under((problem_id, reader.owner)), number => {
    @event_of(reader, problem_id, number) else panic("a record has no gaps")
  })
}

fn State.event_of(self, reader: Reader, problem_id: Str, number: Int) -> Event? {
  stored = try @events.get((problem_id, reader.owner, number))
  stored.read(reader)
}

pub const database = saved_state.Database<State>.new()

// Users sign in with an email address that they've shown is theirs. Their session is in a cookie.
pub const store_options: saved_state.Options = saved_state.Options {
  members: members.Options {
    token_transport: :cookie,
    names: :confirmed_emails,
    // So that an admin who leaves can be removed by another. Any admin can then demote or disable
    // the rest, so say that in your README.
    top_role: Role.admin.rank(),
  },
}

pub State is saved_state.Stored {
  keeps_members = true
  keeps_jobs = true
  staff_role = Role.lecturer.rank()  // The lowest rank for an export that takes `Staff`.

  // This runs after every change. If a rule is broken, nothing is saved.
  fn rules(before: State, after: State, edit tx: saved_state.Tx) {
    State { names, problems, attempts, events } = after
    is_lecturer = tx.role >= Role.lecturer.rank()

    only_own_name = names.all_changes(before.names, (member_id, _, _) => member_id == tx.user_id)
    tx.guard_rule("only a lecturer can set someone else's name", only_own_name or is_lecturer)

    only_lecturers = problems.all_changes(before.problems, (_, _, _) => is_lecturer)
    kept_lecturers = tx.keeps_rule("only a lecturer can change the problems", only_lecturers)
    proved require kept_lecturers

    started_stay = problems.all_changes(before.problems, (id, old_problem, new_problem) => {
      previous = old_problem else return true
      attempts.count_under(id) == 0 or new_problem?.exercise == previous.exercise
    })

    kept_started = tx.keeps_rule("a started problem is never changed or deleted", started_stay)
    proved require kept_started

    only_own_attempts = attempts.all_changes(before.attempts, ((_, student_id), _, new_attempt) => {
      student_id == tx.user_id and new_attempt?.owner == student_id
    })

    kept_attempts = tx.keeps_rule(
      "only its student can change an attempt, and nobody can remove it",
      only_own_attempts,
    )
    proved require kept_attempts

    only_students = attempts.all_changes(before.attempts, (_, _, _) => not is_lecturer)
    tx.guard_rule("a lecturer can't work on a problem", only_students)

    only_added = events.all_changes(before.events, ((_, student_id, _), old_event, new_event) => {
      old_event is none and student_id == tx.user_id and new_event?.owner == student_id
    })

    kept_record =
      tx.keeps_rule("a student adds to her own record, and nobody rewrites it", only_added)
    proved require kept_record

    is_earned = attempts.all_changes(before.attempts, ((problem_id, student_id), _, _) => {
      follows_record(before, after, private_rows.read_as(student_id), problem_id, tx.now)
    })

    tx.guard_rule("an attempt changes only by a step that's right, and is recorded", is_earned)

    // With the rule above, this makes each new event the one that was checked.
    is_next = events.all_changes(before.events, ((problem_id, student_id, number), _, _) => {
      key = (problem_id, student_id)
      number == before.events.count_under(key)
        and before.attempts.has(key)
        and attempts.get(key) != before.attempts.get(key)
    })

    tx.guard_rule("an event is added only with the step that it records", is_next)
  }
}

// Whether the attempt begins now at a published problem's table, or else moves on by the next event
// in its record, which happens now and is true.
fn follows_record(
  before: State,
  after: State,
  reader: Reader,
  problem_id: Str,
  now: Moment,
) -> Bool {
  problem = after.problems.get(problem_id) else return false
  start = problem.exercise.matrix
  current = after.attempt_of(reader, problem_id) else return false
  previous = before.attempt_of(reader, problem_id)
    else return problem.is_published and current == Attempt(start, now)

  earlier = before.record_of(reader, problem_id)
  event = after.event_of(reader, problem_id, earlier.size) else return false
  event.at == now
    and record.may_follow(start, earlier, previous.matrix, event.action)
    and current == previous.after(event)
}
