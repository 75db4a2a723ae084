// What the server saves, and the rules that it follows. Rows are held in memory, and each change is
// synced to a log on disk before the reply is sent.
part set_rules
part validity
part proofs/set_rules
part proofs/state

import server/members
import server/private_rows { Private, Reader }
import server/saved_state
import server/store
import ../share/homework_sets { max_set_problems }
import ./algebra/matrix { Matrix }
import ./attempt { Attempt, Event }
import ./capacity
import ./marks { Mark }
import ./record
import ./roles { Role }

// A form shows the message that follows each `where`.
pub type UserName = Text
  where not it.is_blank() and it.char_count() <= 100, "Enter a name of up to 100 characters."

pub type Title = Text
  where not it.is_blank() and it.char_count() <= 80, "Enter a title of up to 80 characters."

pub type Instructions = Text
  where it.char_count() <= 1_000, "Keep the instructions to 1,000 characters."

// All that a student is asked to do.
pub data Exercise { title: Title, instructions: Instructions, matrix: Matrix }

// A problem holds its own place, so it's in one set at most, and leaves that when it's deleted.
pub data Problem { exercise: Exercise, is_published: Bool = false, place: Place? = none }

// Positions only give the order, and may have gaps.
pub data Place { set_id: Text, position: Int }

pub fn Problem.set_id(self) -> Text? { @place?.set_id }
pub fn Problem.is_withdrawn(self) -> Bool { @place is not none and not @is_published }

pub data ProblemIndexes { in_set: store.Index<Text> }

pub ProblemIndexes is store.Indexes<Text, Problem> {
  fn add_keys(edit self, _id: Text, problem: Problem) {
    if problem.place is some(place) { @in_set.add(place.set_id) }
  }
}

pub type Minute = Moment where it.micros() % 60_000_000 == 0, "Enter a time to the minute."

pub data HomeworkSet { title: Title, opens: Minute, due: Minute } where opens < due

pub fn HomeworkSet.is_open(self, now: Moment) -> Bool { @opens <= now }

// What has become of one reminder. `sending_id` tells one press of Send reminders from another.
pub data Delivery { sending_id: Text, fate: Fate }
pub type Fate = waiting | sent | dropped | given_up

pub type State {
  // By user id. Show these to others, and not email addresses.
  pub names: store.Table<Text, UserName> = store.Table(),

  // By user id. It's when they were last invited, unless that was before this table was kept.
  pub invited_at: store.Table<Text, Moment> = store.Table(),

  // Both are by id, so oldest first.
  pub problems: store.Table<Text, Problem, store.InMemory, ProblemIndexes> = store.Table(),
  pub sets: store.Table<Text, HomeworkSet> = store.Table(),

  // By set and student. Each row's owner is the student.
  pub extensions: store.Table<(Text, Text), Private<Minute>> = store.Table(),

  // By set and student, for the set's latest sending.
  pub deliveries: store.Table<(Text, Text), Delivery> = store.Table(),

  // By problem and student. Each row's owner is the student.
  pub attempts: store.Table<(Text, Text), Private<Attempt>> = store.Table(),

  // By problem, student and a number that counts from 0.
  pub events: store.Table<(Text, Text, Int), Private<Event>> = store.Table(),
}

pub State is store.Tables

pub fn State.is_started(self, problem_id: Str) -> Bool { @attempts.count_under(problem_id) > 0 }

// Their ids, in the set's order.
pub fn State.problems_in(self, set_id: Str) -> List<Text> {
  claim every id: Text { result.has(id) == @is_in_set(id, set_id) }

  ids = @problems.all_with_key(it => it.in_set, set_id).keys()
  ids.sorted_by(id => @problems.get(id)?.place?.position else panic("it's in the set"))
}

pub spec fn State.is_in_set(self, problem_id: Str, set_id: Str) -> Bool {
  @problems.row(problem_id) is some(problem) and problem.place?.set_id == set_id
}

pub spec fn State.is_in_unopened_set(self, problem_id: Str, now: Moment) -> Bool {
  @problems.row(problem_id)?.place is some(place)
    and @sets.row(place.set_id) is some(set)
    and now < set.opens
}

pub fn State.is_set_started(self, set_id: Str) -> Bool {
  claim result == any id: Text { @is_in_set(id, set_id) and @is_started(id) }

  @problems.all_with_key(it => it.in_set, set_id).keys().any(id => @is_started(id))
}

// Whether students who haven't started it can see it.
pub fn State.is_on_offer(self, problem: Problem, now: Moment) -> Bool {
  place = problem.place else return problem.is_published
  problem.is_published and @sets.get(place.set_id) is some(set) and set.is_open(now)
}

// A Reader is for one student, and these look only under her id. src/access.stet gives them out.
pub fn State.extension_of(self, reader: Reader, set_id: Str) -> Minute? {
  claim result == @saved_extension(set_id, reader.owner)

  stored = try @extensions.get((set_id, reader.owner))
  stored.read(reader)
}

// It's none if there's no such set.
pub fn State.deadline_of(self, reader: Reader, set_id: Str) -> Moment? {
  claim result == @saved_deadline(set_id, reader.owner)

  due: Moment = (try @sets.get(set_id)).due
  extension: Moment = @extension_of(reader, set_id) else return due
  max(due, extension)
}

pub fn State.attempt_of(self, reader: Reader, problem_id: Str) -> Attempt? {
  claim result == @saved_attempt(problem_id, reader.owner)

  stored = try @attempts.get((problem_id, reader.owner))
  stored.read(reader)
}

// Oldest first.
pub fn State.record_of(self, reader: Reader, problem_id: Str) -> List<Event> {
  claim @has_record(problem_id, reader.owner, result)
  claim every other: List<Event> {
    if @has_record(problem_id, reader.owner, other) { other == result }
  }

  var events = List<Event>()
  while @event_of(reader, problem_id, events.size) is some(event) {
    invariant every number, earlier in events {
      @saved_event(problem_id, reader.owner, number) == earlier
    }

    events.push(event)
  }

  events
}

fn State.event_of(self, reader: Reader, problem_id: Str, number: Int) -> Event? {
  claim result == @saved_event(problem_id, reader.owner, number)

  stored = try @events.get((problem_id, reader.owner, number))
  stored.read(reader)
}

// A claim has no Reader, so it looks at the rows through these.
pub spec fn State.saved_attempt(self, problem_id: Str, student_id: Str) -> Attempt? {
  stored = try @attempts.row((problem_id, student_id))
  stored.read(private_rows.read_as(student_id))
}

pub spec fn State.saved_event(self, problem_id: Str, student_id: Str, number: Int) -> Event? {
  stored = try @events.row((problem_id, student_id, number))
  stored.read(private_rows.read_as(student_id))
}

pub spec fn State.saved_extension(self, set_id: Str, student_id: Str) -> Minute? {
  stored = try @extensions.row((set_id, student_id))
  stored.read(private_rows.read_as(student_id))
}

pub spec fn State.saved_deadline(self, set_id: Str, student_id: Str) -> Moment? {
  set = try @sets.row(set_id)
  if @saved_extension(set_id, student_id) is some(until) and until > set.due { return until }
  set.due
}

pub spec fn State.has_record(self, problem_id: Str, student_id: Str, events: [Event]) -> Bool {
  @saved_event(problem_id, student_id, events.size) is none
    and every number, event in events { @saved_event(problem_id, student_id, number) == event }
}

pub const database = saved_state.Database<State>.new()

// Users sign in with an email address that they've shown is theirs. Their session is in a cookie.
pub const store_options: saved_state.Options = saved_state.Options {
  members: members.Options {
    token_transport: :cookie,
    names: :confirmed_emails,
    // So that an admin who leaves can be removed by another. Any admin can then demote or disable
    // the rest, so say that in your README.
    top_role: Role.admin.rank(),
  },
}

pub State is saved_state.Stored {
  keeps_members = true
  keeps_jobs = true
  staff_role = Role.lecturer.rank()  // The lowest rank for an export that takes `Staff`.

  // This runs after every change. If a rule is broken, nothing is saved.
  fn rules(before: State, after: State, edit tx: saved_state.Tx) {
    State { names, invited_at, problems, sets, extensions, deliveries, attempts, events } = after
    is_lecturer = tx.role >= Role.lecturer.rank()

    only_own_name = names.all_changes(before.names, (member_id, _, _) => member_id == tx.user_id)
    tx.guard_rule("only a lecturer can set someone else's name", only_own_name or is_lecturer)

    only_lecturers_invite = invited_at.all_changes(before.invited_at, (_, _, _) => is_lecturer)
    tx.guard_rule("only a lecturer can date an invitation", only_lecturers_invite)

    only_lecturers = problems.all_changes(before.problems, (_, _, _) => is_lecturer)
    kept_lecturers = tx.keeps_rule("only a lecturer can change the problems", only_lecturers)
    proved require kept_lecturers

    started_stay = problems.all_changes(before.problems, (id, old_problem, new_problem) => {
      previous = old_problem else return true
      attempts.count_under(id) == 0 or new_problem?.exercise == previous.exercise
    })

    kept_started = tx.keeps_rule("a started problem is never changed or deleted", started_stay)
    proved require kept_started

    only_own_attempts = attempts.all_changes(before.attempts, ((_, student_id), _, new_attempt) => {
      student_id == tx.user_id and new_attempt?.owner == student_id
    })

    kept_attempts = tx.keeps_rule(
      "only its student can change an attempt, and nobody can remove it",
      only_own_attempts,
    )
    proved require kept_attempts

    only_students = attempts.all_changes(before.attempts, (_, _, _) => not is_lecturer)
    kept_students = tx.keeps_rule("a lecturer can't work on a problem", only_students)
    proved require kept_students

    only_added = events.all_changes(before.events, ((_, student_id, _), old_event, new_event) => {
      old_event is none and student_id == tx.user_id and new_event?.owner == student_id
    })

    kept_record =
      tx.keeps_rule("a student adds to her own record, and nobody rewrites it", only_added)
    proved require kept_record

    is_earned = attempts.all_changes(before.attempts, ((problem_id, student_id), _, _) => {
      follows_record(before, after, private_rows.read_as(student_id), problem_id, tx.now)
    })

    kept_earned =
      tx.keeps_rule("an attempt changes only by a step that's right, and is recorded", is_earned)
    proved require kept_earned

    // With the rule above, this makes each new event the one that was checked.
    is_next = events.all_changes(before.events, ((problem_id, student_id, number), _, _) => {
      key = (problem_id, student_id)
      (number == 0 or (number > 0 and before.events.has((problem_id, student_id, number - 1))))
        and before.attempts.has(key)
        and attempts.get(key) != before.attempts.get(key)
    })

    kept_next = tx.keeps_rule("an event is added only with the step that it records", is_next)
    proved require kept_next

    only_lecturers_set = sets.all_changes(before.sets, (_, _, _) => is_lecturer)
      and extensions.all_changes(before.extensions, (_, _, _) => is_lecturer)
    kept_sets =
      tx.keeps_rule("only a lecturer can change a set or an extension", only_lecturers_set)
    proved require kept_sets

    // A job has no user. It may say what became of a reminder, but can't make one be forgotten.
    keeps_sendings = deliveries.all_changes(before.deliveries, (_, old_row, new_row) => {
      is_lecturer or (tx.user_id == "" and new_row?.sending_id == (old_row?.sending_id else ""))
    })

    tx.guard_rule("only a lecturer can replace or remove a set's latest sending", keeps_sendings)

    kept_places = tx.keeps_rule(
      "a started problem isn't put in a set or taken out of one",
      started_stay_put(before, after),
    )
    proved require kept_places

    kept_hidden =
      tx.keeps_rule("a problem that leaves its set is hidden", leavers_are_hidden(before, after))
    proved require kept_hidden

    kept_openings = tx.keeps_rule(
      "a started set keeps its opening time, and isn't deleted",
      started_sets_stay(before, after),
    )
    proved require kept_openings

    kept_deadlines = tx.keeps_rule(
      "no deadline is moved earlier to a time that has passed",
      deadlines_move_fairly(before, after, tx.now),
    )
    proved require kept_deadlines

    proof fair_changes_keep_work_on_time(before, after, tx.now)
    proved require if is_lecturer and not tx.skips_proof {
      keeps_work_on_time(before, after, tx.now)
    }

    tx.guard_rule(
      "work that's on time never becomes late",
      marks_hold(before, after),
      message: "That would make work Late that's now On time.",
    )
  }

  // Every mutation is proved to keep the state valid. So the rows only have to be tested when a new
  // build starts, which is given an empty `before`.
  fn invariants(before: State, after: State, edit checks: saved_state.Checks) {
    guard_places(before, after, edit checks)
    is_sound = before.problems.size() > 0 or after.has_valid_rows()
    checks.guard_rule("each attempt is what its record adds up to", is_sound)
    proof sound_changes_stay_valid(before, after)
    proved require if before.is_valid() and checks.have_passed() { after.is_valid() }
  }
}

// Whether the attempt begins now at the table of a problem that's on offer, or else moves on by the
// next event in its record, which happens now, is true and has room.
fn follows_record(
  before: State,
  after: State,
  reader: Reader,
  problem_id: Str,
  now: Moment,
) -> Bool {
  claim if before.saved_attempt(problem_id, reader.owner) is none {
    result == is_start(after, problem_id, reader.owner, now)
  } else {
    result == any earlier: List<Event> {
      is_step(before, after, problem_id, reader.owner, now, earlier)
    }
  }

  problem = after.problems.get(problem_id) else return false
  start = problem.exercise.matrix
  current = after.attempt_of(reader, problem_id) else return false
  previous = before.attempt_of(reader, problem_id)
    else return after.is_on_offer(problem, now) and current == Attempt(start, now)

  earlier = before.record_of(reader, problem_id)
  event = after.event_of(reader, problem_id, earlier.size) else return false
  event.at == now
    and record.may_follow(start, earlier, previous.matrix, event.action)
    and capacity.has_room(start, earlier, previous.matrix, event.action)
    and current == previous.after(event)
}

spec fn is_start(after: State, problem_id: Str, student_id: Str, now: Moment) -> Bool {
  after.problems.row(problem_id) is some(problem)
    and after.is_on_offer(problem, now)
    and after.saved_attempt(problem_id, student_id) == Attempt(problem.exercise.matrix, now)
}

pub spec fn is_step(
  before: State,
  after: State,
  problem_id: Str,
  student_id: Str,
  now: Moment,
  earlier: [Event],
) -> Bool {
  before.has_record(problem_id, student_id, earlier)
    and after.problems.row(problem_id) is some(problem)
    and before.saved_attempt(problem_id, student_id) is some(previous)
    and after.saved_event(problem_id, student_id, earlier.size) is some(event)
    and event.at == now
    and record.could_happen(problem.exercise.matrix, earlier, previous.matrix, event.action)
    and not attempt.is_repeat(earlier, event.action)
    and capacity.has_room(problem.exercise.matrix, earlier, previous.matrix, event.action)
    and after.saved_attempt(problem_id, student_id) == previous.after(event)
}

pub spec fn State.adds_just_one_event(
  self,
  before: State,
  problem_id: Str,
  student_id: Str,
  number: Int,
) -> Bool {
  before.events.row((problem_id, student_id, number)) is none
    and @events.differs_only_at(before.events, (problem_id, student_id, number))
    and @attempts.differs_only_at(before.attempts, (problem_id, student_id))
    and identical(@problems, before.problems)
    and identical(@sets, before.sets)
    and identical(@extensions, before.extensions)
    and identical(@names, before.names)
}
