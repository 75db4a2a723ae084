// What the server saves, and the rules that it follows. Rows are held in memory, and each change is
// synced to a log on disk before the reply is sent.
part rules/people
part rules/problems
part rules/records
part rules/reminders
part rules/sets
part validity
part proofs/set_rules
part proofs/state

import server/members
import server/private_rows { Private, Reader }
import server/saved_state { Checks, Tx }
import server/store
import ../share/homework_sets { max_set_problems }
import ./algebra/matrix { Matrix }
import ./attempt { Attempt, Event }
import ./capacity
import ./record
import ./roles { Role }
import ./status { mark_of }

// A form shows the message that follows each `where`.
pub type UserName = Text
  where not it.is_blank() and it.char_count() <= 100, "Enter a name of up to 100 characters."

pub type Title = Text
  where not it.is_blank() and it.char_count() <= 80, "Enter a title of up to 80 characters."

pub type Instructions = Text
  where it.char_count() <= 1_000, "Keep the instructions to 1,000 characters."

// All that a student is asked to do.
pub data Exercise { title: Title, instructions: Instructions, matrix: Matrix }

// A problem holds its own place, so it's in one set at most, and leaves that when it's deleted.
pub data Problem { exercise: Exercise, is_published: Bool = false, place: Place? = none }

// Positions only give the order, and may have gaps.
pub data Place { set_id: Text, position: Int }

pub fn Problem.set_id(self) -> Text? { @place?.set_id }
pub fn Problem.is_withdrawn(self) -> Bool { @place is not none and not @is_published }

pub data ProblemIndexes { in_set: store.Index<Text> }

pub ProblemIndexes is store.Indexes<Text, Problem> {
  fn add_keys(edit self, _id: Text, problem: Problem) {
    if problem.place is some(place) { @in_set.add(place.set_id) }
  }
}

pub type Minute = Moment where it.micros() % 60_000_000 == 0, "Enter a time to the minute."

pub data HomeworkSet { title: Title, opens: Minute, due: Minute } where opens < due

pub fn HomeworkSet.is_open(self, now: Moment) -> Bool { @opens <= now }

// What has become of one reminder. `sending_id` tells one press of Send reminders from another.
pub data Delivery { sending_id: Text, fate: Fate }
pub type Fate = waiting | sent | dropped | given_up

// The `sending_id` of an old job, which a release from before sendings were recorded has queued.
pub const unrecorded_sending = ""

pub type State {
  // By user id. Show these to others, and not email addresses.
  pub names: store.Table<Text, UserName> = store.Table(),

  // By user id. It's when they were last invited, unless that was before this table was kept.
  pub invited_at: store.Table<Text, Moment> = store.Table(),

  // Both are by id, so oldest first.
  pub problems: store.Table<Text, Problem, store.InMemory, ProblemIndexes> = store.Table(),
  pub sets: store.Table<Text, HomeworkSet> = store.Table(),

  // By set and student. Each row's owner is the student.
  pub extensions: store.Table<(Text, Text), Private<Minute>> = store.Table(),

  // By set and student, for the set's latest sending.
  pub deliveries: store.Table<(Text, Text), Delivery> = store.Table(),

  // By problem and student. Each row's owner is the student.
  pub attempts: store.Table<(Text, Text), Private<Attempt>> = store.Table(),

  // By problem, student and a number that counts from 0.
  pub events: store.Table<(Text, Text, Int), Private<Event>> = store.Table(),
}

pub State is store.Tables

pub fn State.is_started(self, problem_id: Str) -> Bool { @attempts.count_under(problem_id) > 0 }

// Their ids, in the set's order.
pub fn State.problems_in(self, set_id: Str) -> List<Text> {
  claim every id: Text { result.has(id) == @is_in_set(id, set_id) }

  ids = @problems.all_with_key(it => it.in_set, set_id).keys()
  ids.sorted_by(id => @problems.get(id)?.place?.position else panic("it's in the set"))
}

pub spec fn State.is_in_set(self, problem_id: Str, set_id: Str) -> Bool {
  @problems.row(problem_id) is some(problem) and problem.place?.set_id == set_id
}

pub spec fn State.is_in_unopened_set(self, problem_id: Str, now: Moment) -> Bool {
  @problems.row(problem_id)?.place is some(place)
    and @sets.row(place.set_id) is some(set)
    and now < set.opens
}

pub fn State.is_set_started(self, set_id: Str) -> Bool {
  claim result == any id: Text { @is_in_set(id, set_id) and @is_started(id) }

  @problems.all_with_key(it => it.in_set, set_id).keys().any(id => @is_started(id))
}

// Whether students who haven't started it can see it.
pub fn State.is_on_offer(self, problem: Problem, now: Moment) -> Bool {
  place = problem.place else return problem.is_published
  problem.is_published and @sets.get(place.set_id) is some(set) and set.is_open(now)
}

// A Reader is for one student, and these look only under her id. src/access.stet gives them out.
pub fn State.extension_of(self, reader: Reader, set_id: Str) -> Minute? {
  claim result == @saved_extension(set_id, reader.owner)

  stored = try @extensions.get((set_id, reader.owner))
  stored.read(reader)
}

// It's none if there's no such set.
pub fn State.deadline_of(self, reader: Reader, set_id: Str) -> Moment? {
  claim result == @saved_deadline(set_id, reader.owner)

  due: Moment = (try @sets.get(set_id)).due
  extension: Moment = @extension_of(reader, set_id) else return due
  max(due, extension)
}

pub fn State.attempt_of(self, reader: Reader, problem_id: Str) -> Attempt? {
  claim result == @saved_attempt(problem_id, reader.owner)

  stored = try @attempts.get((problem_id, reader.owner))
  stored.read(reader)
}

// Oldest first.
pub fn State.record_of(self, reader: Reader, problem_id: Str) -> List<Event> {
  claim @has_record(problem_id, reader.owner, result)
  claim every other: List<Event> {
    if @has_record(problem_id, reader.owner, other) { other == result }
  }

  var events = List<Event>()
  while @event_of(reader, problem_id, events.size) is some(event) {
    invariant every number, earlier in events {
      @saved_event(problem_id, reader.owner, number) == earlier
    }

    events.push(event)
  }

  events
}

fn State.event_of(self, reader: Reader, problem_id: Str, number: Int) -> Event? {
  claim result == @saved_event(problem_id, reader.owner, number)

  stored = try @events.get((problem_id, reader.owner, number))
  stored.read(reader)
}

// A claim has no Reader, so it looks at the rows through these.
pub spec fn State.saved_attempt(self, problem_id: Str, student_id: Str) -> Attempt? {
  stored = try @attempts.row((problem_id, student_id))
  stored.read(private_rows.read_as(student_id))
}

pub spec fn State.saved_event(self, problem_id: Str, student_id: Str, number: Int) -> Event? {
  stored = try @events.row((problem_id, student_id, number))
  stored.read(private_rows.read_as(student_id))
}

pub spec fn State.saved_extension(self, set_id: Str, student_id: Str) -> Minute? {
  stored = try @extensions.row((set_id, student_id))
  stored.read(private_rows.read_as(student_id))
}

pub spec fn State.saved_deadline(self, set_id: Str, student_id: Str) -> Moment? {
  set = try @sets.row(set_id)
  if @saved_extension(set_id, student_id) is some(until) and until > set.due { return until }
  set.due
}

pub spec fn State.has_record(self, problem_id: Str, student_id: Str, events: [Event]) -> Bool {
  @saved_event(problem_id, student_id, events.size) is none
    and every number, event in events { @saved_event(problem_id, student_id, number) == event }
}

pub const database = saved_state.Database<State>.new()

// Users sign in with an email address that they've shown is theirs. Their session is in a cookie.
pub const store_options: saved_state.Options = saved_state.Options {
  members: members.Options {
    token_transport: :cookie,
    names: :confirmed_emails,
    // Any admin can demote or disable the rest, so that one who leaves can be removed.
    top_role: Role.admin.rank(),
  },
}

pub State is saved_state.Stored {
  keeps_members = true
  keeps_jobs = true
  staff_role = Role.lecturer.rank()  // The lowest rank for an export that takes `Staff`.

  // This runs after every change. If a rule is broken, nothing is saved. The mutations make their
  // own tests, so that a mistake in one of those can't also excuse itself.
  //
  // `keeps_rule` and `guard_rule` both check a rule on every save. With `keeps_rule`, the `proved
  // require` after it also has the prover show that no route or job can break it. So use that,
  // or else say why the rule can't be proved.
  fn rules(before: State, after: State, edit tx: Tx) {
    // A new table won't compile until it's listed here. Give it rules in src/rules/.
    State {
      names: _,
      invited_at: _,
      problems: _,
      sets: _,
      extensions: _,
      deliveries: _,
      attempts: _,
      events: _,
    } = after

    people_rules(before, after, edit tx)
    problem_rules(before, after, edit tx)
    record_rules(before, after, edit tx)
    reminder_rules(before, after, edit tx)
    set_rules(before, after, edit tx)

    // The rules above keep work on time. Only because this function has a `proved require` of its
    // own are theirs passed on to the routes to prove.
    proof fair_changes_keep_work_on_time(before, after, tx.now)
    proved require if is_by_lecturer(tx) and not tx.skips_proof {
      keeps_work_on_time(before, after, tx.now)
    }

    // This can't be proved in full, since an honest request can break it once the server's clock
    // has been set back. So it has a message for the lecturer.
    tx.guard_rule(
      "work that's on time never becomes late",
      marks_hold(before, after),
      message: "That would make work Late that's now On time.",
    )
  }

  // Every mutation is proved to keep the state valid. So the rows only have to be tested when a new
  // build starts, which is given an empty `before`.
  fn invariants(before: State, after: State, edit checks: Checks) {
    place_invariants(before, after, edit checks)
    is_sound = before.problems.size() > 0 or after.has_valid_rows()
    checks.guard_rule("each attempt is what its record adds up to", is_sound)
    proof sound_changes_stay_valid(before, after)
    proved require if before.is_valid() and checks.have_passed() { after.is_valid() }
  }
}

// The rules don't ask src/access.stet, since they're a check on it.
fn is_by_lecturer(tx: Tx) -> Bool { tx.role >= Role.lecturer.rank() }
