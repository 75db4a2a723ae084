// Compares the server with a plain model of one set, written from the rules in NOTES.md.
// Its times are whole hours from the start, and the clock always stands at half past one of them.
import server/scenarios { TestClient, checkpoint }
import ./helpers/accounts { joined, signed_in }
import ./helpers/clock { march, set_clock }
import ./helpers/lecturer {
  add_set, change_set, end_extension, extend, file_rows, hidden, set_published,
}
import ./helpers/mailbox { mails, remind }
import ./helpers/student { own_list, scale, Solver }
import ./main { play }
import ./mark_book
import ./sets { Plan }
import ./state

const names: List<Text> = ["ann", "bo"]
const titles: List<state.Title> = ["A", "B", "C"]

type Who = Int where 0 <= it < 2
type Which = Int where 0 <= it < 3
type HoursFromNow = Int where -2 <= it <= 3

type Act =
  | wait_an_hour
  | start(Who, Which)
  | finish(Who, Which)
  | move_opening(HoursFromNow)
  | move_due(HoursFromNow)
  | put_in_or_take_out(Which)
  | hide_or_publish(Which)
  | extend(Who, HoursFromNow)
  | end_extension(Who)

// `work` has the problems that each student has started, and the hour in which she finished.
data Model {
  hour: Int = 0,
  opens: Int = 0,
  due: Int = 1,
  order: List<Int> = [0, 1],
  published: List<Bool> = [true, true, false],
  extensions: List<Int?> = [none, none],
  work: Map<(Int, Int), Int?> = Map(),
}

fn Model.deadline(self, who: Int) -> Int { max(@due, @extensions[who] else @due) }
fn Model.is_started(self, which: Int) -> Bool { @work.has((0, which)) or @work.has((1, which)) }

fn Model.sees(self, who: Int, which: Int) -> Bool {
  @work.has((who, which)) or (@published[which] and (@opens <= @hour or not @order.has(which)))
}

fn Model.mark(self, who: Int, which: Int) -> Text {
  finish = @work.get((who, which)) else return "Not started"
  hour = finish else return "In progress"
  if hour < @deadline(who) { "On time" } else { "Late" }
}

// It's none if the act is refused.
fn Model.after(self, act: Act) -> Model? {
  var next = copy self
  match act {
    :wait_an_hour => next.hour += 1
    :start(who, which) | :finish(who, which) => {
      if not @sees(who, which) { return none }
      finished = @work.get((who, which)) else none
      if act is :finish(_, _) and finished is not none { return none }
      next.work[(who, which)] = if act is :finish(_, _) { some(@hour) } else { finished }
    }
    :move_opening(hours) => next.opens = @hour + hours
    :move_due(hours) => next.due = @hour + hours
    :put_in_or_take_out(which) => {
      if @is_started(which) { return none }
      if @order.has(which) {
        next.order.retain(it => it != which)
      } else {
        next.order.insert(0, which)
      }

      next.published[which] = next.order.has(which)
    }
    :hide_or_publish(which) => next.published[which] = not @published[which]
    :extend(who, hours) => {
      if @hour + hours <= @due { return none }
      next.extensions[who] = @hour + hours
    }
    :end_extension(who) => next.extensions[who] = none
  }

  moves = [(@due, next.due), (@deadline(0), next.deadline(0)), (@deadline(1), next.deadline(1))]
  if moves.any(((from, to)) => to < from and to <= @hour) or next.due <= next.opens { return none }
  if next.opens != @opens and @order.any(which => @is_started(which)) { return none }
  next
}

data World { lee: TestClient, students: List<TestClient>, set_id: Text, ids: List<Text> }

fn at(hour: Int) -> state.Minute { march("02 00:00") + 1h * hour }

fn World.perform(self, model: Model, act: Act) {
  match act {
    :wait_an_hour => set_clock(at(model.hour + 1) + 30m)
    :start(who, which) => _ = Solver(@students[who], @ids[which])
    :finish(who, which) => Solver(@students[who], @ids[which]).submit(scale(1, "1/2"), "1 3")
    :move_opening(hours) => change_set(@lee, @set_id, it => it.opens = at(model.hour + hours))
    :move_due(hours) => change_set(@lee, @set_id, it => it.due = at(model.hour + hours))
    :put_in_or_take_out(which) => change_set(@lee, @set_id, it => {
      if model.order.has(which) {
        it.problem_ids.retain(id => id != @ids[which])
      } else {
        it.problem_ids.insert(0, @ids[which])
      }
    })
    :hide_or_publish(which) => set_published(@lee, @ids[which], not model.published[which])
    :extend(who, hours) => extend(@lee, @set_id, names[who], at(model.hour + hours))
    :end_extension(who) => end_extension(@lee, @set_id, names[who])
  }
}

fn World.expect_like(self, model: Model) {
  (book, file) = (@lee.send(Server.mark_book.one(@set_id)), file_rows(@lee, @set_id))
  counted = model.order.filter(which => model.published[which])
  for who, student in @students {
    marks = model.order.map(which => model.mark(who, which))
    (on_time, late) = (
      counted.count(which => model.mark(who, which) == "On time"),
      counted.count(which => model.mark(who, which) == "Late"),
    )

    row = book.rows[who]
    expect row.marks.map(it => Text(it.label)) == marks and row.deadline == at(model.deadline(who))
    expect file[who + 1][2..2 + marks.size] == marks
    expect file[who + 1][3 + marks.size..].join(" ") == "{on_time} {late} {counted.size} 0 0"

    hers = model.order.filter(which => model.sees(who, which)).map(which => {
      label = if model.published[which] { "" } else { " (Withdrawn)" }
      "{titles[which]} {model.mark(who, which)}{label}"
    })

    line: Text = "Week, {on_time + late} of {counted.size}: {hers.join(", ")}"
    expect own_list(student) == if model.opens <= model.hour { [line] } else { [] }
  }
}

fn World.expect_reminders(self, model: Model) {
  since = checkpoint()
  if model.hour < model.opens {
    expect remind(@lee, @set_id) fails e and e.kind is :invalid
    return
  }

  var expected = List<Text>()
  for who, name in names {
    left = model.order.filter(which => {
      model.published[which] and model.mark(who, which) is "Not started" | "In progress"
    })

    if left.is_empty() { continue }
    deadline = "{at(model.deadline(who))}".replace("T", " ").replace(":00.000Z", " UTC")
    expected.push(
      "{name}; Reminder: Week; {deadline}; {left.map(which => Text(titles[which])).join(", ")}"
    )
  }

  expect remind(@lee, @set_id) == expected.size and mails(since) == expected
}

test "refusals, reminders, her list, the mark book and its file agree with a plain model" (
  acts: [Act; 16],
) with scenarios {
  set_time_limit(3m)
  play(() => {
    (lee, students) = (signed_in("admin"), names.map(name => joined(name)))
    ids = titles.map(title => hidden(lee, title))
    plan = Plan { title: "Week", opens: at(0), due: at(1), problem_ids: ids[..2] }
    world = World { set_id: add_set(lee, plan), lee, students, ids }
    set_clock(at(0) + 30m)
    var model = Model {}
    for act in acts {
      if model.after(act) is some(next) {
        world.perform(model, act)
        for key, _ in model.work {
          if model.mark(key.0, key.1) == "On time" { expect next.mark(key.0, key.1) == "On time" }
        }

        model = next
      } else {
        expect world.perform(model, act) fails e and e.kind is :invalid | :not_found
      }

      world.expect_reminders(model)
      world.expect_like(model)
    }
  })
}
