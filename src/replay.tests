import tasks
import test_tabs { css }
import server/scenarios { becomes_true, kill, start, wait }
import ./algebra/fraction { number }
import ./algebra/hints { AnyMove, AnyTable }
import ./algebra/matrix { cells }
import ./algebra/moves { Move }
import ./capacity
import ./helpers/accounts { invited, joined, signed_in }
import ./helpers/lecturer { published }
import ./helpers/screens { shown_table }
import ./helpers/student { add, ann_on, scale, Solver, swap, warm_up }
import ./main { play }
import ./people
import ./results

test "a replay has every move, slip, hint and undo, in order" with scenarios, test_tabs {
  play(() => {
    ann = ann_on(warm_up)
    Solver(joined("bo"), ann.id).finish()
    wait(65s)
    ann.submit(swap(1, 2), "3 5 13; 2 4 10")
    wait(2h)
    ann.undo()
    _ = ann.ask()
    ann.submit(scale(1, "0.5"), "1 2 10; 3 -5 13")
    wait(24h)
    ann.submit(scale(1, "0.5"), "1 2 5; 3 5 13")

    tab = signed_in("admin").open_tab("/problems/{ann.id}")
    tab.click("Replay ann's attempt")
    expect tab.texts(css(".stats dd")) == ["2", "1", "1", "1"] and tab.is_visible("In progress")
    expect tab.texts(css(".timeline .badge")) == ["Start", "Move", "Undo", "Hint", "Slip", "Move"]
    expect tab.texts(css(".timeline small"))[2..]
      == ["2 h 1 min", "2 h 1 min", "2 h 1 min", "1 d 2 h"]
    expect tab.texts(css(".timeline small"))[1].starts_with("1:0")
    expect shown_table(tab, "Before") == warm_up and tab.is_disabled("Previous")

    tab.click("Next")
    expect tab.is_visible("Swap row 1 with row 2") and shown_table(tab, "After") == "3 5 13; 2 4 10"
    tab.click("Next")
    expect shown_table(tab, "Before") == "3 5 13; 2 4 10" and shown_table(tab, "After") == warm_up
    tab.click("Next")
    expect tab.is_visible("Multiply row 1 by 1/2.") and tab.texts(css(".target")) == ["2"]
    tab.click("Next")
    expect shown_table(tab, "After") == "1 2 10; 3 -5 13"
      and tab.texts(css(".wrong-cell")) == ["10", "−5"]
    expect tab.texts(css(".slip li")) == [
      "In row 1, right side: typed 10 instead of 5.",
      "In row 2, column y: typed −5 instead of 5.",
    ]
    tab.click("Next")
    expect shown_table(tab, "Before") == warm_up and shown_table(tab, "After") == "1 2 5; 3 5 13"
    expect tab.is_disabled("Next") and not tab.is_visible("The table is now fully simplified.")

    ann.submit(add("-3", 1, to: 2), "1 2 5; 0 -1 -2")
    expect becomes_true(15s, () => tab.is_visible("6 of 7"))
    tab.click(css(".timeline li:nth-child(3) button"))
    expect tab.is_visible("Undid the last step") and tab.is_visible("3 of 7")
  })
}

test "a replay plays to its end, and can be paused" with scenarios, test_tabs {
  play(() => {
    ann = ann_on("2 4")
    ann.finish()
    tab = signed_in("admin").open_tab("/problems/{ann.id}")
    tab.click("Replay ann's attempt")
    tab.click("Play")
    wait(3s)
    tab.click("Pause")
    wait(10s)
    expect tab.is_visible("2 of 3") and not tab.is_visible("The table is now fully simplified.")
    tab.click("Play")
    wait(10s)
    expect tab.is_visible("3 of 3") and tab.is_visible("The table is now fully simplified.")
    tab.click("Play")
    expect tab.is_visible("1 of 3")
  })
}

test "only a lecturer can open a replay, and only while they are one" with scenarios, test_tabs {
  play(() => {
    (admin, (ann, ann_id), (max, max_id)) =
      (signed_in("admin"), invited("ann"), invited("max", :lecturer))
    id = published(max, "Warm-up", warm_up)
    watching = Server.replay.one(id, ann_id)
    expect max.send(watching) fails e and e.message == "That student hasn't started this problem."
    _ = Solver(ann, id)
    expect max.send(watching).frames.size == 1

    admin.send(Server.people.set_role(max_id, :student))
    expect signed_in("max").send(watching) fails e and e.kind is :forbidden
    tab = joined("bo").open_tab("/problems/{id}/attempts/{ann_id}")
    expect tab.is_visible("Go to the problems") and not tab.screen().contains("ann")
  })
}

// ## Its size

type Length = Int where 1 <= it <= 2_000
data AnyAction { kind: u8, move: AnyMove, factor_digits: Length, typed_digits: Length }

fn AnyAction.on(self, start: Matrix, events: [Event], table: Matrix) -> Action? {
  factor = number("7".repeat(@factor_digits))
  move: Move = match try @move.on(table) {
    :swap(row, other) => :swap(row, other)
    :scale(row, _) => :scale(row, factor)
    :add(row, _, source) => :add(row, factor, source)
  }

  wrong = number("-{"8".repeat(@typed_digits)}")
  match @kind % 4 {
    0 => Action.moved(move, move.applied_to(table))
    1 => Action.slipped(move, Matrix { rows: table.rows.map(row => row.map(_ => copy wrong)) })
    2 => Action.hinted(try hints.next_hint(table))
    else => Action.undid(try attempt.table_before_last_step(start, events))
  }
}

// So a full record's replay is well within a request's memory, wherever she put her long numbers.
test "a replay is never much larger than what its record is charged for" (
  table: AnyTable,
  choices: [AnyAction; 5],
) {
  start = table.matrix()
  var current = Attempt(start, Moment.epoch()), events = List<Event>()
  for choice in choices {
    action = choice.on(start, events, current.matrix) else continue
    event = Event { at: Moment.epoch(), action }
    current = current.after(event)
    events.push(event)
  }

  frames = frames_of(start, Moment.epoch(), events)
  expect "{frames}".size <= 4_000 * frames.size + 4 * capacity.bits_to_replay(start, events)
}

// ## Against a plain model

type Press = double | slip | hint | undo | crash
type Presses = List<(Bool, Press)> where it.size <= 14

// A student who doubles the equation 2x = 3, and so never finishes. `tables` has the one that each
// event left her on.
data Model { size: Int = 1, kinds: List<Press> = [], tables: List<Int> = [1] }

fn doubled(size: Int) -> Text { "{2 * size} {3 * size}" }

fn Model.press(edit self, solver: Solver, press: Press) {
  match press {
    :double => solver.submit(scale(1, "2"), doubled(@size * 2))
    :slip => solver.submit(scale(1, "2"), doubled(@size))
    :hint => _ = solver.ask()
    :undo if @size == 1 => {
      expect solver.undo() fails e and e.message == "There's no step to undo."
      return
    }
    :undo => solver.undo()
    :crash => {
      kill()
      start([])
      return
    }
  }

  last_change = @kinds.find_last_where(it => it is :double | :undo)
  if press is :slip | :hint and @kinds[last_change else 0..].has(press) { return }
  if press is :double { @size *= 2 }
  if press is :undo { @size /= 2 }
  @kinds.push(press)
  @tables.push(@size)
}

fn Model.expect_of(self, solver: Solver, student_id: Str) {
  count = (@kinds.count(it => it is :double), @kinds.count(it => it is :slip))
  tally = Tally {
    moves: count.0,
    slips: count.1,
    hints: @kinds.count(it => it is :hint),
    undos: @kinds.count(it => it is :undo),
  }

  progress = solver.progress()
  expect progress.rows == cells(doubled(@size)) and progress.tally == tally
  expect 1 << progress.steps.size == @size

  lee = signed_in("admin")
  replay = lee.send(Server.replay.one(solver.id, student_id))
  expect replay.tally == tally and replay.frames[1..].map(kind_of) == @kinds
  expect replay.frames[1..].map(it => it.before)
    == @tables[..@kinds.size].map(it => cells(doubled(it)))
  line = lee.send(Server.results.report(solver.id)).students.first_where(it => it.id == student_id)
  expect line?.moves == tally.moves and line?.slips == tally.slips and line?.hints == tally.hints
}

fn kind_of(frame: Frame) -> Press {
  match frame.happening {
    :moved(_) => :double
    :slipped(_, _) => :slip
    :hinted(_) => :hint
    :undid(_) => :undo
    :started => panic("only the first frame is the start")
  }
}

test "two students' worksheets, replays and counts agree with a plain model" (presses: Presses)
    with scenarios {
  set_time_limit(3m)
  play(() => {
    id = published(signed_in("admin"), "Warm-up", doubled(1))
    students = [invited("ann"), invited("bo")].map(
      ((client, student_id)) => (Solver(client, id), student_id)
    )
    var models = [Model {}, Model {}]
    for (is_bo, press) in presses {
      who = if is_bo { 1 } else { 0 }
      models[who].press(students[who].0, press)
    }

    for who, (solver, student_id) in students { models[who].expect_of(solver, student_id) }
  })
}

test "students who work at the same time each get their own record" with scenarios {
  play(() => {
    id = published(signed_in("admin"), "Warm-up", doubled(1))
    students = [invited("ann"), invited("bo"), invited("cy")].map(
      ((client, student_id)) => (Solver(client, id), student_id)
    )
    scripts: List<List<Press>> = [[:double, :undo], [:slip, :double], [:hint, :slip]]
    models = simulate(only: [], () => tasks.map_index(3, who => {
      var model = Model {}
      for press in scripts[who] { model.press(students[who].0, press) }
      model
    }))

    for who, (solver, student_id) in students { models[who].expect_of(solver, student_id) }
  })
}
