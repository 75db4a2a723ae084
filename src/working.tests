import calls { ExportCall }
import tasks
import server/scenarios { TestClient, kill, start }
import ./account { joined, signed_in }
import ./algebra/matrix { cells, matrix_of }
import ./authoring { published }
import ./main { play }
import ./problems { starting }

pub const warm_up = "2 4 10; 3 5 13"

// These count rows from 1, as a student does.
pub fn swap(row: Int, other: Int) -> NamedMove {
  NamedMove { kind: :swap, row: row - 1, other: other - 1 }
}

pub fn scale(row: Int, factor: Str) -> NamedMove {
  NamedMove { kind: :scale, row: row - 1, factor }
}

pub fn add(factor: Str, other: Int, to: Int) -> NamedMove {
  NamedMove { kind: :add, row: to - 1, other: other - 1, factor }
}

// A student who has started a problem, and who calls the server as her page would.
pub data Solver { client: TestClient, id: Text }

pub fn Solver.new(client: TestClient, id: Str) -> Solver {
  client.send(starting(client, id))
  Solver { client, id }
}

pub fn Solver.progress(self) -> Progress {
  @client.send(Server.working.sheet(@id)).progress else panic("she has started")
}

pub fn Solver.submitting(self, move: NamedMove, table: Str) -> ExportCall<ShownSlip?> {
  Server.working.submit(@id, Seen.of(@progress().turn), move, cells(table))
}

pub fn Solver.submit(self, move: NamedMove, table: Str) {
  _ = @client.send(@submitting(move, table))
}

pub fn Solver.undo(self) {
  @client.send(Server.working.undo(@id, Seen.of(@progress().turn)))
}

pub fn Solver.ask(self) -> ShownHint {
  @client.send(Server.working.ask_for_hint(@id, Seen.of(@progress().turn)))
  @progress().hint else panic("she has asked")
}

// Follows the hints to the end.
pub fn Solver.finish(self) {
  while @progress().solution is none {
    (move, now) = (@ask().move, @progress())
    rows = typed.move(move).applied_to(typed.table(now.rows)).texts()
    expect @client.send(Server.working.submit(@id, Seen.of(now.turn), move, rows)) is none
  }
}

pub fn ann_on(table: Str) -> Solver {
  Solver(joined("ann"), published(signed_in("admin"), "Warm-up", table))
}

test "hints finish a problem from wherever her own moves, slips and undos have left her"
    with scenarios {
  play(() => {
    ann = ann_on(warm_up)
    ann.submit(scale(2, "-1.5"), "2 4 10; -4.5 -15/2 -39/2")
    ann.submit(add("7", 1, to: 2), "2 4 10; 0 0 0")
    ann.submit(swap(1, 2), "-9/2 -15/2 -39/2; 2 4 10")
    ann.submit(scale(2, "1/2"), "-9/2 -15/2 -39/2; 1 2 5")
    ann.undo()
    expect ann.progress().rows == cells("-9/2 -15/2 -39/2; 2 4 10")
    expect ann.progress().solution is none and ann.progress().hint is none

    ann.finish()
    done = ann.progress()
    expect done.rows == cells("1 0 1; 0 1 2") and done.solution?.lines == ["x = 1", "y = 2"]
    expect done.tally == Tally { moves: 7, slips: 1, hints: 4, undos: 1 } and done.steps.size == 6
    expect ann.undo() fails e and e.message == "You've already finished this problem."
    expect ann.submit(swap(1, 2), "0 1 2; 1 0 1") fails e and e.message.contains("already finished")
  })
}

test "what can't be checked is explained, and isn't counted as a slip" with scenarios {
  play(() => {
    ann = ann_on(warm_up)
    for (move, table, reason) in [
      (scale(1, "0"), "0 0 0; 3 5 13", "Multiplying by 0 would wipe out an equation."),
      (add("-1", 1, to: 1), "0 0 0; 3 5 13", "Choose two different rows."),
      (swap(2, 2), warm_up, "Choose two different rows to swap."),
      (swap(1, 3), warm_up, "The table has no such row."),
      (scale(1, "half"), "1 2 5; 3 5 13", "For the multiplier, enter a number"),
      (scale(1, "1/2"), "1 two 5; 3 5 13", "In row 1, column y, enter a number"),
      (scale(1, "1/2"), "1 2 5", "The new table has to be the same size"),
      (scale(1, "9".repeat(300)), warm_up, "That would leave a number of over 300 digits."),
    ] {
      expect ann.submit(move, table) fails e and e.message.starts_with(reason)
    }

    expect ann.undo() fails e and e.message == "There's no step to undo."
    expect ann.progress().tally == Tally {}
    expect joined("bo").send(ann.submitting(swap(1, 2), "3 5 13; 2 4 10")) fails e
      and e.message == "Start the problem first."
  })
}

test "the same hint or slip counts once at a step, and again at the next" with scenarios {
  play(() => {
    ann = ann_on(warm_up)
    for _ in 0..2 {
      _ = ann.ask()
      ann.submit(swap(1, 2), warm_up)
    }

    expect ann.progress().tally == Tally { slips: 1, hints: 1 }
    ann.submit(scale(1, "1"), warm_up)
    expect ann.progress().hint is none and ann.progress().slip is none
    _ = ann.ask()
    expect ann.progress().tally == Tally { moves: 1, slips: 1, hints: 2 }
  })
}

test "of two moves sent at once, one is taken and the other isn't marked wrong" with scenarios {
  play(() => {
    ann = ann_on(warm_up)
    moves = [
      ann.submitting(swap(1, 2), "3 5 13; 2 4 10"),
      ann.submitting(scale(1, "2"), "4 8 20; 3 5 13"),
    ]
    replies = simulate(only: [], () => tasks.map_index(2, i => ann.client.post_call(moves[i])))
    expect replies.count(reply => reply.contains("has changed in another window")) == 1
    expect ann.progress().tally == Tally { moves: 1 }
  })
}

test "a late undo or hint is refused, even if the table looks the same again" with scenarios {
  play(() => {
    ann = ann_on(warm_up)
    ann.submit(swap(1, 2), "3 5 13; 2 4 10")
    stale = Seen.of(ann.progress().turn)
    ann.undo()
    ann.submit(swap(1, 2), "3 5 13; 2 4 10")
    expect ann.client.send(Server.working.undo(ann.id, stale)) fails e
      and e.code == "changed_elsewhere"
    expect ann.client.send(Server.working.ask_for_hint(ann.id, stale)) fails e
      and e.code == "changed_elsewhere"
  })
}

test "a step is saved once, even if the server crashes or its disk fails" with scenarios {
  play(() => {
    ann = ann_on(warm_up)
    step = ann.submitting(scale(1, "1/3"), "2/3 4/3 10/3; 3 5 13")
    same_call = ann.client.with_header("idempotency-key", "first-step")
    _ = simulate(() => same_call.post_call(step))
    expect same_call.send(step) is none
    kill()
    start([])
    expect ann.progress().tally == Tally { moves: 1 }
    expect ann.progress().rows == cells("2/3 4/3 10/3; 3 5 13")
  })
}
