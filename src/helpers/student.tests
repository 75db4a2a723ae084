// What a student does, and what she's told.
import calls { ExportCall, Seen }
import server/scenarios { TestClient }
import ../../share/notation { NamedMove }
import ../algebra/matrix { cells }
import ../coaching { ShownHint, ShownSlip }
import ../homework
import ../problems
import ../typed
import ../working { Progress }
import ./accounts { joined, signed_in }
import ./lecturer { published, wording }

pub const warm_up = "2 4 10; 3 5 13"

// These count rows from 1, as a student does.
pub fn swap(row: Int, other: Int) -> NamedMove {
  NamedMove { kind: :swap, row: row - 1, other: other - 1 }
}

pub fn scale(row: Int, factor: Str) -> NamedMove {
  NamedMove { kind: :scale, row: row - 1, factor }
}

pub fn add(factor: Str, other: Int, to: Int) -> NamedMove {
  NamedMove { kind: :add, row: to - 1, other: other - 1, factor }
}

// The call that starts the problem as the student now sees it.
pub fn starting(student: TestClient, id: Str) -> ExportCall<()> {
  Server.problems.start(id, Seen.of(student.send(Server.working.sheet(id)).wording))
}

// A student who has started a problem, and who calls the server as her page would.
pub data Solver { client: TestClient, id: Text }

pub fn Solver.new(client: TestClient, id: Str) -> Solver {
  client.send(starting(client, id))
  Solver { client, id }
}

pub fn Solver.progress(self) -> Progress {
  @client.send(Server.working.sheet(@id)).progress else panic("she has started")
}

pub fn Solver.submitting(self, move: NamedMove, table: Str) -> ExportCall<ShownSlip?> {
  Server.working.submit(@id, Seen.of(@progress().turn), move, cells(table))
}

pub fn Solver.submit(self, move: NamedMove, table: Str) {
  _ = @client.send(@submitting(move, table))
}

pub fn Solver.undo(self) {
  @client.send(Server.working.undo(@id, Seen.of(@progress().turn)))
}

pub fn Solver.ask(self) -> ShownHint {
  @client.send(Server.working.ask_for_hint(@id, Seen.of(@progress().turn)))
  @progress().hint else panic("she has asked")
}

pub fn Solver.follow_hint(self) {
  (move, now) = (@ask().move, @progress())
  rows = typed.move(move).applied_to(typed.table(now.rows)).texts()
  expect @client.send(Server.working.submit(@id, Seen.of(now.turn), move, rows)) is none
}

// Follows the hints to the end.
pub fn Solver.finish(self) {
  while @progress().solution is none { @follow_hint() }
}

pub fn ann_on(table: Str) -> Solver {
  Solver(joined("ann"), published(signed_in("admin"), "Warm-up", table))
}

// Her list, with a line for each set, as in "Week, 1 of 2: A On time, B Not started".
pub fn own_list(student: TestClient) -> List<Text> {
  student.send(Server.homework.list()).map(set => {
    marks = set.problems.map(it => {
      "{it.wording.title} {it.score.mark.label}{if it.score.is_withdrawn { " (Withdrawn)" } else { "" }}"
    })

    "{set.title}, {set.finished} of {set.out_of}: {marks.join(", ")}"
  })
}

// How each of her calls about this problem is answered.
pub fn answers_about(student: TestClient, id: Str) -> List<Text> {
  [
    student.post_call(Server.working.sheet(id)),
    student.post_call(Server.problems.start(id, Seen.of(wording("A", warm_up)))),
    student.post_call(Server.working.submit(id, Seen.of(0), swap(1, 2), [])),
    student.post_call(Server.working.ask_for_hint(id, Seen.of(0))),
    student.post_call(Server.working.undo(id, Seen.of(0))),
  ].map(reply => "{reply.status()} {reply.text_at("message")}")
}
