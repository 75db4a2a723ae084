import calls { Edit, Seen }
import server/access_test { Customer }
import server/scenarios { TestClient, anonymous, checkpoint }
import server/two_worlds
import ./authoring
import ./extensions
import ./helpers/accounts { invited, joined, mailed_code, signed_in }
import ./helpers/clock { march }
import ./helpers/lecturer { add_set, as_seen, extend, hidden, plan, published, week, wording }
import ./helpers/student { add, answers_about, scale, Solver, starting, swap, warm_up }
import ./main { play }
import ./people
import ./reset
import ./sets { ManagedSet }

// This fails if a user can see or change what's another's, or use what's only for lecturers. It
// finds each export by itself. The list has what's meant to be shared.
test "each route keeps users apart" with scenarios {
  set_time_limit(5m)
  access_test.run(play, set_up_users, [
    :shared("/_calls/account/join"),
    :shared("/_calls/reset/*"),

    // The whole class is set the same problems. The test below checks that attempts stay apart.
    :shared_reply("/_calls/problems/list"),
    :shared_reply("/_calls/homework/list"),
    :shared_input("/_calls/problems/start", "id"),
    :shared_input("/_calls/working/*", "id"),
  ])
}

// These play a scene twice, changing only a secret, and fail if any route then sends an outsider
// something different.
test "no student can tell whether another has started, or what she has done" with scenarios {
  set_time_limit(5m)
  two_worlds.run(play, worlds => {
    (lee, ann, bo, cy) = (signed_in("admin"), joined("ann"), joined("bo"), joined("cy"))
    (shared_id, other_id) = (published(lee, "Warm-up", warm_up), published(lee, "Other", "2 4"))
    classmate = Solver(bo, shared_id)
    _ = worlds.secretly(owner: ann, outsiders: [bo, cy, anonymous()], () => {
      try_everything(Solver(ann, shared_id))
      Solver(ann, shared_id).finish()
      ann.post_call(starting(ann, other_id))
    })

    try_everything(classmate)
    Solver(bo, other_id).finish()
    for i, outsider in [bo, cy, anonymous()] {
      try_authoring(outsider)
      accept_invitation(outsider, lee, "guest{i}")
    }
  })
}

test "no student can tell of a set that hasn't opened, or of another's extension or marks"
    with scenarios {
  set_time_limit(5m)
  two_worlds.run(play, worlds => {
    (lee, ann, bo) = (signed_in("admin"), joined("ann"), joined("bo"))
    (open_id, coming_id) = (hidden(lee, "Open"), hidden(lee, "Coming", warm_up))
    set_id = add_set(lee, week([open_id]))
    _ = worlds.secretly(owner: lee, outsiders: [bo, anonymous()], () => {
      Solver(ann, open_id).finish()
      extend(lee, set_id, "ann", march("09 17:00"))
      next = lee.post_call(Server.sets.add(plan("Next", "08 09:00", "15 17:00", [coming_id])))
      extend(lee, next.text_at(""), "bo", march("16 17:00"))
      next
    })

    _ = answers_about(bo, coming_id)
    try_everything(Solver(bo, published(lee, "Warm-up", warm_up)))
    for i, outsider in [bo, anonymous()] {
      try_authoring(outsider)
      accept_invitation(outsider, lee, "guest{i}")
    }
  })
}

test "only a lecturer can tell what a member's email address is" with scenarios {
  set_time_limit(5m)
  two_worlds.run(play, worlds => {
    (admin, (bo, _)) = (signed_in("admin"), invited("bo"))
    _ = worlds.secretly_either(
      owner: admin,
      outsiders: [bo, anonymous()],
      () => admin.post_call(Server.people.invite("Ann", "ann@example.com", :student)),
      () => admin.post_call(Server.people.invite("Ann", "amy@example.com", :student)),
    )
    for outsider in [bo, anonymous()] { try_authoring(outsider) }
  })
}

fn try_everything(solver: Solver) {
  _ = solver.ask()
  solver.submit(swap(1, 2), warm_up)
  solver.submit(swap(1, 2), "3 5 13; 2 4 10")
  solver.undo()
  solver.submit(scale(1, "1/2"), "1 2 5; 3 5 13")
  solver.submit(add("-3", 1, to: 2), "1 2 5; 0 -1 -2")
}

// The tests can't make up a table or a set by themselves.
fn try_authoring(outsider: TestClient) {
  expect outsider.send(Server.authoring.add(wording("Mine", warm_up))) fails _
  mine = ManagedSet { id: "mine", plan: week([], title: "Mine"), is_started: false }

  expect outsider.send(Server.sets.add(mine.plan)) fails _
  expect outsider.send(Server.sets.update(mine.id, Edit.of(mine.plan, mine.plan))) fails _
  expect outsider.send(Server.sets.delete(Seen.of(mine))) fails _
  more_time = Edit.of(none, some(mine.plan.due))
  expect outsider.send(Server.extensions.give(mine.id, "me", more_time)) fails _
  expect outsider.send(Server.extensions.remove(mine.id, "me", Seen.of(none))) fails _
}

// Nor a code for choosing a password.
fn accept_invitation(outsider: TestClient, lecturer: TestClient, name: Str) {
  since = checkpoint()
  lecturer.send(Server.people.invite(name, "{name}@example.com", :student))
  outsider.send(Server.reset.set_password(mailed_code(name, since), "a-password"))
}

const only_for_lecturers: List<Text> = [
  "/_calls/authoring/*",
  "/_calls/examples/*",
  "/_calls/extensions/*",
  "/_calls/mark_book/*",
  "/_calls/people/*",
  "/_calls/reminders/*",
  "/_calls/replay/*",
  "/_calls/results/*",
  "/_calls/sets/*",
  "/sets/:id/marks.csv",
]

// What a lecturer may use follows `except`, so that a route that's added later is refused too.
const only_for_admins = """
  /_calls/people/* except /_calls/people/list /_calls/people/invite /_calls/people/withdraw
  /_calls/people/set_disabled
  """

// This is called for each of two users, on one server. If the test can't make an export work, it
// prints a line to add here, and a release waits for that.
fn set_up_users(name: Str) -> Customer {
  (user, signed_out, admin) = (joined(name), joined("old-{name}"), signed_in("admin"))
  expect signed_out.post("/_calls/sign_out", "").status() == 204
  ((clerk, _), (leaver, leaver_id)) =
    (invited("clerk-{name}", :lecturer), invited("left-{name}", :lecturer))
  empty = add_set(clerk, week([], title: "Empty"))
  extend(clerk, empty, name, march("09 17:00"))
  try_everything(Solver(user, published(clerk, "Warm-up", warm_up)))
  clerk.send(
    Server.authoring.set_published(as_seen(clerk, published(clerk, "Spare", "2 4")), false)
  )
  _ = add_set(clerk, week([hidden(clerk, "First"), hidden(clerk, "Second")]))
  Customer {
    people: [user],
    staff: [copy admin, copy clerk],  // They may see every user's data.
    staff_only: only_for_lecturers,
    refused: [(signed_out, "/_calls/account/my_name"), (clerk, only_for_admins)],
    leavers: [(leaver, admin.new_call(Server.people.set_disabled(leaver_id, true)))],
  }
}
