// What a set's mark book says of the reminders that haven't gone.
import test_tabs { BrowserTab, css }
import server/scenarios {
  Behavior, Checkpoint, TestClient, becomes_true, checkpoint, kill, listen_at, set_peer,
  set_peer_behavior, start, stored_rows, wait,
}
import ./helpers/accounts { invited, joined, signed_in }
import ./helpers/lecturer { add_set, change_set, delete_set, hidden, plan_of, row_of, week }
import ./helpers/mailbox { mails, remind }
import ./helpers/student { Solver }
import ./main { play }
import ./people
import ./reminders
import ./state

// Returns their names, once their invitations have gone.
fn invite_forty(lecturer: TestClient) -> List<Text> {
  names = List.filled_by(40, number => Text("s{number.zero_pad(2)}"))
  for name in names {
    lecturer.send(Server.people.invite(state.UserName(name), "{name}@example.com", :student))
  }

  wait(1m)
  names
}

// The names in the mark book's list of those that are "waiting", or of those that were "given up".
fn named(tab: BrowserTab, fate: Str) -> List<Text> {
  tab.texts(css(`ul[aria-label="Reminders ` + fate + `"] li`)).map(it => Text(it.cut(' ').0))
}

fn names_nobody(tab: BrowserTab) -> Bool { tab.count(css(".unsent")) == 0 }

test "the mark book names those whose reminders the relay refused, until they're sent again"
    with scenarios, test_tabs {
  set_time_limit(2m)
  play(() => {
    lee = signed_in("admin")
    names = invite_forty(lee)
    id = add_set(lee, week([hidden(lee, "A")]))
    other_id = add_set(lee, week([hidden(lee, "A")], title: "Other"))
    for name in names[11..] {
      set_peer_behavior("smtp", Behavior { response: :status(550), path: "{name}@example.com" })
    }

    tab = lee.open_tab("/sets/{id}")
    tab.click("Send reminders")
    tab.click("Send")
    expect tab.is_visible("Reminded 40 students.")
    expect becomes_true(1m, () => named(tab, "given up") == names[11..])
    expect named(tab, "waiting").is_empty()
    tab.close()

    kill()
    start([])
    for later in [1m, 144h, 48h] {
      wait(later)
      book = lee.open_tab("/sets/{id}")
      expect named(book, "given up") == names[11..] and named(book, "waiting").is_empty()
      book.visit("/sets/{other_id}")
      expect names_nobody(book)
      book.close()
    }

    for name in names[11..] {
      set_peer_behavior("smtp", Behavior { path: "{name}@example.com" })
    }

    (last, since) = (lee.open_tab("/sets/{id}"), checkpoint())
    expect remind(lee, id) == 40 and mails(since).size == 40 and names_nobody(last)
  })
}

test "in an outage they're named as waiting, until each has gone, been dropped or been given up"
    with scenarios, test_tabs {
  play(() => {
    (lee, ann, (_, bo_id)) = (signed_in("admin"), joined("ann"), invited("bo"))
    id = add_set(lee, week([hidden(lee, "A")]))
    set_peer("smtp", :down)
    expect remind(lee, id) == 2
    (tab, since) = (lee.open_tab("/sets/{id}"), checkpoint())
    expect named(tab, "waiting") == ["ann", "bo"] and named(tab, "given up").is_empty()
    expect ann.send(Server.reminders.unsent(id)) fails e and e.kind is :forbidden
    lee.send(Server.people.set_disabled(bo_id, true))
    if each(true, false) {
      set_peer("smtp", :ok)
      expect becomes_true(1m, () => names_nobody(tab))
      expect mails(since) == ["ann; Reminder: Week; 2027-03-08 17:00 UTC; A"]
    } else {
      tab.close()
      wait(96h)
      later = lee.open_tab("/sets/{id}")
      expect named(later, "given up") == ["ann"] and named(later, "waiting").is_empty()
    }
  })
}

test "one that was given up is named even if she's disabled, but not if her invitation is deleted"
    with scenarios, test_tabs {
  play(() => {
    (lee, _, (_, bo_id)) = (signed_in("admin"), joined("ann"), invited("bo"))
    lee.send(Server.people.invite("di", "di@example.com", :student))
    id = add_set(lee, week([hidden(lee, "A")]))
    wait(20s)  // for Di's invitation to go
    set_peer("smtp", :status(550))
    expect remind(lee, id) == 3
    tab = lee.open_tab("/sets/{id}")
    expect becomes_true(1m, () => tab.is_visible("3 reminders were given up"))

    lee.send(Server.people.set_disabled(bo_id, true))
    lee.send(Server.people.withdraw(row_of(lee, id, "di").id))
    expect becomes_true(15s, () => tab.is_visible("2 reminders were given up"))
    expect named(tab, "given up") == ["ann", "bo"]
    expect tab.texts(css(".mark-book .student span")) == ["ann"]
  })
}

type Failure = down | busy | drops | never_confirms | never_greets

test "a whole class is given up after three days, however the relay fails"
    with scenarios, test_tabs {
  set_time_limit(2m)
  play(() => {
    lee = signed_in("admin")
    (names, id) = (invite_forty(lee), add_set(lee, week([hidden(lee, "A")])))
    match each(Failure.down, :busy, :drops, :never_confirms, :never_greets) {
      :down => set_peer("smtp", :down)
      :busy => set_peer("smtp", :status(421))
      :drops => set_peer("smtp", :drop)
      :never_confirms => set_peer("smtp", :stall)
      :never_greets => {
        listen_at("relay", 2525)
        start(["SMTP=127.0.0.1:2525"])
      }
    }

    expect remind(lee, id) == 40
    wait(71h)
    expect lee.send(Server.reminders.unsent(id)).count(it => not it.is_given_up) == 40
    wait(25h)
    expect named(lee.open_tab("/sets/{id}"), "given up") == names
  })
}

test "a new sending forgets whoever has finished since, and deleting a set forgets everyone"
    with scenarios {
  play(() => {
    (lee, ann, _) = (signed_in("admin"), joined("ann"), joined("bo"))
    id = add_set(lee, week([hidden(lee, "A")]))
    other_id = add_set(lee, week([hidden(lee, "A")], title: "Other"))
    set_peer("smtp", :down)
    expect remind(lee, id) == 2 and remind(lee, other_id) == 2
    Solver(ann, plan_of(lee, id).problem_ids[0]).finish()
    expect remind(lee, id) == 1 and lee.send(Server.reminders.unsent(other_id)).size == 2
    delete_set(lee, other_id)
    wait(96h)
    [left] = lee.send(Server.reminders.unsent(id)) else panic("there's one")
    expect (left.name, left.email, left.is_given_up) == ("bo", "bo@example.com", true)
    expect stored_rows("deliveries").size == 1
  })
}

test "a crash or a failing disk never leaves a reminder neither sent nor named" with scenarios {
  play(() => {
    (lee, _) = (signed_in("admin"), joined("ann"))
    (id, since) = (add_set(lee, week([hidden(lee, "A")])), checkpoint())
    same_call = lee.with_header("idempotency-key", "one-press")
    simulate(() => {
      _ = same_call.post_call(Server.reminders.send(id))
      wait(2s)
    })

    expect same_call.send(Server.reminders.send(id)) == 1
    expect lee.send(Server.reminders.unsent(id)).size == 1 or not mails(since).is_empty()
    wait(30m)
    expect lee.send(Server.reminders.unsent(id)).is_empty() and not mails(since).is_empty()
  })
}

type Relay = working | down | refusing
type Step = send | set_relay(Relay) | disable_or_enable_bo | restart | wait_minutes | wait_days

// Each sending has a title of its own, so the relay's mails show which of the latest have gone.
// `may_drop_bos` is whether Bo has been disabled at any time since then.
data Latest { title: state.Title, since: Checkpoint, may_drop_bos: Bool, may_give_up: Bool }

test "whatever happens, each of the latest reminders has gone, has been dropped or is named" (
  first_relay: Relay,
  steps: [Step; 6],
) with scenarios, test_tabs {
  set_time_limit(2m)
  play(() => {
    (lee, _, (_, bo_id)) = (signed_in("admin"), joined("ann"), invited("bo"))
    id = add_set(lee, week([hidden(lee, "A")]))
    var relay = Relay.working, is_bo_disabled = false, latest: Latest? = none
    var story: List<Step> = [:set_relay(first_relay), :send]
    story.extend(steps)
    story.extend([:set_relay(:working), :wait_minutes])
    for at, step in story {
      match step {
        :send => {
          title = state.Title("Week {at}")
          change_set(lee, id, it => it.title = title)
          latest = Latest { title, since: checkpoint(), may_drop_bos: false, may_give_up: false }
          _ = remind(lee, id)
        }
        :set_relay(to) => {
          relay = to
          set_peer(
            "smtp",
            match to {
              :working => :ok
              :down => :down
              :refusing => :status(550)
            },
            optional: true,
          )
        }
        :disable_or_enable_bo => {
          is_bo_disabled = not is_bo_disabled
          lee.send(Server.people.set_disabled(bo_id, is_bo_disabled))
        }
        :restart => {
          kill()
          start([])
        }
        :wait_minutes => wait(30m)
        :wait_days => wait(96h)
      }

      wait(5s)
      edit sending = latest else continue
      sending.may_drop_bos = sending.may_drop_bos or is_bo_disabled
      sending.may_give_up = sending.may_give_up or relay is :refusing or step is :wait_days
      must_be_over = step is :wait_days or (step is :wait_minutes and relay is not :down)
      expect_accounted_for(lee.open_tab("/sets/{id}"), sending, must_be_over)
    }
  })
}

fn expect_accounted_for(tab: BrowserTab, sending: Latest, must_be_over: Bool) {
  (waiting, given_up) = (named(tab, "waiting"), named(tab, "given up"))
  tab.close()
  for name in ["ann", "bo"] {
    has_gone = sending.since.outgoing_calls("MAIL {name}@example.com")
      .any(mail => mail.header("subject") == "Reminder: {sending.title}")
    accounts = [has_gone, waiting.has(name), given_up.has(name)].count(it => it)
    expect accounts == 1 or (accounts == 0 and name == "bo" and sending.may_drop_bos)
  }

  expect (given_up.is_empty() or sending.may_give_up) and (waiting.is_empty() or not must_be_over)
}
