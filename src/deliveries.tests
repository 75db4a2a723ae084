// What a set's mark book says of the reminders that haven't gone.
import test_tabs { BrowserTab, css }
import server/scenarios {
  Behavior, TestClient, becomes_true, checkpoint, kill, set_peer, set_peer_behavior, start, wait,
}
import ./account { joined, signed_in }
import ./main { play }
import ./people { invited }
import ./reminders { mails, remind }
import ./sets { hidden, plan }
import ./state

fn open_set(lecturer: TestClient, title: state.Title) -> Text {
  lecturer.send(Server.sets.add(plan(title, "01 09:00", "08 17:00", [hidden(lecturer, "A")])))
}

// The names in the mark book's list of those that are "waiting", or of those that were "given up".
fn named(tab: BrowserTab, fate: Str) -> List<Text> {
  tab.texts(css(`ul[aria-label="Reminders ` + fate + `"] li`)).map(it => Text(it.cut(' ').0))
}

fn names_nobody(tab: BrowserTab) -> Bool { tab.count(css(".unsent")) == 0 }

test "the mark book names those whose reminders the relay refused, until they're sent again"
    with scenarios, test_tabs {
  set_time_limit(2m)
  play(() => {
    lee = signed_in("admin")
    names = List.filled_by(40, number => Text("s{number.zero_pad(2)}"))
    for name in names {
      lee.send(Server.people.invite(state.UserName(name), "{name}@example.com", :student))
    }

    (id, other_id) = (open_set(lee, "Week"), open_set(lee, "Other"))
    wait(1m)  // for the invitations to go
    for name in names[11..] {
      set_peer_behavior("smtp", Behavior { response: :status(550), path: "{name}@example.com" })
    }

    tab = lee.open_tab("/sets/{id}")
    tab.click("Send reminders")
    tab.click("Send")
    expect tab.is_visible("Reminded 40 students.")
    expect becomes_true(1m, () => named(tab, "given up") == names[11..])
    expect named(tab, "waiting").is_empty()
    tab.close()

    kill()
    start([])
    for later in [1m, 144h, 48h] {
      wait(later)
      book = lee.open_tab("/sets/{id}")
      expect named(book, "given up") == names[11..] and named(book, "waiting").is_empty()
      book.visit("/sets/{other_id}")
      expect names_nobody(book)
      book.close()
    }

    for name in names[11..] {
      set_peer_behavior("smtp", Behavior { path: "{name}@example.com" })
    }

    (last, since) = (lee.open_tab("/sets/{id}"), checkpoint())
    expect remind(lee, id) == 40 and mails(since).size == 40 and names_nobody(last)
  })
}

test "in an outage they're named as waiting, until each has gone, been dropped or been given up"
    with scenarios, test_tabs {
  play(() => {
    (lee, _, (_, bo_id)) = (signed_in("admin"), joined("ann"), invited("bo"))
    id = open_set(lee, "Week")
    set_peer("smtp", :down)
    expect remind(lee, id) == 2
    (tab, since) = (lee.open_tab("/sets/{id}"), checkpoint())
    expect named(tab, "waiting") == ["ann", "bo"] and named(tab, "given up").is_empty()
    lee.send(Server.people.set_disabled(bo_id, true))
    if each(true, false) {
      set_peer("smtp", :ok)
      expect becomes_true(1m, () => names_nobody(tab))
      expect mails(since) == ["ann; Reminder: Week; 2027-03-08 17:00 UTC; A"]
    } else {
      tab.close()
      wait(96h)
      later = lee.open_tab("/sets/{id}")
      expect named(later, "given up") == ["ann"] and named(later, "waiting").is_empty()
    }
  })
}
