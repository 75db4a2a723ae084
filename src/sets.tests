import tasks
import test_tabs { BrowserTab, css, role }
import time
import server/scenarios { TestClient, stored_rows, wait }
import ./authoring
import ./helpers/accounts { invited, joined, signed_in, tab_in }
import ./helpers/clock { march, set_clock }
import ./helpers/lecturer {
  add_set, as_seen, change_set, delete_set, hidden, plan, plan_of, published, set_published, week,
}
import ./helpers/refusals { refusal, saved_rows }
import ./helpers/student { answers_about, Solver, starting, warm_up }
import ./homework
import ./main { play }
import ./mark_book
import ./problems
import ./working

fn can_open(student: TestClient, id: Str) -> Bool {
  student.post_call(Server.working.sheet(id)).status() == 200
}

test "a set publishes its problems, which don't exist for a student until it opens" with scenarios {
  play(() => {
    (lee, ann) = (signed_in("admin"), joined("ann"))
    (a, b) = (hidden(lee, "A", warm_up), published(lee, "B", "2 4"))
    _ = add_set(lee, week([a, b], opens: "02 09:00"))
    expect as_seen(lee, a).value.is_published
    set_clock(march("02 08:59:59"))
    expect ann.send(Server.problems.list()).is_empty()
    for id in [a, b] {
      expect answers_about(ann, id) == answers_about(ann, "missing")
    }

    set_clock(march("02 09:00"))
    expect can_open(ann, b) and Solver(ann, a).progress().turn == 0
  })
}

test "a new set is refused, with the reason" with scenarios {
  play(() => {
    (lee, ann) = (signed_in("admin"), joined("ann"))
    (taken, started) = (hidden(lee, "Taken"), Solver(ann, published(lee, "Started", "2 4")).id)
    _ = add_set(lee, week([taken], title: "Other", opens: "02 09:00"))
    many = List.filled_by(21, number => hidden(lee, "Number {number}"))
    free = many[0]
    cases: List<(Str, Str, List<Text>, Str)> = [
      ("02 09:00", "02 09:00", [], "The due time has to be after the opening time."),
      ("02 09:00", "02 08:59", [], "The due time has to be after the opening time."),
      ("01 08:00", "01 09:00", [], "A new set can't be due in the past."),
      ("01 08:00", "08 17:00", many, "A set can have up to 20 problems."),
      ("01 08:00", "08 17:00", [free, free], "A problem can be in a set only once."),
      ("01 08:00", "08 17:00", [free, "missing"], "That problem has been deleted."),
      ("01 08:00", "08 17:00", [free, taken], "“Taken” is already in another set."),
      (
        "01 08:00",
        "08 17:00",
        [free, started],
        "Someone has started “Started”, so it can't be put in a set.",
      ),
    ]

    for (opens, due, ids, reason) in cases {
      expect refusal(() => _ = add_set(lee, plan("Bad", opens, due, ids))) == reason
    }

    to_the_second = `{"plan": {"title": "Bad", "problem_ids": [],`
      + `"opens": "2027-03-02T09:00:00Z", "due": "2027-03-02T09:00:30Z"}}`
    reply = lee.with_header("idempotency-key", "seconds").post("/_calls/sets/add", to_the_second)
    expect reply.contains("Enter a time to the minute.")

    full = plan("Full", "01 08:00", "08 17:00", many[1..].reversed())
    expect plan_of(lee, add_set(lee, full)) == full
  })
}

test "a problem that leaves a set is hidden, and a copy is in no set" with scenarios {
  play(() => {
    (lee, ann) = (signed_in("admin"), joined("ann"))
    (a, b, c, d) = (hidden(lee, "A"), hidden(lee, "B"), hidden(lee, "C"), hidden(lee, "D"))
    id = add_set(lee, week([a, b, c]))
    change_set(lee, id, it => it.problem_ids = [d, c, a])
    expect plan_of(lee, id).problem_ids == [d, c, a]
    expect can_open(ann, d) and not can_open(ann, b)

    copy_id = lee.send(Server.authoring.duplicate(c))
    lee.send(Server.authoring.delete(as_seen(lee, c)))
    expect plan_of(lee, id).problem_ids == [d, a] and not can_open(ann, copy_id)

    change_set(lee, id, it => it.opens = march("02 09:00"))
    expect not can_open(ann, a)
    delete_set(lee, id)
    set_clock(march("03 09:00"))
    expect not can_open(ann, a) and not as_seen(lee, d).value.is_published
    expect lee.send(Server.sets.one(id)) fails e and e.message == "That set has been deleted."
  })
}

test "a started set can be renamed, reordered and added to, within its limits" with scenarios {
  play(() => {
    (lee, ann) = (signed_in("admin"), joined("ann"))
    (a, b, c) = (hidden(lee, "A"), hidden(lee, "B"), hidden(lee, "C"))
    id = add_set(lee, week([a, b]))
    _ = Solver(ann, a)
    set_published(lee, a, false)
    expect refusal(() => change_set(lee, id, it => it.opens = march("01 08:00")))
      == "Someone has started a problem in this set, so its opening time is fixed."
    expect refusal(() => change_set(lee, id, it => it.problem_ids = [c]))
      == "Someone has started “A”, so it can't be taken out. You can withdraw it."
    expect refusal(() => delete_set(lee, id))
      == "Someone has started a problem in this set, so it can't be deleted."

    set_clock(march("05 12:00:30"))
    expect refusal(() => change_set(lee, id, it => it.due = march("05 12:00")))
      == "The due time can't be moved earlier to a time that has passed."
    change_set(lee, id, it => it.due = march("05 12:01"))
    set_clock(march("09 10:00"))
    change_set(lee, id, it => (it.title, it.problem_ids) = ("Week 1", [c, a]))
    change_set(lee, id, it => it.due = march("06 12:00"))
    expect plan_of(lee, id) == plan("Week 1", "01 09:00", "06 12:00", [c, a])
    expect not as_seen(lee, a).value.is_published and can_open(ann, a) and can_open(ann, c)
  })
}

test "a lecturer whose screen is behind can't undo or delete another's edit" with scenarios {
  play(() => {
    (lee, (max, _)) = (signed_in("admin"), invited("max", :lecturer))
    id = add_set(lee, week([], opens: "02 09:00"))
    stale = lee.send(Server.sets.one(id))
    change_set(max, id, it => it.problem_ids = [hidden(max, "A")])
    late_edit = Edit.of(stale.plan, Plan { ..stale.plan, title: "Lee's" })
    expect lee.send(Server.sets.update(id, late_edit)) fails e and e.code == "changed_elsewhere"
    expect lee.send(Server.sets.delete(Seen.of(stale))) fails e and e.code == "changed_elsewhere"
  })
}

test "when a start races with deleting its set, just one of them happens" with scenarios {
  play(() => {
    (lee, ann) = (signed_in("admin"), joined("ann"))
    a = hidden(lee, "A")
    id = add_set(lee, week([a]))
    calls = [starting(ann, a), Server.sets.delete(Seen.of(lee.send(Server.sets.one(id))))]
    replies = simulate(only: [], () => tasks.map_index(2, i => [ann, lee][i].post_call(calls[i])))
    expect replies.count(reply => reply.status() == 200) == 1
    expect as_seen(lee, a).value.is_started == (stored_rows("sets").size == 1)
  })
}

test "of two sets that take a problem at once, just one is made" with scenarios {
  play(() => {
    lecturers = [signed_in("admin"), invited("max", :lecturer).0]
    adding = Server.sets.add(week([hidden(lecturers[0], "A")]))
    replies = simulate(only: [], () => tasks.map_index(2, i => lecturers[i].post_call(adding)))
    expect replies.count(reply => reply.contains("is already in another set")) == 1
    expect stored_rows("sets").size == 1
  })
}

// ## Through the page

fn pick(tab: BrowserTab, title: Str) {
  tab.type("Add a problem", title)
  tab.click(role(:option, title))
}

test "a lecturer in New York makes a set, reorders it and deletes it" with scenarios, test_tabs {
  play(() => {
    lee = signed_in("admin")
    (a, b, c) = (hidden(lee, "Apples"), hidden(lee, "Beans"), hidden(lee, "Corn"))
    _ = Solver(joined("ann"), published(lee, "Started", "2 4"))
    _ = add_set(lee, plan("Other", "01 09:00", "02 17:00", [hidden(lee, "Taken")]))
    tab = tab_in("America/New_York", "admin")
    tab.click("Sets")
    tab.click("New set")
    tab.type("Title", "Week")
    tab.type("Opens", "2027-03-08T04:00")
    tab.type("Due", "2027-03-08T04:00")
    pick(tab, "Corn")
    tab.press_in("Add a problem", "down")
    expect tab.texts(role(:option)) == ["Apples", "Beans"]
    pick(tab, "Apples")
    pick(tab, "Beans")
    tab.click("Save")
    expect tab.is_visible("The due time has to be after the opening time.")

    // New York's clocks go forward on 14 March.
    tab.type("Due", "2027-03-15T12:00")
    tab.click("Save")
    id = Text(tab.address().cut_last('/').1 else "")
    expect plan_of(lee, id) == plan("Week", "08 09:00", "15 16:00", [c, a, b])
    expect tab.is_visible("Opens Mar 8, 2027, 4:00 AM · Due Mar 15, 2027, 12:00 PM")

    tab.click("Edit")
    expect tab.value("Due") == "2027-03-15T12:00"
    tab.click("Take out Apples")
    for key in ["space", "up", "space"] { tab.press_in("Move Beans", key) }
    tab.click("Save")
    expect plan_of(lee, id).problem_ids == [b, c]

    set_published(lee, b, false)
    tab.visit("/sets")
    expect tab.texts(css("tbody td")) == [
      "Week", "Mar 8, 2027, 4:00 AM", "Mar 15, 2027, 12:00 PM", "1",
      "Other", "Mar 1, 2027, 4:00 AM", "Mar 2, 2027, 12:00 PM", "1",
    ]
    tab.click("Week")
    tab.click("Delete")
    tab.click("Delete it")
    expect tab.address() == "/sets" and tab.count(css("tbody tr")) == 1
  })
}

test "renaming a set keeps a time in the hour that the browser's clock repeats"
    with scenarios, test_tabs {
  play(() => {
    lee = signed_in("admin")
    due = time.parse(each("2027-11-07T05:30:00Z", "2027-11-07T06:30:00Z")) else panic("a time")
    saved = Plan { ..week([]), due }
    id = add_set(lee, saved)
    tab = tab_in("America/New_York", "admin")
    tab.visit("/sets/{id}/edit")
    tab.type("Title", "Autumn")
    tab.click("Save")
    expect plan_of(lee, id) == Plan { ..saved, title: "Autumn" }
  })
}

test "an editor that was open when someone started a problem says why it can't save"
    with scenarios, test_tabs {
  play(() => {
    (lee, ann) = (signed_in("admin"), joined("ann"))
    (a, b) = (hidden(lee, "Apples"), published(lee, "Beans", "2 4"))
    id = add_set(lee, week([a]))
    tab = lee.open_tab("/sets/{id}/edit")
    pick(tab, "Beans")
    _ = (Solver(ann, a), Solver(ann, b))
    wait(5s)
    expect tab.is_visible("Started") and not tab.is_visible("Take out Apples")
    tab.click("Save")
    expect tab.is_visible("Someone has started “Beans”, so it can't be put in a set.")
    tab.click("Take out A problem that's no longer free")
    tab.click("Save")
    expect tab.address() == "/sets/{id}" and not tab.is_visible("Delete")
  })
}

test "hiding a problem in a set labels it Withdrawn for a lecturer too" with scenarios, test_tabs {
  play(() => {
    lee = signed_in("admin")
    (a, _) = (hidden(lee, "Apples"), hidden(lee, "Beans"))
    id = add_set(lee, week([a], opens: "02 09:00"))
    tab = lee.open_tab("/problems/{a}")
    expect tab.is_visible("It's in Week, whose opening time is Mar 2, 2027, 9:00 AM.")
    tab.click("Hide")
    expect tab.is_visible("Withdrawn. It isn't shown or counted until you publish it.")
    tab.visit("/")
    expect tab.texts(css("tbody td:first-child")) == ["Apples in Week", "Beans"]
    expect tab.texts(css("tbody .badge")) == ["Withdrawn", "Hidden"]

    // Publishing it now would show it at once, and not when the set opens.
    stale = as_seen(lee, a)
    delete_set(lee, id)
    expect lee.send(Server.authoring.set_published(stale, true)) fails e
      and e.code == "changed_elsewhere"
  })
}

test "a withdrawn problem isn't counted, but it uses up one of the 20 places"
    with scenarios, test_tabs {
  play(() => {
    (lee, ann) = (signed_in("admin"), joined("ann"))
    ids = List.filled_by(20, number => hidden(lee, "Number {number}"))
    id = add_set(lee, week(ids))
    _ = Solver(ann, ids[0])
    set_published(lee, ids[0], false)
    copy_id = lee.send(Server.authoring.duplicate(ids[0]))
    expect lee.send(Server.sets.list()).map(it => it.problems) == [19]
    expect ann.send(Server.homework.list()).map(it => it.out_of) == [19]
    expect lee.send(Server.mark_book.one(id)).rows.map(it => it.totals.out_of) == [19]

    tab = lee.open_tab("/sets/{id}/edit")
    expect chosen_titles(tab).size == 20 and not tab.is_visible("Add a problem")
    expect refusal(() => change_set(lee, id, it => it.problem_ids.push(copy_id)))
      == "A set can have up to 20 problems."
  })
}

test "Enter on a mistyped title, or after adding a problem, doesn't save the set"
    with scenarios, test_tabs {
  play(() => {
    lee = signed_in("admin")
    (apples, beans) = (hidden(lee, "Apples"), hidden(lee, "Beans"))
    tab = half_made_set(lee, "/new-set")
    tab.type("Add a problem", "Apples")
    for _ in 0..2 { tab.press("enter") }
    expect lee.send(Server.sets.list()).is_empty()
    tab.type("Add a problem", "Baens")
    tab.press("enter")
    expect lee.send(Server.sets.list()).is_empty()
    expect chosen_titles(tab) == ["Apples"] and tab.value("Add a problem") == "Baens"

    tab.type("Add a problem", "Beans")
    tab.press("enter")
    tab.click("Save")
    [saved] = lee.send(Server.sets.list()) else panic("there's one")
    expect plan_of(lee, saved.id) == week([apples, beans], opens: "01 08:00")

    tab.click("Edit")
    tab.type("Title", "Renamed")
    tab.type("Add a problem", "Baens")
    tab.press("enter")
    expect plan_of(lee, saved.id).title == "Week" and tab.value("Title") == "Renamed"
  })
}

// A form that could be saved as it stands, and whose set would be open at once.
fn half_made_set(lecturer: TestClient, address: Str) -> BrowserTab {
  tab = lecturer.open_tab(address)
  tab.type("Title", "Week")
  tab.type("Opens", "2027-03-01T08:00")
  tab.type("Due", "2027-03-08T17:00")
  tab
}

fn chosen_titles(tab: BrowserTab) -> List<Text> { tab.texts(css(".chosen-problem .name")) }

// Whatever she has typed and whether or not the list is open, each kind of Enter either adds the
// highlighted problem or leaves the form alone.
test "no Enter in the box that adds a problem ever saves a set" with scenarios, test_tabs {
  set_time_limit(2m)
  play(() => {
    lee = signed_in("admin")
    _ = (hidden(lee, "Apples"), hidden(lee, "Beans"), hidden(lee, "Corn"))
    id = add_set(lee, week([], title: "Old", opens: "02 09:00"))
    tab = half_made_set(lee, each(Text("/new-set"), "/sets/{id}/edit"))
    (enter, saved) = (each("enter", "shift+enter", "ctrl+enter", "alt+enter"), saved_rows())
    for search in ["", "n", "Apples", "Baens"] {
      for first_key in ["end", "down", "escape", enter] {
        tab.type("Add a problem", search)
        tab.press(first_key)
        (chosen, typed) = (chosen_titles(tab), tab.value("Add a problem"))
        highlighted = tab.texts(css("[role=option][aria-selected=true]"))
        tab.press(enter)
        expect saved_rows() == saved and tab.value("Title") == "Week"
        if enter == "enter" or chosen_titles(tab) != chosen {
          expect chosen_titles(tab) == chosen + highlighted
        }

        if highlighted.is_empty() { expect tab.value("Add a problem") == typed }
        for title in chosen_titles(tab) { tab.click("Take out {title}") }
      }
    }
  })
}

test "nor does a second Enter once the set is full, and the box has gone"
    with scenarios, test_tabs {
  play(() => {
    lee = signed_in("admin")
    (ids, _) = (List.filled_by(19, number => hidden(lee, "Number {number}")), hidden(lee, "Last"))
    id = add_set(lee, week(ids, title: "Old", opens: "02 09:00"))
    (tab, saved) = (half_made_set(lee, "/sets/{id}/edit"), saved_rows())
    tab.type("Add a problem", "Last")
    for _ in 0..2 { tab.press("enter") }
    expect chosen_titles(tab).size == 20 and saved_rows() == saved
  })
}
