// What a reminder tells someone who is only invited, and what People tells her lecturer of her.
import test_tabs { css }
import server/scenarios {
  Checkpoint, TestClient, anonymous, checkpoint, move_clock, set_peer, start, wait,
}
import ./account
import ./helpers/accounts { joined, mailed_code, signed_in }
import ./helpers/clock { march, set_clock }
import ./helpers/lecturer { add_set, extend, hidden, plan, row_of, week }
import ./helpers/mailbox { remind }
import ./homework
import ./main { play }
import ./people
import ./reset

const how_to_get_a_password: List<Text> = [
  "You don't have a password yet. Choose one by the link in your invitation.",
  "If that's lost or over a week old, ask your lecturer to invite you again.",
]

// Returns the code in her link.
fn invite_di(lecturer: TestClient) -> Text {
  since = checkpoint()
  lecturer.send(Server.people.invite("di", "di@example.com", :student))
  mailed_code("di", since)
}

// What the People screen says under her name.
fn standing_of_di(lecturer: TestClient) -> Text {
  tab = lecturer.open_tab("/people")
  [line] = tab.texts(css("li div", showing: "di@example.com")) else panic("she's listed once")
  tab.close()
  Text((line.cut(')').1 else panic("it follows her address")).trim())
}

fn reminder_to(name: Str, since: Checkpoint) -> List<Text> {
  wait(5s)
  [mail] = since.outgoing_calls("MAIL {name}@example.com") else panic("she gets one")
  mail.body.lines().map(line => Text(line))
}

test "a student whose invitation has expired is told what to do, and so is her lecturer"
    with scenarios, test_tabs {
  play(() => {
    (lee, _) = (signed_in("admin"), joined("ann"))
    id = add_set(lee, plan("Week", "01 09:00", "12 17:00", [hidden(lee, "A")]))
    _ = invite_di(lee)
    extend(lee, id, "di", march("15 12:00"))
    set_clock(march("08 08:00"))
    expect standing_of_di(lee) == "student, invited"
    set_clock(march("08 10:00"))
    expect standing_of_di(lee) == "student, invitation expired"

    set_clock(march("10 12:00"))
    since = checkpoint()
    expect remind(lee, id) == 2
    rest: List<Text> = [
      "",
      "You have left to finish:",
      "- A",
      "",
      "Open the coach at https://app.example",
    ]
    expect reminder_to("ann", since)
      == [Text("Your deadline for Week: 2027-03-12 17:00 UTC")] + rest
    expect reminder_to("di", since)
      == [Text("Your deadline for Week: 2027-03-15 12:00 UTC")]
        + rest
        + [Text("")]
        + how_to_get_a_password

    code = invite_di(lee)
    expect standing_of_di(lee) == "student, invited"
    anonymous().send(Server.reset.set_password(code, "a-password"))
    expect signed_in("di").send(Server.homework.list())[0].deadline == march("15 12:00")
  })
}

test "a waiting reminder says how to get a password only if she still has none when it goes"
    with scenarios {
  play(() => {
    lee = signed_in("admin")
    id = add_set(lee, week([hidden(lee, "A")]))
    lee.send(Server.people.invite("ed", "ed@example.com", :student))
    code = invite_di(lee)
    wait(20s)  // for Ed's invitation to go
    set_peer("smtp", :down)
    expect remind(lee, id) == 2
    anonymous().send(Server.reset.set_password(code, "a-password"))
    since = checkpoint()
    set_peer("smtp", :ok)
    wait(11m)
    expect reminder_to("di", since).last() == "Open the coach at https://app.example"
    expect reminder_to("ed", since) == reminder_to("di", since) + [Text("")] + how_to_get_a_password
  })
}

type Days = Int where 1 <= it <= 7
type Step = wait_for(Days) | invite_again | delete_and_invite | restart

// This goes by whether her link really works, and whether she can really sign in.
test "People says whether her link still works, and a reminder helps her just while she can't sign in" (
  steps: [Step; 4],
) with scenarios, test_tabs {
  play(() => {
    lee = signed_in("admin")
    id = add_set(lee, plan("Week", "01 09:00", "12 17:00", [hidden(lee, "A")]))
    var code = invite_di(lee)
    for step in steps {
      match step {
        :wait_for(days) => move_clock(24h * days)
        :invite_again => code = invite_di(lee)
        :delete_and_invite => {
          lee.send(Server.people.withdraw(row_of(lee, id, "di").id))
          code = invite_di(lee)
        }
        :restart => start([])
      }
    }

    expect_help_unless_she_can_sign_in(lee, id)
    standing = standing_of_di(lee)
    link_works =
      anonymous().post_call(Server.reset.set_password(code, "a-password")).status() == 200
    expect standing == if link_works { "student, invited" } else { "student, invitation expired" }

    expect_help_unless_she_can_sign_in(lee, id)
    move_clock(25h)
    if link_works { expect standing_of_di(lee) == "student" }
  })
}

fn expect_help_unless_she_can_sign_in(lecturer: TestClient, set_id: Str) {
  since = checkpoint()
  _ = remind(lecturer, set_id)
  lines = reminder_to("di", since)
  signing_in = anonymous().post_call(Server.account.sign_in("di@example.com", "a-password"))
  expect how_to_get_a_password.all(line => lines.has(line)) == (signing_in.status() != 200)
}
