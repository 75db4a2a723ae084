// How a scene sends reminders, and reads those that have gone.
import server/scenarios { Checkpoint, TestClient, wait }
import ../reminders

pub fn remind(lecturer: TestClient, set_id: Str) -> Int {
  lecturer.send(Server.reminders.send(set_id))
}

// Each mail that has gone, in order of name. One looks like this:
// "bo; Reminder: Week; 2027-03-08 17:00 UTC; A, B"
pub fn mails(since: Checkpoint) -> List<Text> {
  wait(5s)
  since.outgoing_calls("MAIL")
    .map(mail => {
      lines = mail.body.lines()
      titles = lines.filter_map(line => line.strip_prefix("- ")).join(", ")
      deadline = lines[0].cut_text(": ").1 else panic("it starts with her deadline")
      "{mail.header("to").cut('@').0}; {mail.header("subject")}; {deadline}; {titles}"
    })
    .sorted()
}
