// How a scene shows that a call changed nothing.
import calls
import server/scenarios { stored_rows }

// The reason that it's refused with, once that's known to have changed nothing.
pub fn refusal(call: fn() fails calls.CallError) -> Text {
  before = saved_rows()
  call() catch e {
    expect saved_rows() == before
    return e.message
  }

  "It was accepted."
}

// It leaves out the deliveries, which sending reminders does change.
pub fn saved_rows() -> List<Text> {
  tables = ["names", "problems", "sets", "extensions", "attempts", "events"]
  tables.flat_map(table => stored_rows(table).map(row => "{row.key} {row.value}"))
}
