// How a scene tells and sets the time.
import time
import server/scenarios { checkpoint, move_clock }

// A time in UTC, such as "08 17:00". A scene starts on 1 March 2027, just after 09:00.
pub fn march(day_and_time: Str) -> Moment {
  with_seconds: Text = if day_and_time.size == 8 { "{day_and_time}:00" } else { day_and_time }
  time.parse("2027-03-{with_seconds.replace(" ", "T")}Z") else panic("that isn't a time")
}

pub fn set_clock(to: Moment) { move_clock(to - Moment.from_ms(checkpoint().at)) }
