// The scene's clock, which starts just after 09:00.
import time
import server/scenarios { kill, start, wait }

// A time on the scene's day, such as "14:00".
pub fn today_at(time_of_day: Str) -> Text { "2027-03-01T{time_of_day}:00Z" }

pub const noon = today_at("12:00")

pub fn moment_at(time_of_day: Str) -> Moment {
  time.parse(today_at(time_of_day)) else panic("it's a time")
}

// Time passes quickest while the server is off. It then catches up on what fell due.
pub fn skip(period: Duration) {
  kill()
  wait(period)
  start([])
  wait(3s)
}

pub fn skip_to(time_of_day: Str) { skip(moment_at(time_of_day) - Clock.now()) }
