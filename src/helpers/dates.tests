// Scenes begin on Monday 1 March 2027, at 09:00 UTC.
import server/scenarios { wait }
import ../../share/calendar { Day, date_of }

pub fn march(day: Int) -> Day { 20_877 + day }
pub fn april(day: Int) -> Day { march(31 + day) }
pub fn may(day: Int) -> Day { april(30 + day) }

expect [march(1), april(1), may(1)].map(day => "{date_of(day)}")
  == ["2027-03-01", "2027-04-01", "2027-05-01"]

// Waits until `time` after midnight UTC on that day of March.
pub fn wait_until(day: Int, time: Duration = 2h) {
  wait(date_of(march(day)).start_of_day() + time - Clock.now())
}
