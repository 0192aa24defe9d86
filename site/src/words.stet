// How the page writes days and statuses.
import locale
import time
import ../../share/calendar { Day, date_of }
import ../../share/holdup { Holdup }
import ../../src/itinerary { Itinerary, Status }

var this_year = time.date(Clock.now()).year

// Gives "Mon, Mar 8", with the year if it's another one.
pub fn day_text(day: Day) -> Text {
  date = date_of(day)
  rest = locale.date(date, if date.year == @this_year { :month_and_day } else { :medium })
  "{locale.date(date, :short_weekday)}, {rest}"
}

pub fn whereabouts(board: Itinerary) -> Text {
  stop = board.current
  "{if stop.mailed_on is none { "With" } else { "On its way to" }} {stop.person} in {stop.region}"
}

table label_and_tone(status: Status) -> (Literal, Literal) {
  :available         => ("Available", "success")
  :on_loan           => ("On loan", "hue-1")
  :to_be_mailed      => ("To be mailed", "warning")
  :in_transit        => ("In the mail", "warning")
  :late_in_transit   => ("Late in the mail", "danger")
  :reporter_disabled => ("Held up", "danger")
  :missing           => ("Missing", "danger")
  :retired           => ("Retired", "")
}

pub table holdup_in(status: Status) -> Holdup? {
  :missing           => :missing
  :reporter_disabled => :reporter_disabled
  else               => none
}

pub view StatusBadges(board: Itinerary) {
  (label, tone) = label_and_tone(board.status)

  <span class="badge {tone}">{label}</span>
  if board.lateness is some(lateness) { <span class="badge danger">{lateness.text()}</span> }
}
