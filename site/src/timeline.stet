// A board's journey on a strip of calendar, with time in the mail between the loans.
import locale
import ../../share/calendar { Day, date_of }
import ../../src/itinerary { Itinerary, Stop }
import ./words { day_text }

// The days that a strip shows, from `first` to `last`.
pub data Span { first: Day, last: Day }

// Boards that share a span can be compared at a glance.
pub fn Span.around(today: Day) -> Span { Span { first: today - 10, last: today + 89 } }

pub fn Span.whole_journey(board: Itinerary) -> Span {
  last_day = (board.line.last() else board.current).last_day
  Span { first: board.today - 10, last: max(last_day + 5, board.today + 39) }
}

fn Span.percent(self, days: Int) -> F64 { F64(days * 100) / F64(@last - @first + 1) }

// Returns the days at which to name a month. If this month began before the strip does, it's named
// at the left edge, and on a long strip any name that would run into it is left out.
fn Span.month_starts(self, today: Day) -> List<Day> {
  firsts = List.filled_by(@last - @first - 8, i => @first + i).filter(day => date_of(day).day == 1)
  if today - date_of(today).day + 1 >= @first { return firsts }
  [@first] + firsts.filter(day => @percent(day - @first) >= 8.0)
}

pub view Timeline(board: Itinerary, span: Span) {
  stops = [board.current] + board.line

  <div
    class="timeline"
    role="img"
    aria-label="Journey: {stops.map(stop => stop.person).join(", then ")}"
  >
    for day in span.month_starts(board.today) {
      <span class="month" style.left="{span.percent(day - span.first)}%">
        {locale.date(date_of(day), :short_month)}
      </span>
    }
    for stop in stops { <StopBars stop={stop} span={span}/> }
    <span class="today" style.left="{span.percent(board.today - span.first)}%"></span>
  </div>
}

// The day of arrival is drawn as mail, since it isn't one of the loan's days.
view StopBars(stop: Stop, span: Span) {
  if stop.mailed_on is some(day) {
    <Bar
      span={span}
      first={day}
      last={stop.arrives_on}
      class="mail"
      data-tip="Expected {day_text(stop.arrives_on)}"
    />
  }
  <Bar
    span={span}
    first={stop.arrives_on + 1}
    last={stop.last_day}
    label={if stop.is_mine { "You" } else { stop.person }}
    class="bench"
    class.mine={stop.is_mine}
    data-tip="{stop.person}, through {day_text(stop.last_day)}"
  />
}

view Bar(span: Span, first: Day, last: Day, label: Str = "", ...div) {
  (from, to) = (max(first, span.first), min(last, span.last))
  if from <= to {
    <div
      class="bar"
      style.left="{span.percent(from - span.first)}%"
      style.width="{span.percent(to - from + 1)}%"
      ...
    >
      <span class="name">{label.cut(' ').0}</span>
    </div>
  }
}

pub view Legend() {
  <p class="row legend muted">
    <span><i class="bench"></i>"On a bench"</span>
    <span><i class="bench mine"></i>"On yours"</span>
    <span><i class="mail"></i>"In the mail"</span>
    <span><i class="now"></i>"Today"</span>
  </p>
}
