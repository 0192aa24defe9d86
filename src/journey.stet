// Works out the dates of a board's journey, from the loans that are in line for it.
import ../share/calendar { Day, last_working_day, working_days }
import ./loan { Loan }
import ./shipping { Shipping }

// Where a board is next free to be mailed from, and on which day.
pub data Departure { region_id: Text, day: Day }

// One loan's dates. Its working days come after `arrives_on`, and end with `last_day`.
pub data Visit { mailed_on: Day, arrives_on: Day, last_day: Day }

pub fn visit(loan: Loan, mailed_on: Day, arrives_on: Day) -> Visit {
  Visit { mailed_on, arrives_on, last_day: loan.week.last_of(loan.days, arrives_on) }
}

// Returns the region from which the board is mailed to the loan at `place`.
fn origin(start: Departure, line: [Loan], place: Size) -> Text {
  require place <= line.size

  if place == 0 { start.region_id } else { line[place - 1].region_id }
}

pub fn forecast(start: Departure, line: [Loan], shipping: Shipping) -> List<Visit> {
  claim result.size == line.size

  // Whoever else is in line, each borrower gets all of their days, and all after the board arrives.
  claim every i, loan in line {
    working_days(loan.week, result[i].arrives_on, result[i].last_day) == loan.days
  }

  // The board leaves on the day after one loan ends, and never sooner.
  claim every i in 0..line.size {
    result[i].mailed_on == (if i == 0 { start.day } else { result[i - 1].last_day + 1 })
  }

  // Each trip is given the days that the stewards have set for it.
  claim every i, loan in line {
    result[i].arrives_on - result[i].mailed_on
      == shipping.days(origin(start, line, i), loan.region_id)
  }

  claim is_forecast(result, start, line, shipping)

  var visits = List<Visit>(), mailed_on = start.day
  for place, loan in line {
    trip = shipping.days(origin(start, line, place), loan.region_id)
    next = visit(loan, mailed_on, mailed_on + trip)
    visits.push(next)
    mailed_on = next.last_day + 1
  }

  visits
}

// ## The definitions that the claims use

// The shipping days to the loan at `place`, from whoever has the board before it.
pub spec fn trip_days(start: Departure, line: [Loan], shipping: Shipping, place: Int) -> Int {
  require 0 <= place < line.size

  from = if place == 0 { start.region_id } else { line[place - 1].region_id }
  shipping.listed_days(from, line[place].region_id)
}

// All the shipping days of a journey.
pub spec fn travel_days(start: Departure, line: [Loan], shipping: Shipping) -> Int {
  range_list(0, line.size).sum(place => trip_days(start, line, shipping, place))
}

// The day on which the loan at `place` ends.
pub spec fn last_day(start: Departure, line: [Loan], shipping: Shipping, place: Int) -> Int {
  require 0 <= place < line.size

  mailed_on = if place == 0 { start.day } else { last_day(start, line, shipping, place - 1) + 1 }
  arrives_on = mailed_on + trip_days(start, line, shipping, place)
  last_working_day(line[place].week, line[place].days, arrives_on)
}

pub spec fn is_visit(
  visit: Visit,
  start: Departure,
  line: [Loan],
  shipping: Shipping,
  place: Int,
) -> Bool {
  require 0 <= place < line.size

  visit.mailed_on
      == (if place == 0 { start.day } else { last_day(start, line, shipping, place - 1) + 1 })
    and visit.arrives_on == visit.mailed_on + trip_days(start, line, shipping, place)
    and visit.last_day == last_day(start, line, shipping, place)
}

pub spec fn is_forecast(
  visits: [Visit],
  start: Departure,
  line: [Loan],
  shipping: Shipping,
) -> Bool {
  visits.size == line.size
    and every place, each in visits { is_visit(each, start, line, shipping, place) }
}

pub spec fn days_in_mail(visits: [Visit]) -> Int { visits.sum(it => it.arrives_on - it.mailed_on) }

pub proof fn trips_add_up(visits: [Visit], start: Departure, line: [Loan], shipping: Shipping) {
  require is_forecast(visits, start, line, shipping)
  claim days_in_mail(visits) == travel_days(start, line, shipping)

  prove every count in 0..=line.size {
    days_in_mail(visits[..count])
      == range_list(0, count).sum(place => trip_days(start, line, shipping, place))
  }
}

// A loan's last day depends only on the regions and the working days of the loans up to it.
pub proof fn same_stops_same_day(
  start: Departure,
  one: [Loan],
  other: [Loan],
  shipping: Shipping,
  place: Int,
) {
  require 0 <= place < one.size and place < other.size
  require every i in 0..=place {
    one[i].region_id == other[i].region_id
      and one[i].days == other[i].days
      and one[i].week == other[i].week
  }

  claim last_day(start, one, shipping, place) == last_day(start, other, shipping, place)

  if place > 0 { same_stops_same_day(start, one, other, shipping, place - 1) }
}
