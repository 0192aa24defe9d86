// Works out the dates of a board's journey, from the loans that are in line for it.
import ../share/calendar { Day, working_days }
import ./loan { Loan }
import ./shipping { Shipping }

// Where a board is next free to be mailed from, and on which day.
pub data Departure { region_id: Text, day: Day }

// One loan's dates. Its working days come after `arrives_on`, and end with `last_day`.
pub data Visit { mailed_on: Day, arrives_on: Day, last_day: Day }

pub fn visit(loan: Loan, mailed_on: Day, arrives_on: Day) -> Visit {
  Visit { mailed_on, arrives_on, last_day: loan.week.last_of(loan.days, arrives_on) }
}

// Returns the region from which the board is mailed to the loan at `place`.
fn origin(start: Departure, line: [Loan], place: Size) -> Text {
  require place <= line.size

  if place == 0 { start.region_id } else { line[place - 1].region_id }
}

pub fn forecast(start: Departure, line: [Loan], shipping: Shipping) -> List<Visit> {
  claim result.size == line.size

  // Whoever else is in line, each borrower gets all of their days, and all after the board arrives.
  claim every i, loan in line {
    working_days(loan.week, result[i].arrives_on, result[i].last_day) == loan.days
  }

  // The board leaves on the day after one loan ends, and never sooner.
  claim every i in 0..line.size {
    result[i].mailed_on == (if i == 0 { start.day } else { result[i - 1].last_day + 1 })
  }

  // Each trip is given the days that the stewards have set for it.
  claim every i, loan in line {
    result[i].arrives_on - result[i].mailed_on
      == shipping.days(origin(start, line, i), loan.region_id)
  }

  var visits = List<Visit>(), mailed_on = start.day
  for place, loan in line {
    trip = shipping.days(origin(start, line, place), loan.region_id)
    next = visit(loan, mailed_on, mailed_on + trip)
    visits.push(next)
    mailed_on = next.last_day + 1
  }

  visits
}
