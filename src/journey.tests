import ./helpers/dates { march }
import ./loan { LoanDays }
import ./shipping { Region, ShippingDays }

pub const region_ids: List<Text> = ["eu", "us", "asia"]

// `days` has a row for each of `region_ids`.
pub fn shipping_of(days: [[ShippingDays; 3]; 3]) -> Shipping {
  var regions = Map<Text, Region>()
  for from, id in region_ids {
    regions[id] = Region {
      name: id,
      days_to: Map.of([0, 1, 2], to => (region_ids[to], days[from][to])),
    }
  }

  Shipping { regions }
}

pub fn usual_shipping() -> Shipping { shipping_of([[2, 7, 10], [6, 3, 12], [11, 9, 1]]) }

pub fn loan_in(region_id: Str, days: LoanDays) -> Loan {
  Loan { id: "loan", borrower_id: "bo", region_id, days, week: :every_day, asked_on: 0 }
}

test "each trip comes between two loans, and takes the days for its own direction" {
  line = [Loan { ..loan_in("us", 5), week: :monday_to_friday }, loan_in("eu", 2)]
  expect forecast(Departure { region_id: "eu", day: march(1) }, line, usual_shipping()) == [
    Visit { mailed_on: march(1), arrives_on: march(8), last_day: march(15) },
    Visit { mailed_on: march(16), arrives_on: march(22), last_day: march(24) },
  ]
}

expect forecast(Departure { region_id: "eu", day: 0 }, [], usual_shipping()).is_empty()
