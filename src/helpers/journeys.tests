// Regions and loans for tests that need no server.
import ../loan { Loan, LoanDays }
import ../shipping { Region, Shipping, ShippingDays }

pub const region_ids: List<Text> = ["eu", "us", "asia"]

// `days` has a row for each of `region_ids`.
pub fn shipping_of(days: [[ShippingDays; 3]; 3]) -> Shipping {
  var regions = Map<Text, Region>()
  for from, id in region_ids {
    regions[id] = Region {
      name: id,
      days_to: Map.of([0, 1, 2], to => (region_ids[to], days[from][to])),
    }
  }

  Shipping { regions }
}

pub fn usual_shipping() -> Shipping { shipping_of([[2, 7, 10], [6, 3, 12], [11, 9, 1]]) }

pub fn loan_in(region_id: Str, days: LoanDays) -> Loan {
  Loan { id: "loan", borrower_id: "bo", region_id, days, week: :every_day, asked_on: 0 }
}
