import ./helpers/dates { march }
import ./helpers/journeys { loan_in, usual_shipping }

test "each trip comes between two loans, and takes the days for its own direction" {
  line = [Loan { ..loan_in("us", 5), week: :monday_to_friday }, loan_in("eu", 2)]
  expect forecast(Departure { region_id: "eu", day: march(1) }, line, usual_shipping()) == [
    Visit { mailed_on: march(1), arrives_on: march(8), last_day: march(15) },
    Visit { mailed_on: march(16), arrives_on: march(22), last_day: march(24) },
  ]
}

expect forecast(Departure { region_id: "eu", day: 0 }, [], usual_shipping()).is_empty()
