import ../share/calendar { Day, Week, date_of }
import ./helpers/journeys { loan_in, region_ids, shipping_of, usual_shipping }
import ./shipping { ShippingDays }

// The board is free in Europe on day 0.
fn plan_of(line: List<Loan>) -> Plan {
  Plan {
    start: Departure { region_id: "eu", day: 0 },
    line,
    is_first_fixed: false,
    shipping: usual_shipping(),
  }
}

test "a neighbor borrows the board before it crosses the ocean" {
  slots = plan_of([loan_in("us", 5)]).slots(loan_in("eu", 4))
  expect slots.map(slot => slot.added_travel) == [2, 6]
  expect best(slots) == 0
  expect slots[0].delays == [7] and slots[1].delays == [0]
}

test "with no travel to save, the first to ask is the first served" {
  expect best(plan_of([loan_in("eu", 5), loan_in("eu", 5)]).slots(loan_in("eu", 1))) == 2
}

test "nobody goes ahead of a parcel that's being addressed" {
  slots = Plan { ..plan_of([loan_in("us", 5)]), is_first_fixed: true }.slots(loan_in("eu", 4))
  expect slots[0].obstacle == :being_mailed and best(slots) == 1
}

test "a loan is pushed back as far as its date, and no further" {
  limit = each(18, 19)
  slots = plan_of([Loan { ..loan_in("us", 5), finish_by: limit }]).slots(loan_in("eu", 4))
  expect best(slots) == (if limit == 19 { 0 } else { 1 })
}

test "a loan is pushed back by 30 days in all, and no more" {
  so_far = each(23, 24)
  slots = plan_of([Loan { ..loan_in("us", 5), pushed_back: so_far }]).slots(loan_in("eu", 4))
  expect best(slots) == (if so_far == 23 { 0 } else { 1 })
}

test "a loan that's already late doesn't close the end of the line" {
  expect best(plan_of([Loan { ..loan_in("us", 5), finish_by: -5 }]).slots(loan_in("eu", 4))) == 1
}

test "a date of one's own can cost more travel, or leave no place at all" {
  plan = plan_of([loan_in("eu", 20)])
  expect best(plan.slots(loan_in("us", 2))) == 1
  expect best(plan.slots(Loan { ..loan_in("us", 2), finish_by: 9 })) == 0
  expect best(plan.slots(Loan { ..loan_in("us", 2), finish_by: 8 })) is none
}

// ## A slow model, which lives through a journey one day at a time

type RegionIndex = Int where 0 <= it <= 2
type FewDays = Int where 1 <= it <= 12
type SomeDay = Int where 0 <= it <= 150

data Wish {
  region: RegionIndex,
  days: FewDays,
  week: Week,
  finish_by: SomeDay?,
  pushed_back: FewDays,
}

fn Wish.loan(self, id: Str) -> Loan {
  finish_by = @finish_by.map(day => Int(day))
  Loan {
    ..loan_in(region_ids[@region], @days),
    id,
    week: @week,
    finish_by,
    pushed_back: @pushed_back,
  }
}

table weekdays(week: Week) -> Str {
  :monday_to_friday   => "12345"
  :sunday_to_thursday => "71234"
  :weekends           => "67"
  :every_day          => "1234567"
}

// Returns the days spent in the mail, and each loan's last day.
fn live_through(line: [Loan], mail: Shipping) -> (Int, Map<Text, Day>) {
  var day = 0, in_mail = 0, region = "eu", last_days = Map<Text, Day>()
  for loan in line {
    day += mail.days(region, loan.region_id)
    in_mail += mail.days(region, loan.region_id)
    var worked = 0
    while worked < loan.days {
      day += 1
      if weekdays(loan.week).contains("{date_of(day).weekday()}") { worked += 1 }
    }

    last_days[loan.id] = day
    day += 1
    region = loan.region_id
  }

  (in_mail, last_days)
}

fn model_place(line: List<Loan>, new: Loan, mail: Shipping) -> Int? {
  (_, was) = live_through(line, mail)
  var fitting = List<(Int, Int)>()
  for place in 0..=line.size {
    var longer = copy line
    longer.insert(place, new)
    (in_mail, now) = live_through(longer, mail)
    suits_all = longer.all(loan => {
      ends = now.get(loan.id) else never
      is_in_time = ends <= (loan.finish_by else ends)
      ended = was.get(loan.id) else return is_in_time
      ends <= ended or (is_in_time and ends - ended + loan.pushed_back <= 30)
    })

    if suits_all { fitting.push((in_mail, -place)) }
  }

  fitting.min().map(least => -least.1)
}

test "the planner chooses as the model does" (
  wishes: List<Wish>,
  wish: Wish,
  days: [[FewDays; 3]; 3],
) {
  var widened = [[ShippingDays(1); 3]; 3]
  for i in 0..9 { widened[i / 3][i % 3] = days[i / 3][i % 3] }
  line = List.filled_by(min(wishes.size, 8), i => wishes[i].loan("{i}"))
  plan = Plan { ..plan_of(line), shipping: shipping_of(widened) }
  expect best(plan.slots(wish.loan("new"))).map(place => Int(place))
    == model_place(line, wish.loan("new"), plan.shipping)
}
