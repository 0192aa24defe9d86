// Finds where a new loan fits into a board's journey with the least added travel. The loans that
// are already in line keep their order.
import ./journey { Departure, Visit, forecast, is_forecast, last_day, travel_days }
import ./loan { Loan }
import ./shipping { Shipping }

// Without this limit, someone far from everyone else could be passed over forever.
pub const max_push_back = 30

// `is_first_fixed` says that the first loan's parcel may already be addressed.
pub data Plan { start: Departure, line: List<Loan>, is_first_fixed: Bool, shipping: Shipping }

// Why a loan can't go in some place. A number is the place of the loan that would suffer.
pub type Obstacle = being_mailed | misses_own_date | misses_their_date(Size) | pushes_too_far(Size)

// What would follow from putting a loan at `place`. `delays` has a number of days for each loan
// that's already in line.
pub data Slot {
  place: Size,
  added_travel: Int,
  visit: Visit,
  delays: List<Int>,
  obstacle: Obstacle?,
}

pub fn Plan.visits(self) -> List<Visit> {
  claim is_forecast(result, @start, @line, @shipping)

  forecast(@start, @line, @shipping)
}

// Returns where the loan goes, or none if it fits nowhere.
pub fn Plan.best_slot(self, loan: Loan) -> Slot? {
  claim if result is some(slot) {
    slot.place <= @line.size
      and @is_best_place(loan, slot.place)
      and slot.obstacle is none
      and @is_described_by(slot, loan, slot.place)
  } else {
    every place in 0..=@line.size { not @fits(loan, place) }
  }

  // However late or long the line is, someone who has no date of their own isn't turned away.
  claim if loan.finish_by is none { result is not none }

  prove every i in 0..@line.size { @last_day_with(loan, @line.size, i) == @last_day_of(i) } by {
    journey.same_stops_same_day(@start, @line_with(loan, @line.size), @line, @shipping, i)
  }

  prove if loan.finish_by is none { @fits(loan, @line.size) }
  slots = @slots(loan)
  slots[try best(slots)]
}

// Returns a slot before each loan in line, and one at the end.
pub fn Plan.slots(self, loan: Loan) -> List<Slot> {
  claim result.size == @line.size + 1
  claim every place in 0..result.size { identical(result[place], @slot(loan, place)) }
  claim every place in 0..result.size { @is_described_by(result[place], loan, place) }

  List.filled_by(@line.size + 1, place => @slot(loan, place))
}

// Returns the place of the slot to use. A tie goes to the later one, so that nobody is passed for
// nothing.
pub fn best(slots: [Slot]) -> Size? {
  claim is_best(result, slots)

  var found: Size? = none
  for place, slot in slots {
    invariant is_best(found, slots[..place])

    if slot.obstacle is not none { continue }
    if found is some(earlier) and slots[earlier].added_travel < slot.added_travel { continue }
    found = place
  }

  found
}

spec fn is_best(choice: Size?, slots: [Slot]) -> Bool {
  chosen = choice else return every slot in slots { slot.obstacle is not none }
  chosen < slots.size and slots[chosen].obstacle is none and every place, other in slots {
    other.obstacle is not none
      or slots[chosen].added_travel < other.added_travel
      or (slots[chosen].added_travel == other.added_travel and place <= chosen)
  }
}

fn Plan.visits_with(self, loan: Loan, place: Size) -> List<Visit> {
  require place <= @line.size
  claim result.size == @line.size + 1
  claim is_forecast(result, @start, @line_with(loan, place), @shipping)

  var line = copy @line
  line.insert(place, loan)
  prove line == @line_with(loan, place)
  forecast(@start, line, @shipping)
}

fn Plan.slot(self, loan: Loan, place: Size) -> Slot {
  require place <= @line.size
  claim @is_described_by(result, loan, place)

  before = @visits()
  var after = @visits_with(loan, place)
  added_travel = travel(after) - travel(before)
  proof journey.trips_add_up(before, @start, @line, @shipping)
  proof journey.trips_add_up(after, @start, @line_with(loan, place), @shipping)
  visit = after.remove(place)
  obstacle: Obstacle? = if place == 0 and @is_first_fixed and not @line.is_empty() {
    :being_mailed
  } else if loan.finish_by is some(limit) and visit.last_day > limit {
    :misses_own_date
  } else {
    harm_to(@line, before, after)
  }

  Slot { place, added_travel, visit, delays: delays(before, after), obstacle }
}

fn travel(visits: [Visit]) -> Int {
  claim result == journey.days_in_mail(visits)

  visits.sum(visit => visit.arrives_on - visit.mailed_on)
}

// Returns how many days later each loan ends.
pub fn delays(before: [Visit], after: [Visit]) -> List<Int> {
  require before.size == after.size
  claim result.size == before.size
  claim every i, days in result { days == max(0, after[i].last_day - before[i].last_day) }

  List.filled_by(before.size, i => max(0, after[i].last_day - before[i].last_day))
}

// Returns how many days sooner each loan ends than it did in `was`, which may have had more in
// line. The days that a borrower gives up are no gain to them.
pub fn Plan.gains_since(self, was: Plan) -> List<Int> {
  claim result.size == @line.size
  claim every j, loan in @line {
    any i, same in was.line {
      same == Loan { ..loan, days: same.days, saves: same.saves }
        and result[j] == @gain_of(j, was, i)
    }
  }

  (before, after) = (was.visits(), @visits())
  List.filled_by(@line.size, j => {
    i = was.line.find_where(same => same == Loan { ..@line[j], days: same.days, saves: same.saves })
      else panic("a new loan has no days to gain")
    if was.line[i].days == @line[j].days {
      max(0, before[i].last_day - after[j].last_day)
    } else {
      0
    }
  })
}

// Returns the first reason why the loans in line can't be moved from `before` to `after`. One that
// slow mail has already made late is no obstacle, unless it would be made later still.
pub fn harm_to(line: [Loan], before: [Visit], after: [Visit]) -> Obstacle? {
  require before.size == line.size and after.size == line.size
  claim (result is none)
    == (every i, loan in line { can_bear(loan, before[i].last_day, after[i].last_day) })

  for i, loan in line {
    delay = after[i].last_day - before[i].last_day
    if delay <= 0 { continue }
    if loan.finish_by is some(limit) and after[i].last_day > limit { return :misses_their_date(i) }
    if loan.pushed_back + delay > max_push_back { return :pushes_too_far(i) }
  }

  none
}

// ## What the planner promises
// These go only by the loans and the shipping days, and call none of the code above.

// Of the places where the loan fits, none has less travel, and no later one has as little.
pub spec fn Plan.is_best_place(self, loan: Loan, place: Int) -> Bool {
  opaque

  require 0 <= place <= @line.size

  least = @travel_with(loan, place)
  @fits(loan, place) and every other in 0..=@line.size {
    if @fits(loan, other) {
      least < @travel_with(loan, other) or (least == @travel_with(loan, other) and other <= place)
    }
  }
}

// A loan fits where it makes nobody too late, and passes no addressed parcel.
pub spec fn Plan.fits(self, loan: Loan, place: Int) -> Bool {
  opaque

  require 0 <= place <= @line.size

  ends_on = last_day(@start, @line_with(loan, place), @shipping, place)
  passes_a_parcel = place == 0 and @is_first_fixed and not @line.is_empty()
  not passes_a_parcel and ends_on <= (loan.finish_by else ends_on) and every i, other in @line {
    can_bear(other, @last_day_of(i), @last_day_with(loan, place, i))
  }
}

// Whether a request may move this loan's last day from `was` to `now`.
pub spec fn can_bear(loan: Loan, was: Int, now: Int) -> Bool {
  now <= was or (loan.pushed_back + now - was <= 30 and now <= (loan.finish_by else now))
}

pub spec fn Plan.is_described_by(self, slot: Slot, loan: Loan, place: Int) -> Bool {
  require 0 <= place <= @line.size

  slot.place == place
    and (slot.obstacle is none) == @fits(loan, place)
    and slot.added_travel == @travel_with(loan, place) - travel_days(@start, @line, @shipping)
    and journey.is_visit(slot.visit, @start, @line_with(loan, place), @shipping, place)
    and slot.delays.size == @line.size
    and every i, days in slot.delays {
      days == max(0, @last_day_with(loan, place, i) - @last_day_of(i))
    }
}

pub spec fn Plan.line_with(self, loan: Loan, place: Int) -> [Loan] {
  require 0 <= place <= @line.size

  @line[..place] + [loan] + @line[place..]
}

pub spec fn Plan.travel_with(self, loan: Loan, place: Int) -> Int {
  opaque

  require 0 <= place <= @line.size

  travel_days(@start, @line_with(loan, place), @shipping)
}

pub spec fn Plan.last_day_of(self, i: Int) -> Int {
  require 0 <= i < @line.size

  last_day(@start, @line, @shipping, i)
}

// How many days sooner others have let the loan at `j` end, which was at `i` in `was`.
pub spec fn Plan.gain_of(self, j: Int, was: Plan, i: Int) -> Int {
  require 0 <= j < @line.size and 0 <= i < was.line.size

  if @line[j].days == was.line[i].days { max(0, was.last_day_of(i) - @last_day_of(j)) } else { 0 }
}

// When the loan that's now at `i` would end, with a new one at `place`.
pub spec fn Plan.last_day_with(self, loan: Loan, place: Int, i: Int) -> Int {
  require 0 <= place <= @line.size and 0 <= i < @line.size

  last_day(@start, @line_with(loan, place), @shipping, if i < place { i } else { i + 1 })
}
