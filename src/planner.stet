// Finds where a new loan fits into a board's journey with the least added travel. The loans that
// are already in line keep their order.
import ./journey { Departure, Visit, forecast }
import ./loan { Loan }
import ./shipping { Shipping }

// Without this limit, someone far from everyone else could be passed over forever.
pub const max_push_back = 30

// `is_first_fixed` says that the first loan's parcel may already be addressed.
pub data Plan { start: Departure, line: List<Loan>, is_first_fixed: Bool, shipping: Shipping }

// Why a loan can't go in some place. A number is the place of the loan that would suffer.
pub type Obstacle = being_mailed | misses_own_date | misses_their_date(Size) | pushes_too_far(Size)

// What would follow from putting a loan at `place`. `delays` has a number of days for each loan
// that's already in line.
pub data Slot {
  place: Size,
  added_travel: Int,
  visit: Visit,
  delays: List<Int>,
  obstacle: Obstacle?,
}

pub fn Plan.visits(self) -> List<Visit> { forecast(@start, @line, @shipping) }

// Returns a slot before each loan in line, and one at the end.
pub fn Plan.slots(self, loan: Loan) -> List<Slot> {
  claim result.size == @line.size + 1
  claim every place in 0..result.size { identical(result[place], @slot(loan, place)) }

  List.filled_by(@line.size + 1, place => @slot(loan, place))
}

// Returns the place of the slot to use. A tie goes to the later one, so that nobody is passed for
// nothing.
pub fn best(slots: [Slot]) -> Size? {
  claim is_best(result, slots)

  var found: Size? = none
  for place, slot in slots {
    invariant is_best(found, slots[..place])

    if slot.obstacle is not none { continue }
    if found is some(earlier) and slots[earlier].added_travel < slot.added_travel { continue }
    found = place
  }

  found
}

spec fn is_best(choice: Size?, slots: [Slot]) -> Bool {
  chosen = choice else return every slot in slots { slot.obstacle is not none }
  chosen < slots.size and slots[chosen].obstacle is none and every place, other in slots {
    other.obstacle is not none
      or slots[chosen].added_travel < other.added_travel
      or (slots[chosen].added_travel == other.added_travel and place <= chosen)
  }
}

fn Plan.visits_with(self, loan: Loan, place: Size) -> List<Visit> {
  require place <= @line.size
  claim result.size == @line.size + 1

  var line = copy @line
  line.insert(place, loan)
  forecast(@start, line, @shipping)
}

fn Plan.slot(self, loan: Loan, place: Size) -> Slot {
  require place <= @line.size

  spec was = @visits()
  spec now = @visits_with(loan, place)
  spec passes_a_parcel = place == 0 and @is_first_fixed and not @line.is_empty()
  spec is_in_time = if loan.finish_by is some(date) { now[place].last_day <= date }
  spec suits_others = every i, other in @line {
    can_bear(other, was[i].last_day, now[if i < place { i } else { i + 1 }].last_day)
  }

  // A place is open exactly when it makes nobody too late, and passes no addressed parcel.
  claim (result.obstacle is none) == (is_in_time and suits_others and not passes_a_parcel)
  claim result.visit == now[place] and result.added_travel == travel(now) - travel(was)

  before = @visits()
  var after = @visits_with(loan, place)
  added_travel = travel(after) - travel(before)
  visit = after.remove(place)
  obstacle: Obstacle? = if place == 0 and @is_first_fixed and not @line.is_empty() {
    :being_mailed
  } else if loan.finish_by is some(limit) and visit.last_day > limit {
    :misses_own_date
  } else {
    harm_to(@line, before, after)
  }

  Slot { place, added_travel, visit, delays: delays(before, after), obstacle }
}

fn travel(visits: [Visit]) -> Int { visits.sum(visit => visit.arrives_on - visit.mailed_on) }

// Returns how many days later each loan ends.
pub fn delays(before: [Visit], after: [Visit]) -> List<Int> {
  require before.size == after.size

  List.filled_by(before.size, i => max(0, after[i].last_day - before[i].last_day))
}

// Whether a request may move this loan's last day from `was` to `now`.
spec fn can_bear(loan: Loan, was: Int, now: Int) -> Bool {
  now <= was or (loan.pushed_back + now - was <= 30 and now <= (loan.finish_by else now))
}

// Returns the first reason why the loans in line can't be moved from `before` to `after`. One that
// slow mail has already made late is no obstacle, unless it would be made later still.
pub fn harm_to(line: [Loan], before: [Visit], after: [Visit]) -> Obstacle? {
  require before.size == line.size and after.size == line.size
  claim (result is none)
    == (every i, loan in line { can_bear(loan, before[i].last_day, after[i].last_day) })

  for i, loan in line {
    delay = after[i].last_day - before[i].last_day
    if delay <= 0 { continue }
    if loan.finish_by is some(limit) and after[i].last_day > limit { return :misses_their_date(i) }
    if loan.pushed_back + delay > max_push_back { return :pushes_too_far(i) }
  }

  none
}
