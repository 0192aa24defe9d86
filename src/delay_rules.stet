// How far other people's requests may push a loan back, and when it gets days back. `State.rules`
// asks this of every change. It works the days out again from the journey, and doesn't take the
// planner's word for them.
import ./board { Board, is_given_back, is_pushed_back }
import ./board_rules { has_no_repeats, is_in_line_as_long, is_return }
import ./journey
import ./loan { Loan }
import ./planner { Plan, Slot, can_bear }

// A request is a new loan, or more days for the holder or for someone in line. A loan that a return
// puts back isn't new.
pub fn is_request(was: Board, now: Board) -> Bool {
  is_longer = was.custody is :held(earlier)
    and now.custody is :held(later)
    and later.last_day > earlier.last_day
  is_longer or not (is_return(was, now) or now.line.all(loan => is_in_line_as_long(loan, was)))
}

// Days are freed when a loan is canceled or shortened, or the holder is done early. Mailing a board
// takes a loan out of line too, but frees none.
pub fn frees_days(was: Board, now: Board) -> Bool {
  is_shorter = was.custody is :held(earlier)
    and now.custody is :held(later)
    and later.last_day < earlier.last_day
  is_shorter or not was.line.all(loan => {
    is_in_line_as_long(loan, now) or loan.borrower_id == now.reporter_id()
  })
}

// Any other change leaves each loan's count of delays alone.
pub fn keeps_counts(was: Board, now: Board) -> Bool {
  now.line.all(loan => {
    was.line.any(
      same => same.borrower_id == loan.borrower_id and same.pushed_back == loan.pushed_back
    )
  })
}

// Each loan that a request delays has just that delay added to its count, is still within its 30
// days, and still ends by its date. One that has itself been given days keeps its count, and ends
// by its date too.
pub fn pushes_fairly(was: Plan, now: Plan) -> Bool {
  claim result == is_fair(was, now)

  (before, after) = (was.visits(), now.visits())
  every i in 0..was.line.size {
    every j in 0..now.line.size {
      was.line[i].borrower_id != now.line[j].borrower_id
        or is_fair_delay(was.line[i], now.line[j], before[i].last_day, after[j].last_day)
    }
  }
}

fn is_fair_delay(was: Loan, now: Loan, ended_on: Int, ends_on: Int) -> Bool {
  if now.days != was.days {
    return now.pushed_back == was.pushed_back and ends_on <= (was.finish_by else ends_on)
  }

  if ends_on <= ended_on { return now.pushed_back == was.pushed_back }
  now.pushed_back == was.pushed_back + (ends_on - ended_on)
    and now.pushed_back <= 30
    and ends_on <= (was.finish_by else ends_on)
}

pub spec fn is_fair(was: Plan, now: Plan) -> Bool {
  opaque

  every i, loan in was.line {
    every j, same in now.line {
      if same.borrower_id == loan.borrower_id {
        (ended_on, ends_on) = (was.last_day_of(i), now.last_day_of(j))
        if same.days == loan.days {
          can_bear(loan, ended_on, ends_on)
            and same.pushed_back == loan.pushed_back + max(0, ends_on - ended_on)
        } else {
          same.pushed_back == loan.pushed_back and ends_on <= (loan.finish_by else ends_on)
        }
      }
    }
  }
}

// Each loan that ends sooner has that many days taken off its count, down to zero. One that ends
// later has none added, and one whose own days have changed keeps its count.
pub fn gives_days_back(was: Plan, now: Plan) -> Bool {
  claim result == is_repaid(was, now)

  (before, after) = (was.visits(), now.visits())
  every i in 0..was.line.size {
    every j in 0..now.line.size {
      was.line[i].borrower_id != now.line[j].borrower_id
        or is_fair_gain(was.line[i], now.line[j], before[i].last_day, after[j].last_day)
    }
  }
}

fn is_fair_gain(was: Loan, now: Loan, ended_on: Int, ends_on: Int) -> Bool {
  gain = if now.days == was.days { max(0, ended_on - ends_on) } else { 0 }
  now.pushed_back == max(0, was.pushed_back - gain)
}

pub spec fn is_repaid(was: Plan, now: Plan) -> Bool {
  opaque

  every i, loan in was.line {
    every j, same in now.line {
      if same.borrower_id == loan.borrower_id {
        same.pushed_back == max(0, loan.pushed_back - now.gain_of(j, was, i))
      }
    }
  }
}

// ## Why each kind of change is fair

pub proof fn booking_is_fair(was: Plan, slot: Slot, now: Plan) {
  require slot.place <= was.line.size and slot.obstacle is none
  require now.line.size == was.line.size + 1
  require was.is_described_by(slot, now.line[slot.place], slot.place)
  require now.start == was.start and identical(now.shipping, was.shipping)
  require every i, other in was.line {
    is_pushed_back(other, now.line[if i < slot.place { i } else { i + 1 }], slot.delays[i])
  }

  claim if has_no_repeats(now.line) { is_fair(was, now) }

  line = was.line_with(now.line[slot.place], slot.place)
  prove every j in 0..now.line.size {
    now.last_day_of(j) == journey.last_day(was.start, line, was.shipping, j)
  } by {
    journey.same_stops_same_day(was.start, now.line, line, was.shipping, j)
  }
}

// The lines differ only in that the loan at `place`, if there is one, has been saved with more
// days.
pub spec fn is_lengthened(was: [Loan], later: [Loan], place: Size?) -> Bool {
  later.size == was.size and (if place is some(own) { own < was.size }) and every i, loan in was {
    if place == some(i) {
      later[i] == Loan { ..loan, days: later[i].days, saves: later[i].saves }
        and later[i].days > loan.days
    } else {
      later[i] == loan
    }
  }
}

// `later` has more days for the loan at `place`, or if that's none, for the holder.
pub proof fn more_days_are_fair(was: Plan, later: Plan, place: Size?, now: Plan) {
  require is_lengthened(was.line, later.line, place) and now.line.size == was.line.size
  require now.start == later.start and identical(now.shipping, later.shipping)
  require every i, loan in was.line {
    (ended_on, ends_on) = (was.last_day_of(i), later.last_day_of(i))
    if place == some(i) {
      now.line[i] == later.line[i] and ends_on <= (loan.finish_by else ends_on)
    } else {
      can_bear(loan, ended_on, ends_on)
        and is_pushed_back(loan, now.line[i], max(0, ends_on - ended_on))
    }
  }

  claim if has_no_repeats(now.line) { is_fair(was, now) }

  prove every j in 0..now.line.size { now.last_day_of(j) == later.last_day_of(j) } by {
    journey.same_stops_same_day(later.start, now.line, later.line, later.shipping, j)
  }
}

pub proof fn freeing_repays(was: Plan, sooner: Plan, gains: [Int], now: Plan) {
  require gains.size == sooner.line.size and now.line.size == sooner.line.size
  require now.start == sooner.start and identical(now.shipping, sooner.shipping)
  require every j, loan in sooner.line {
    is_given_back(loan, now.line[j], gains[j]) and any i, same in was.line {
      same == Loan { ..loan, days: same.days, saves: same.saves }
        and gains[j] == sooner.gain_of(j, was, i)
    }
  }

  claim if has_no_repeats(was.line) { is_repaid(was, now) }

  // Lowering a count moves no date.
  prove every j in 0..now.line.size { now.last_day_of(j) == sooner.last_day_of(j) } by {
    journey.same_stops_same_day(sooner.start, now.line, sooner.line, sooner.shipping, j)
  }
}
