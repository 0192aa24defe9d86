// How a board may change. `State.rules` asks these of every change, and no mutation calls them, so
// a slip in a mutation can't loosen them.
import ../share/calendar { Day }
import ./board { Board, Shipment, Stay }
import ./loan { Loan }
import ./planner { Plan }

// Nobody is in line twice, or for a board that's with them or on its way to them. So a loan leaves
// the line when the board is mailed to it, and the other rules can know a loan by its borrower.
// Nor has a sender who says that it's back with them any loan of it, which a return would cost
// them.
pub fn has_one_loan_each(board: Board) -> Bool {
  if board.custody is :shipped(sent) and sent.is_said_back and is_in_line(sent.sender_id, board) {
    return false
  }

  has_no_repeats(board.line) and not is_in_line(board.reporter_id(), board)
}

pub fn has_no_repeats(line: [Loan]) -> Bool {
  every i in 0..line.size {
    every j in 0..i { line[j].borrower_id != line[i].borrower_id }
  }
}

// Only the holder sends a board, and only to whoever is next. Only the recipient receives it. It
// returns to its sender only when they've said so and a second person agrees, and changes hands in
// no other way. On the way, its sender may only set the tracking number, and the loan's region only
// changes as a retired board is brought back. `is_properly_asked` covers `is_said_back`.
pub fn is_proper_handover(was: Board, now: Board, user_id: Str, is_steward: Bool) -> Bool {
  match (was.custody, now.custody) {
    (:held(earlier), :held(later)) => later.holder_id == earlier.holder_id
    (:held(stay), :shipped(shipment)) => {
      user_id == stay.holder_id
        and shipment.sender_id == user_id
        and was.line.first() == shipment.loan
    }
    (:shipped(earlier), :shipped(later)) => {
      loan = Loan { ..earlier.loan, region_id: later.loan.region_id }
      later == Shipment {
        ..earlier,
        loan,
        tracking: later.tracking,
        is_said_back: later.is_said_back,
      }
        and (later.tracking == earlier.tracking or user_id == earlier.sender_id)
        and (loan == earlier.loan or (was.is_retired and not now.is_retired))
    }
    (:shipped(shipment), :held(stay)) if is_return(was, now) => {
      stay.holder_id == shipment.sender_id
        and shipment.is_said_back
        and is_second_person(shipment, user_id, is_steward)
    }
    (:shipped(shipment), :held(stay)) =>
      user_id == shipment.loan.borrower_id and stay.holder_id == user_id
  }
}

// Only its sender says that a parcel is back, and not of a retired one. Retiring it drops the
// question, and otherwise it takes a second person to decline.
pub fn is_properly_asked(was: Board, now: Board, user_id: Str, is_steward: Bool) -> Bool {
  :shipped(later) = now.custody else return true
  :shipped(earlier) = was.custody else return not later.is_said_back
  if now.is_retired and not was.is_retired { return not later.is_said_back }
  match (earlier.is_said_back, later.is_said_back) {
    (false, true) => user_id == earlier.sender_id and not now.is_retired
    (true, false) => is_second_person(earlier, user_id, is_steward)
    else => true
  }
}

fn is_second_person(shipment: Shipment, user_id: Str, is_steward: Bool) -> Bool {
  user_id != shipment.sender_id and (user_id == shipment.loan.borrower_id or is_steward)
}

// A parcel has come to rest with someone other than its recipient.
pub fn is_return(was: Board, now: Board) -> Bool {
  was.custody is :shipped(sent)
    and now.custody is :held(stay)
    and stay.holder_id != sent.loan.borrower_id
}

// A return gives the sender no days. The loan goes back to the head of the line just as it was,
// unless its borrower is disabled, and the rest of the line is untouched. `today` is the sender's.
// The rules about receipts and about new loans leave a return to this one.
pub fn is_fair_return(was: Board, now: Board, today: Day, is_borrower_disabled: Bool) -> Bool {
  :shipped(sent) = was.custody else return false
  :held(stay) = now.custody else return false
  stay.since == today
    and stay.mail_on() == today
    and if is_borrower_disabled {
      now.line == was.line
    } else {
      now.line.first() == sent.loan and now.line[1..] == was.line
    }
}

// A board isn't sent before it's time to pack it, which is when its holder may learn the address.
pub fn is_sent_when_due(was: Board, now: Board, today: Day) -> Bool {
  was.custody is :shipped(_) or now.custody is :held(_) or was.is_being_packed(today)
}

// On the day that a board is received, all of the loan's working days are still to come. There
// are no more than those, since extra days are a request, which delays others.
pub fn gives_every_day(was: Board, now: Board, today: Day) -> Bool {
  :shipped(shipment) = was.custody else return true
  :held(stay) = now.custody else return true
  if is_return(was, now) { return true }
  stay.week == shipment.loan.week
    and stay.week.count_after(today, stay.last_day) == shipment.loan.days
    and stay.week.has(stay.last_day)
}

// Nobody but the holder changes their stay.
pub fn leaves_stay_alone(was: Board, now: Board, user_id: Str) -> Bool {
  :held(stay) = was.custody else return true
  stay.holder_id == user_id or now.custody == was.custody
}

// Whatever becomes of its holder's days, a board that they still have is no less overdue.
pub fn stays_as_overdue(was: Board, now: Board, today: Day) -> Bool {
  :held(earlier) = was.custody else return true
  :held(later) = now.custody else return true
  next = was.line.first() else return true
  days_overdue(later, next, today) >= days_overdue(earlier, next, today)
}

// This doesn't call `Board.lateness`, or a mistake there would change the rule along with the code.
fn days_overdue(stay: Stay, next: Loan, today: Day) -> Int {
  max(0, today - max(stay.last_day + 1, next.asked_on))
}

// Each loan that was in line is still there on the same terms, unless the board has been mailed to
// it, it has been canceled by its borrower or a steward, or its borrower has changed its days. A
// change that cancels a loan puts nothing in its place.
pub fn keeps_loans(was: Board, now: Board, user_id: Str, is_steward: Bool) -> Bool {
  if changes_only_own_days(was, now, user_id) { return true }
  only_removes = now.line.all(loan => was.line.any(other => has_same_terms(other, loan)))
  was.line.all(loan => {
    now.line.any(other => has_same_terms(loan, other))
      or (now.custody is :shipped(shipment) and shipment.loan == loan)
      or (only_removes and (loan.borrower_id == user_id or is_steward))
  })
}

// The board stays where it is, and so does each loan, with all its terms but the user's own days.
// Saving those is counted, so that a late save can be told from a new one.
fn changes_only_own_days(was: Board, now: Board, user_id: Str) -> Bool {
  now.custody == was.custody and now.line.size == was.line.size and every i, loan in was.line {
    same = now.line[i]
    is_saved_by_user = loan.borrower_id == user_id and same.saves == loan.saves + 1
    same == Loan { ..loan, days: same.days, saves: same.saves, pushed_back: same.pushed_back }
      and (is_saved_by_user or (same.days == loan.days and same.saves == loan.saves))
  }
}

pub fn has_same_terms(loan: Loan, other: Loan) -> Bool {
  other == Loan { ..loan, pushed_back: other.pushed_back }
}

// Nobody who was behind me in line is now ahead of me.
pub fn keeps_order(was: [Loan], now: [Loan]) -> Bool {
  now == was or every i in 0..was.size {
    every j in 0..now.size {
      was[i].borrower_id != now[j].borrower_id or every behind in i + 1..was.size {
        every ahead in 0..j { was[behind].borrower_id != now[ahead].borrower_id }
      }
    }
  }
}

pub fn is_in_line(borrower_id: Str, board: Board) -> Bool {
  board.line.any(loan => loan.borrower_id == borrower_id)
}

// Whether this loan's borrower is in the board's line for at least as many days.
pub fn is_in_line_as_long(loan: Loan, board: Board) -> Bool {
  board.line.any(same => same.borrower_id == loan.borrower_id and same.days >= loan.days)
}

// Nobody puts someone else in line, not even a steward. A new loan hasn't been pushed back yet.
pub fn adds_only_own_loan(was: Board, now: Board, user_id: Str) -> Bool {
  is_return(was, now) or now.line.all(loan => {
    is_in_line(loan.borrower_id, was) or (loan.borrower_id == user_id and loan.pushed_back == 0)
  })
}

// A new loan comes alone, and is saved in the best place that `plan` has for it. Checking this on
// each change would double the work of booking, so it's only proved.
pub spec fn adds_least_travel(was: Board, now: Board, plan: Plan) -> Bool {
  is_return(was, now) or every place, loan in now.line {
    is_in_line(loan.borrower_id, was)
      or (now.line.size == plan.line.size + 1 and plan.is_best_place(loan, place))
  }
}

fn changes_hands(was: Board, now: Board) -> Bool {
  (was.custody is :held(_)) != (now.custody is :held(_))
}

// A board isn't missing once it changes hands or is retired. Otherwise only a steward says whether
// it is, and a retired one can't go missing.
pub fn is_properly_marked(was: Board, now: Board, is_steward: Bool) -> Bool {
  if changes_hands(was, now) or (now.is_retired and not was.is_retired) {
    return not now.is_missing
  }

  now.is_missing == was.is_missing or (is_steward and not (now.is_missing and now.is_retired))
}

// Marking a board missing or found touches nobody's loan, and meanwhile its holder can't add days.
pub fn keeps_days_while_missing(was: Board, now: Board) -> Bool {
  if now.is_missing != was.is_missing {
    return (now.custody == was.custody and now.line == was.line)
      or (was.is_missing and (changes_hands(was, now) or now.is_retired))
  }

  :held(earlier) = was.custody else return true
  :held(later) = now.custody else return true
  not was.is_missing or later.last_day <= earlier.last_day
}

// Otherwise a steward could list a board as mailed to anyone, and be shown their address.
pub fn starts_idle(board: Board) -> Bool { board.custody is :held(_) and board.line.is_empty() }

// While a parcel may be being addressed, no new loan goes ahead of the person that it's for.
pub fn keeps_addressee(was: Board, now: Board, today: Day) -> Bool {
  not was.is_being_packed(today)
    or now.line.size < was.line.size
    or now.line.first()?.id == was.line.first()?.id
}

// ## What those rules keep from happening

// Nobody can both ask about a return and settle it, not even a steward. If either step moves the
// board, it's to its recipient.
pub proof fn nobody_takes_a_parcel_back_alone(
  first: Board,
  second: Board,
  third: Board,
  user_id: Str,
  is_steward: Bool,
) {
  require is_proper_handover(first, second, user_id, is_steward)
  require is_properly_asked(first, second, user_id, is_steward)
  require is_proper_handover(second, third, user_id, is_steward)
  claim if first.custody is :shipped(sent) and not sent.is_said_back {
    second.reporter_id() == sent.loan.borrower_id
      and (second.custody is :held(_) or third.reporter_id() == sent.loan.borrower_id)
  }
}

// Whoever was waiting keeps all their days, and has nobody ahead of them who wasn't before.
pub proof fn a_return_leaves_nobody_worse_off(
  was: Board,
  now: Board,
  today: Day,
  is_borrower_disabled: Bool,
) {
  require is_fair_return(was, now, today, is_borrower_disabled)
  claim is_borrower_disabled or now.line[0].borrower_id == was.reporter_id()
  claim every place, loan in was.line {
    any new_place, same in now.line {
      same == loan and every i in 0..new_place {
        now.line[i].borrower_id == was.reporter_id() or was.line[..place].has(now.line[i])
      }
    }
  }
}

// If my days differ after a change, then I made it, and everyone else has their place and days.
pub proof fn only_i_change_my_days(
  was: Board,
  now: Board,
  old_place: Size,
  new_place: Size,
  user_id: Str,
  is_steward: Bool,
) {
  require has_one_loan_each(was) and has_one_loan_each(now)
  require keeps_loans(was, now, user_id, is_steward)
  require old_place < was.line.size and new_place < now.line.size

  spec mine = was.line[old_place]
  spec same = now.line[new_place]
  claim if same.borrower_id == mine.borrower_id and same.days != mine.days {
    user_id == mine.borrower_id and now.line.size == was.line.size and every i, loan in was.line {
      now.line[i].id == loan.id and (i == old_place or now.line[i].days == loan.days)
    }
  }
}

// The days that my loan has as it leaves the line are the days that I get, however long it's in the
// mail.
pub proof fn i_get_the_days_that_were_saved(
  waiting: Board,
  mailed: Board,
  received: Board,
  holder_id: Str,
  today: Day,
) {
  require waiting.custody is :held(_) and mailed.custody is :shipped(_)
  require is_proper_handover(waiting, mailed, holder_id, false)
  require gives_every_day(mailed, received, today)
  claim if received.custody is :held(stay) and stay.holder_id == waiting.line[0].borrower_id {
    stay.week.count_after(today, stay.last_day) == waiting.line[0].days
  }
}
