// Asking for a loan. A member is first quoted a place in the journey, and then takes just that.
import calls { Seen }
import time
import server/backend { Now, Tx, User }
import server/http
import server/members { Members }
import ../share/calendar { Week, working_days_text }
import ./access
import ./account { name_of }
import ./board { Board }
import ./delay_rules
import ./journey { Visit }
import ./loan { Loan, LoanDays, Remark }
import ./logbook
import ./notices
import ./planner { Obstacle, Slot, max_push_back }
import ./state { State, database }

pub data Wish { days: LoanDays, week: Week, finish_by: time.Date? = none }
pub data Delay { person: Text, days: Int }

// `after` is the person who would mail the board.
pub data Offer { wish: Wish, after: Text, added_travel: Int, visit: Visit, delays: List<Delay> }

// A place that the planner weighed, and what it made of it.
pub data Weighed { after: Text, added_travel: Int, verdict: Text }

pub type Answer = offered(Offer) | refused(Text)
pub data Quote { answer: Answer, weighed: List<Weighed> = [] }

const nowhere = "No place in the journey lets you finish by then. Try a later date, or fewer days."

export query quote(
  request: http.Request,
  user: User,
  now: Now,
  board_id: Text,
  wish: Wish,
) -> Quote {
  accounts = database.members()
  database.read(request, db => quote_for(db, accounts, user, board_id, wish, now))
}

fn quote_for(
  db: State,
  accounts: Members,
  user: User,
  board_id: Str,
  wish: Wish,
  now: Moment,
) -> Quote {
  board = access.any_board(db, board_id)
  if refusal(db, accounts, user, board, wish, now) is some(reason) {
    return Quote { answer: :refused(reason) }
  }

  slots = db.plan_for(board, now).slots(loan_for(db, user, board, wish, now))
  chosen = planner.best(slots).map(place => slots[place])
  Quote {
    answer: if chosen is some(slot) {
      :offered(offer_of(db, board, wish, slot))
    } else {
      :refused(nowhere)
    },
    weighed: slots.map(slot => Weighed {
      after: sender_for(db, board, slot),
      added_travel: slot.added_travel,
      verdict: verdict(db, board, slot, chosen),
    }),
  }
}

// The loan is planned afresh, and is refused unless that gives the offer that the member saw.
export mutation book(
  user: User,
  edit db: State,
  edit tx: Tx,
  board_id: Text,
  seen: Seen<Offer>,
  purpose: Remark,
) {
  // What's saved is what the member asked for, from where they live.
  claim if succeeds {
    db.boards.row(board_id) is some(saved) and any booked in saved.line {
      booked.borrower_id == user.id
        and db.homes.row(user.id)?.region_id == booked.region_id
        and is_as_wished(booked, seen.value.wish)
    }
  }

  var board = access.any_board(db, board_id)
  wish = seen.value.wish
  if refusal(db, tx.members, user, board, wish, tx.now) is some(reason) {
    fail calls.invalid(reason)
  }

  loan = Loan { ..loan_for(db, user, board, wish, tx.now), id: tx.new_id(), purpose }
  plan = db.plan_for(board, tx.now)
  slot = plan.best_slot(loan) else fail calls.invalid(nowhere)
  seen.check_unchanged(offer_of(db, board, wish, slot))

  notices.tell_delayed(edit db.outbox, edit tx, board_id, board, slot.delays)
  board.add_loan(loan, slot)
  proof delay_rules.booking_is_fair(plan, slot, db.plan_for(board, tx.now))
  db.boards.put(board_id, board)
  logbook.record(edit db, edit tx, board_id, "asked for {working_days_text(wish.days)}", purpose)
}

spec fn is_as_wished(loan: Loan, wish: Wish) -> Bool {
  loan.days == wish.days and loan.week == wish.week and match wish.finish_by {
    some(date) => loan.finish_by == some(Int(date.day_number()))
    none => loan.finish_by is none
  }
}

fn refusal(
  db: State,
  accounts: Members,
  user: User,
  board: Board,
  wish: Wish,
  now: Moment,
) -> Text? {
  if access.borrowing_refusal(db, accounts, user, board) is some(reason) { return reason }
  if length_refusal(board, wish.days) is some(reason) { return reason }
  if wish.finish_by is some(date) and date.day_number() < db.today_at_home(user.id, now) {
    return "That date has already passed."
  }

  none
}

pub fn length_refusal(board: Board, days: LoanDays) -> Text? {
  if days <= board.listing.longest_loan { return none }
  "This board is lent for up to {working_days_text(board.listing.longest_loan)}."
}

// A loan gets its id when it's booked.
fn loan_for(db: State, user: User, board: Board, wish: Wish, now: Moment) -> Loan {
  Loan {
    id: "",
    borrower_id: user.id,
    region_id: db.region_of(user.id),
    days: wish.days,
    week: wish.week,
    asked_on: db.today_for(board, now),
    finish_by: wish.finish_by.map(date => Int(date.day_number())),
  }
}

// ## Explaining a plan

fn offer_of(db: State, board: Board, wish: Wish, slot: Slot) -> Offer {
  var delays = List<Delay>()
  for i, days in slot.delays {
    if days > 0 {
      delays.push(Delay { person: borrower_at(db, board, i), days })
    }
  }

  Offer {
    wish,
    after: sender_for(db, board, slot),
    added_travel: slot.added_travel,
    visit: slot.visit,
    delays,
  }
}

fn borrower_at(db: State, board: Board, place: Size) -> Text {
  name_of(db, board.line[place].borrower_id)
}

fn sender_for(db: State, board: Board, slot: Slot) -> Text {
  if slot.place == 0 {
    name_of(db, board.reporter_id())
  } else {
    borrower_at(db, board, slot.place - 1)
  }
}

fn verdict(db: State, board: Board, slot: Slot, chosen: Slot?) -> Text {
  if slot.obstacle is some(obstacle) { return explain(db, board, obstacle) }
  if chosen?.place == slot.place { return "This is the best fit." }
  if chosen?.added_travel == slot.added_travel {
    return "It would pass someone and save no travel."
  }

  "It fits, but with more travel."
}

pub fn explain(db: State, board: Board, obstacle: Obstacle) -> Text {
  match obstacle {
    :being_mailed => "It's already being packed for {borrower_at(db, board, 0)}."
    :misses_own_date => "You wouldn't finish in time."
    :misses_their_date(place) => "{borrower_at(db, board, place)} wouldn't finish in time."
    :pushes_too_far(place) =>
      "{borrower_at(db, board, place)} would be pushed back by over {max_push_back} days in all."
  }
}
