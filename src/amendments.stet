// Changing a loan after it's booked.
import calls { Seen }
import server/backend { Tx, User }
import server/members { Members }
import server/store
import ../share/calendar { working_days_text }
import ../share/holdup { Holdup }
import ./access
import ./account { name_of }
import ./board { Board, Revision }
import ./board_rules {
  has_no_repeats, has_one_loan_each, has_same_terms, is_in_line, is_in_line_as_long, keeps_order,
}
import ./delay_rules
import ./loan { Loan, LoanDays }
import ./loans
import ./logbook
import ./notices { Email }
import ./planner { Plan }
import ./state { State, holdup_of }

// ## Canceling

export mutation cancel(user: User, edit db: State, edit tx: Tx, board_id: Text, loan_id: Text) {
  board = access.any_board(db, board_id)
  loan = access.loan_to_cancel(user, board, loan_id)
  db.boards.put(board_id, after_canceling(db, board, loan, tx.now))
  announce_canceling(edit db, edit tx, board_id, board, loan)
}

fn after_canceling(db: State, board: Board, loan: Loan, now: Moment) -> Board {
  require board.line.has(loan)
  claim is_canceled(db, board, result, loan, now)

  db.with_days_given_back(board, board.without(loan), now)
}

// What canceling `loan` does to a board, as the proofs of `State.rules` need to know it.
spec fn is_canceled(db: State, was: Board, now: Board, loan: Loan, at: Moment) -> Bool {
  opaque

  identical(now, Board { ..was, line: now.line })
    and now.line.size < was.line.size
    and now.line.all(kept => was.line.any(same => has_same_terms(same, kept)))
    and was.line.all(other => other == loan or now.line.any(kept => has_same_terms(other, kept)))
    and not delay_rules.is_request(was, now)
    and if has_one_loan_each(was) {
      has_no_repeats(now.line)
        and keeps_order(was.line, now.line)
        and not is_in_line(loan.borrower_id, now)
        and delay_rules.frees_days(was, now)
        and delay_rules.is_repaid(db.plan_for(was, at), db.plan_for(now, at))
    }
}

// Someone who can't sign in could never report a board received.
pub fn cancel_all_for(edit db: State, edit tx: Tx, borrower_id: Str) {
  before = copy db
  remove_loans(edit db.boards, before, borrower_id, tx.now)
  for (board_id, board) in before.boards.all().to_list() {
    if board.loan_of(borrower_id) is some(loan) {
      announce_canceling(edit db, edit tx, board_id, board, loan)
    }
  }
}

// The claim spares the proofs of `State.rules` this loop.
fn remove_loans(edit boards: store.Table<Text, Board>, db: State, borrower_id: Str, at: Moment) {
  claim every id: Text {
    has_lost_loan(db, (old boards).row(id), boards.row(id), borrower_id, at)
  }

  ids = boards.all().keys()
  for done, id in ids {
    invariant every other: Text {
      if ids[..done].has(other) {
        has_lost_loan(db, (old boards).row(other), boards.row(other), borrower_id, at)
      } else {
        identical(boards.row(other), (old boards).row(other))
      }
    }

    board = boards.get(id) else never
    if board.loan_of(borrower_id) is some(loan) {
      boards.put(id, after_canceling(db, board, loan, at))
    }
  }
}

spec fn has_lost_loan(
  db: State,
  old_board: Board?,
  new_board: Board?,
  borrower_id: Str,
  at: Moment,
) -> Bool {
  was = old_board else return new_board is none
  now = new_board else return false
  loan = was.loan_of(borrower_id) else return identical(now, was)
  is_canceled(db, was, now, loan, at)
}

// `board` is as it was with the loan still in line.
pub fn announce_canceling(edit db: State, edit tx: Tx, board_id: Str, board: Board, loan: Loan) {
  whose = if loan.borrower_id == tx.user_id { "their" } else { "{name_of(db, loan.borrower_id)}'s" }
  logbook.record(edit db, edit tx, board_id, "canceled {whose} loan")
  if loan.borrower_id != tx.user_id {
    notices.tell(edit db.outbox, edit tx, loan.borrower_id, Email {
      board_id,
      subject: "Your loan of {board.listing.name}",
      text: "{name_of(db, tx.user_id)} has canceled it.",
    })
  }

  if board.is_being_packed(db.today_for(board, tx.now)) and board.line[0] == loan {
    notices.tell(edit db.outbox, edit tx, board.reporter_id(), Email {
      board_id,
      subject: "Hold on to {board.listing.name}",
      text: "{name_of(db, loan.borrower_id)}'s loan has been canceled, so please don't mail it to them.",
    })
  }
}

// ## A holder's days

// Gives the holder more working days, within the same limits as any other request.
export mutation extend(
  user: User,
  edit db: State,
  edit tx: Tx,
  board_id: Text,
  seen: Seen<Revision>,
  days: LoanDays,
) {
  board = access.any_board(db, board_id)
  stay = access.stay_to_change(user, board, seen)
  access.check_not_retired(board)
  if board.is_missing { fail calls.invalid(Holdup.missing.sentence) }

  today = db.today_for(board, tx.now)
  if board.lateness(today) is some(behind) {
    fail calls.invalid("This board is {behind.text()}, so you can't add days. Please mail it.")
  }

  longer = stay.extended(days, today)
  if longer.week.count_after(today, longer.last_day) > board.listing.longest_loan {
    limit = working_days_text(board.listing.longest_loan)
    fail calls.invalid("You can have up to {limit} ahead of you.", field: "days")
  }

  var extended = Board { ..board, custody: :held(longer) }
  delays = count_delays(db, board, edit extended, none, tx.now, field: "days")
  notices.tell_delayed(edit db.outbox, edit tx, board_id, board, delays)
  db.boards.put(board_id, extended)
  logbook.record(edit db, edit tx, board_id, "added {working_days_text(days)}")
}

// ## A waiting loan's days

// Changes the working days of the user's own loan, which keeps its place in line. `seen` is the
// count of its saves that the page has heard of.
export mutation change_days(
  user: User,
  edit db: State,
  edit tx: Tx,
  board_id: Text,
  loan_id: Text,
  seen: Seen<Int>,
  days: LoanDays,
) {
  // What's saved is the number that the borrower gave.
  claim if succeeds {
    db.boards.row(board_id) is some(saved) and any own in saved.line {
      own.id == loan_id and own.borrower_id == user.id and own.days == days
    }
  }

  // A save that arrives late can't undo a newer one, whatever number that had.
  claim if succeeds {
    (old db).boards.row(board_id) is some(was)
      and db.boards.row(board_id) is some(saved)
      and any i, own in was.line {
        own.id == loan_id
          and saved.line[i].saves == own.saves + 1
          and (saved.line[i].days == own.days or seen.value == own.saves)
      }
  }

  board = access.any_board(db, board_id)
  place = access.own_place(user, board, loan_id)
  had = board.line[place].days

  // The same number is no error, but it still counts as the latest save.
  if days == had {
    db.boards.put(board_id, board.with_days_saved(place, days))
    return
  }

  access.check_heard_of_saves(board.line[place], seen)
  changed = if days < had {
    with_fewer_days(db, board, place, days, tx.now)
  } else {
    (longer, delays) = with_more_days(db, tx.members, board, place, days, tx.now)
    notices.tell_delayed(edit db.outbox, edit tx, board_id, board, delays)
    longer
  }

  db.boards.put(board_id, changed)
  logbook.record(edit db, edit tx, board_id, "went from {working_days_text(had)} to {days}")
}

fn with_fewer_days(db: State, board: Board, place: Size, days: LoanDays, now: Moment) -> Board {
  require place < board.line.size and days < board.line[place].days
  claim has_new_days(board, result, place, days) and not delay_rules.is_request(board, result)
  claim if has_one_loan_each(board) {
    delay_rules.frees_days(board, result)
      and delay_rules.is_repaid(db.plan_for(board, now), db.plan_for(result, now))
  }

  db.with_days_given_back(board, board.with_days_saved(place, days), now)
}

// More days are a request, so they have its limits. Also returns the delay to each loan.
fn with_more_days(
  db: State,
  accounts: Members,
  board: Board,
  place: Size,
  days: LoanDays,
  now: Moment,
) -> (Board, List<Int>) {
  require place < board.line.size and days > board.line[place].days
  claim if succeeds {
    has_new_days(board, result.0, place, days) and holdup_of(board, accounts) is none
  }

  claim if succeeds and has_one_loan_each(board) {
    delay_rules.is_request(board, result.0)
      and delay_rules.is_fair(db.plan_for(board, now), db.plan_for(result.0, now))
  }

  if holdup_of(board, accounts) is some(holdup) { fail calls.invalid(holdup.sentence) }
  if loans.length_refusal(board, days) is some(reason) { fail calls.invalid(reason) }

  var longer = board.with_days_saved(place, days)
  delays = count_delays(db, board, edit longer, place, now)
  prove if has_no_repeats(board.line) { not is_in_line_as_long(longer.line[place], board) }
  (longer, delays)
}

// What changing the days at `place` does to a board, as the proofs of `State.rules` need to know
// it.
spec fn has_new_days(was: Board, now: Board, place: Size, days: LoanDays) -> Bool {
  identical(now, Board { ..was, line: now.line })
    and now.line.size == was.line.size
    and (every i, loan in was.line {
      saves = now.line[i].saves
      if i == place {
        has_same_terms(Loan { ..loan, days, saves }, now.line[i]) and saves == loan.saves + 1
      } else {
        has_same_terms(loan, now.line[i])
      }
    })
    and if has_one_loan_each(was) { has_no_repeats(now.line) and keeps_order(was.line, now.line) }
}

// ## Fitting more days into the journey

// `longer` is `board` with more days for the loan at `own_place`, or if that's none, for its
// holder. Adds each loan's delay to its count there, and returns those delays. If anyone can't bear
// theirs, it fails, and the form shows why at `field`.
fn count_delays(
  db: State,
  board: Board,
  edit longer: Board,
  own_place: Size?,
  now: Moment,
  field: Str? = none,
) -> List<Int> {
  proved require delay_rules.is_lengthened(board.line, longer.line, own_place)
  claim if succeeds {
    identical(longer, Board { ..old longer, line: longer.line })
      and longer.line.size == old longer.line.size
      and every i, loan in old longer.line { has_same_terms(loan, longer.line[i]) }
  }

  claim if succeeds and has_no_repeats(board.line) {
    has_no_repeats(longer.line)
      and keeps_order(board.line, longer.line)
      and delay_rules.is_fair(db.plan_for(board, now), db.plan_for(longer, now))
  }

  (plan, later) = (db.plan_for(board, now), db.plan_for(longer, now))
  before = plan.visits()
  var after = later.visits()
  if own_place is some(place) {
    if board.line[place].finish_by is some(limit) and after[place].last_day > limit {
      fail calls.invalid("You'd miss your date to finish by.", field: field)
    }

    // A borrower's own extra days are no delay to them.
    after[place] = before[place]
  }

  if planner.harm_to(board.line, before, after) is some(obstacle) {
    fail calls.invalid(loans.explain(db, board, obstacle), field: field)
  }

  delays = planner.delays(before, after)
  longer.push_back(delays)
  proof delay_rules.more_days_are_fair(plan, later, own_place, Plan { ..later, line: longer.line })
  delays
}
