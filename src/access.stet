// Who may see and do what. Queries and mutations ask these functions, and don't test the user
// themselves.
import calls { Seen }
import server/backend { User }
import server/members { Members }
import server/private_rows
import ./board { Board, Revision, Shipment, Stay }
import ./loan { Loan }
import ./roles { Role }
import ./state { State, holdup_of }

// Every member may see every board.
pub fn any_board(db: State, id: Str) -> Board {
  db.boards.get(id) else fail calls.not_found("There's no such board.")
}

const retired_text = "This board has been retired."

pub fn check_not_retired(board: Board) {
  if board.is_retired { fail calls.invalid(retired_text) }
}

// That's years of loans. It bounds the work of a quote, which plans the whole line for each place.
const max_line_size = 100

// Returns why the user may not get in line for a board, or none if they may.
pub fn borrowing_refusal(db: State, accounts: Members, user: User, board: Board) -> Text? {
  if board.is_retired { return retired_text }
  if holdup_of(board, accounts) is some(holdup) { return holdup.sentence }
  if not db.homes.has(user.id) { return "Add your address to your account first." }
  if board.reporter_id() == user.id {
    return "It's with you, or on its way. You can ask again once you've mailed it on."
  }

  if board.custody is :shipped(shipment)
      and shipment.is_said_back
      and shipment.sender_id == user.id {
    return "You've said that it's back with you, so please wait for an answer."
  }

  if board.line.any(loan => loan.borrower_id == user.id) {
    return "You're already in line for this board."
  }

  if board.line.size >= max_line_size { return "The line for this board is full." }
  none
}

pub fn may_cancel(user: User, loan: Loan) -> Bool {
  loan.borrower_id == user.id or user.role >= Role.steward.rank()
}

const not_in_line = "That loan is no longer in line. It was canceled, or the board has been mailed."

pub fn loan_to_cancel(user: User, board: Board, id: Str) -> Loan {
  loan = board.line.first_where(it => it.id == id) else fail calls.invalid(not_in_line)
  if not may_cancel(user, loan) {
    fail calls.forbidden("Only its borrower or a steward can cancel a loan.")
  }

  loan
}

// Returns where the user's own loan is in line. Not even a steward may change another's days.
pub fn own_place(user: User, board: Board, loan_id: Str) -> Size {
  place = board.line.find_where(it => it.id == loan_id) else fail calls.invalid(not_in_line)
  if board.line[place].borrower_id != user.id {
    fail calls.forbidden("Only its borrower can change a loan's days.")
  }

  place
}

pub fn own_stay(user: User, board: Board) -> Stay {
  claim succeeds == (board.custody is :held(held) and held.holder_id == user.id)

  if board.custody is :held(stay) and stay.holder_id == user.id { return stay }
  fail calls.forbidden("This board isn't with you, and only its holder can do that.")
}

pub fn own_incoming(user: User, board: Board) -> Shipment {
  claim succeeds == (board.custody is :shipped(sent) and sent.loan.borrower_id == user.id)

  if board.custody is :shipped(shipment) and shipment.loan.borrower_id == user.id {
    return shipment
  }

  fail calls.forbidden("This board isn't in the mail to you, so you can't mark it received.")
}

pub fn own_outgoing(user: User, board: Board) -> Shipment {
  if board.custody is :shipped(shipment) and shipment.sender_id == user.id { return shipment }
  fail calls.forbidden("This board isn't in the mail from you.")
}

// ## Changing days
// A save can arrive late. So days are only changed from a page that has heard of their latest save.

const saved_elsewhere = "That didn't go through, since your days were saved from another page. Please check them and try again."

pub fn stay_to_change(user: User, board: Board, seen: Seen<Revision>) -> Stay {
  stay = own_stay(user, board)
  seen.check_unchanged(stay.revision(), message: saved_elsewhere)
  stay
}

pub fn check_heard_of_saves(loan: Loan, seen: Seen<Int>) {
  seen.check_unchanged(loan.saves, message: saved_elsewhere)
}

// ## Returns

pub fn parcel_to_take_back(user: User, board: Board) -> Shipment {
  shipment = own_outgoing(user, board)
  check_not_retired(board)

  // They'd come to hold a board that they're waiting for.
  if board.is_coming_to(user.id) {
    fail calls.invalid("You're in line for this board, so cancel that loan first.")
  }

  if shipment.is_said_back {
    fail calls.invalid("You've already said so. Please wait for an answer.")
  }

  shipment
}

pub fn may_answer(user: User, shipment: Shipment) -> Bool {
  user.id != shipment.sender_id
    and (user.id == shipment.loan.borrower_id or user.role >= Role.steward.rank())
}

pub fn parcel_to_answer_for(user: User, board: Board) -> Shipment {
  if board.custody is :shipped(shipment) and shipment.is_said_back and not board.is_retired {
    if may_answer(user, shipment) { return shipment }
    fail calls.forbidden("Only its recipient, or a steward who didn't send it, can answer.")
  }

  fail calls.invalid("Nobody is waiting for an answer about this board.")
}

// ## Addresses

// Returns the loan that the user is packing this board for or has mailed it to, with its address.
pub fn addressee(db: State, user: User, board: Board, now: Moment) -> (Loan, Text)? {
  // A holder has to wait until two days before the board is due in the mail.
  claim if result is some((shown, _)) {
    not board.is_retired and match board.custody {
      :held(held) => {
        held.holder_id == user.id
          and board.line.first() == shown
          and db.today_for(board, now) + 2 >= held.last_day + 1
      }
      :shipped(sent) => sent.sender_id == user.id and sent.loan == shown
    }
  }

  if board.is_retired { return none }
  loan = match board.custody {
    :held(stay) if stay.holder_id == user.id and board.is_being_packed(db.today_for(board, now)) =>
      board.line[0]
    :shipped(shipment) if shipment.sender_id == user.id => shipment.loan
    else => return none
  }

  stored = try db.addresses.get(loan.borrower_id)
  (loan, (try stored.read(private_rows.read_as(loan.borrower_id))).lines)
}

pub fn own_address(db: State, user: User) -> Text? {
  stored = try db.addresses.get(user.id)
  stored.read(private_rows.read_as(user.id))?.lines
}
