// The stewards' list of boards that need them.
import fields
import unicode
import server/backend { Now, Staff }
import server/http
import server/members { Members }
import ./account { name_of }
import ./board { Board }
import ./chasing { first_chase }
import ./state { State, database, is_disabled }

// `part` is "Holder", "Sender" or "Recipient".
pub data Contact { key part: Text, name: Text, email: Text }

// `days` is 0 unless the board is overdue or late.
pub data StuckBoard { id: Text, name: Text, days: Int, reasons: List<Text>, people: List<Contact> }

pub StuckBoard is fields.Fields

// The most days come first, and ties go by name.
export query list(request: http.Request, _: Staff, now: Now) -> List<StuckBoard> {
  accounts = database.members()
  database.read(request, db => {
    all = db.boards.all()
      .to_list()
      .filter_map(((id, board)) => if_stuck(db, accounts, id, board, now))
    all.sorted_by(it => (-it.days, unicode.name_key(it.name)))
  })
}

fn if_stuck(db: State, accounts: Members, id: Str, board: Board, now: Moment) -> StuckBoard? {
  if board.is_retired { return none }
  var reasons = List<Text>()
  if board.is_missing { reasons.push("Missing") }
  if is_disabled(accounts, board.reporter_id()) {
    reasons.push("Held up, since {name_of(db, board.reporter_id())} is disabled")
  }

  if board.custody is :shipped(shipment) and shipment.is_said_back {
    reasons.push("Awaits an answer about a return")
  }

  lateness = board.lateness(db.today_for(board, now))
  days = lateness?.days else 0
  if days < first_chase and reasons.is_empty() { return none }
  if lateness is some(behind) { reasons.insert(0, behind.text()) }
  StuckBoard { id, name: board.listing.name, days, reasons, people: contacts(db, accounts, board) }
}

fn contacts(db: State, accounts: Members, board: Board) -> List<Contact> {
  match board.custody {
    :held(stay) => [contact(db, accounts, "Holder", stay.holder_id)]
    :shipped(shipment) => [
      contact(db, accounts, "Sender", shipment.sender_id),
      contact(db, accounts, "Recipient", shipment.loan.borrower_id),
    ]
  }
}

fn contact(db: State, accounts: Members, part: Str, user_id: Str) -> Contact {
  email = accounts.get(user_id)?.name else panic("only an unused invitation is ever removed")
  Contact { part, name: name_of(db, user_id), email }
}
