// Chases a board that's overdue, or late in the mail.
import server/backend { Tx }
import server/jobs
import ../share/lateness { Lateness }
import ./account { name_of }
import ./board { Board }
import ./notices { Email }
import ./roles { Role }
import ./state { State, database }

pub const first_chase = 3
const days_between_chases = 7
const first_chase_of_stewards = 10

// Every hour, since each board has its own midnight.
pub fn watch_boards() { jobs.every(database, "chases", 1h, chase_boards) }

// Returns the last of days 3, 10, 17 and so on that a board has reached.
fn latest_chase(days_behind: Int) -> Int? {
  claim (result is none) == (days_behind < 3)
  claim if result is some(day) { day % 7 == 3 and day <= days_behind < day + 7 }

  if days_behind < first_chase { return none }
  days_behind - (days_behind - first_chase) % days_between_chases
}

fn chase_boards(edit db: State, edit tx: Tx) {
  for (board_id, board) in db.boards.all().to_list() {
    if board.is_missing { continue }
    lateness = board.lateness(db.today_for(board, tx.now)) else continue
    day = latest_chase(lateness.days) else continue
    key = (copy board_id, lateness.due_on)
    if db.chases.get(key) is some(last) and last >= day { continue }

    db.chases.put(key, day)
    send_chase(edit db, edit tx, board_id, board, lateness, day >= first_chase_of_stewards)
  }
}

fn send_chase(
  edit db: State,
  edit tx: Tx,
  board_id: Str,
  board: Board,
  lateness: Lateness,
  is_for_stewards: Bool,
) {
  var user_ids = board.party_ids()
  if is_for_stewards {
    stewards = tx.members.list().items.filter(member => member.role >= Role.steward.rank())
    user_ids.append(stewards.map(steward => steward.id))
  }

  reporter = name_of(db, board.reporter_id())
  text = match board.custody {
    :held(_) => "{reporter} has yet to mark it sent, and it's {lateness.text()}."
    :shipped(shipment) => "{reporter} has yet to receive it from {name_of(db, shipment.sender_id)}, and it's {lateness.text()}."
  }

  subject = "{board.listing.name} is {lateness.text()}"
  notices.tell_each(edit db.outbox, edit tx, user_ids, Email { board_id, subject, text })
}
