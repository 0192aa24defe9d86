// Proves that an address reaches only its owner, and whoever is mailing them a board. Nothing calls
// this code. main.stet claims that just four exports can look inside an address, and each of those
// is run twice here, with only that address changed.
import calls { Edit, Seen }
import server/backend { Now, Tx, User }
import ./board { Board }
import ./desk { duties_for }
import ./handover { Label, label_for }
import ./loan { Remark }
import ./profile { Profile }
import ./state { State }

spec fn differ_only_in_addresses(db: State, other: State) -> Bool {
  identical(other, State { ..db, addresses: other.addresses })
}

spec fn differ_only_for(owner_id: Text, db: State, other: State) -> Bool {
  differ_only_in_addresses(db, other) and other.addresses.differs_only_at(db.addresses, owner_id)
}

// This doesn't call access.stet, or a mistake there would change the rule along with the code.
fn is_mailing_to(db: State, user: User, board: Board, now: Moment, owner_id: Str) -> Bool {
  not board.is_retired and match board.custody {
    :held(stay) => {
      stay.holder_id == user.id
        and board.line.first()?.borrower_id == owner_id
        and db.today_for(board, now) >= stay.last_day - 1
    }
    :shipped(shipment) => shipment.sender_id == user.id and shipment.loan.borrower_id == owner_id
  }
}

// A refusal could give an address away too.
type Outcome<T, E> = replied(T) | refused(E)

fn outcome<T, E>(call: fn() -> T fails E) -> Outcome<T, E> {
  :replied(call() catch refusal { return :refused(refusal) })
}

// ## No reply depends on an address that its user may not see

pub fn desk_hides_address(
  db: State,
  other: State,
  user: User,
  now: Now,
  owner_id: Text,
) -> ProofOnly<Bool> fails nothing {
  proved require differ_only_for(owner_id, db, other)
  claim result

  boards = db.boards.all().to_list()
  if boards.any(((_, board)) => is_mailing_to(db, user, board, now, owner_id)) {
    return proof_only(true)
  }

  before = outcome(() => desk.mine(user, db, now))
  after = outcome(() => desk.mine(user, other, now))
  prove every row in boards {
    duties_for(db, user, row.0, row.1, now) == duties_for(other, user, row.0, row.1, now)
  } by {
    same_duties(db, other, user, row.0, row.1, now, owner_id)
  }

  proof_only(identical(before, after))
}

proof fn same_duties(
  db: State,
  other: State,
  user: User,
  id: Text,
  board: Board,
  now: Moment,
  owner_id: Text,
) {
  require differ_only_for(owner_id, db, other)
  require not is_mailing_to(db, user, board, now, owner_id)
  claim duties_for(db, user, id, board, now) == duties_for(other, user, id, board, now)

  prove label_for(db, user, board, now) == label_for(other, user, board, now)
}

pub fn profile_hides_address(db: State, other: State, user: User, owner_id: Text) -> ProofOnly<Bool>
    fails nothing {
  proved require differ_only_for(owner_id, db, other)
  claim result

  if user.id == owner_id { return proof_only(true) }
  before = outcome(() => profile.mine(user, db))
  after = outcome(() => profile.mine(user, other))
  proof_only(identical(before, after))
}

pub fn saving_hides_address(
  edit db: State,
  edit other: State,
  user: User,
  change: Edit<Profile?>,
  owner_id: Text,
) -> ProofOnly<Bool> fails nothing {
  proved require differ_only_for(owner_id, db, other)
  claim result

  if user.id == owner_id { return proof_only(true) }
  before = outcome(() => profile.save(user, edit db, change))
  after = outcome(() => profile.save(user, edit other, change))
  proof_only(identical(before, after) and differ_only_in_addresses(db, other))
}

pub fn sending_hides_address(
  edit db: State,
  edit other: State,
  edit tx: Tx,
  edit other_tx: Tx,
  user: User,
  board_id: Text,
  seen: Seen<Label>,
  tracking: Remark,
  owner_id: Text,
) -> ProofOnly<Bool> fails nothing {
  proved require identical(tx, other_tx)
  proved require differ_only_for(owner_id, db, other)
  claim result

  if db.boards.get(board_id) is some(board) and is_mailing_to(db, user, board, tx.now, owner_id) {
    return proof_only(true)
  }

  before = outcome(() => handover.mark_sent(user, edit db, edit tx, board_id, seen, tracking))
  after =
    outcome(() => handover.mark_sent(user, edit other, edit other_tx, board_id, seen, tracking))
  proof_only(identical(before, after))
}

// ## No change copies an address to another table
// These don't cover the email that's queued or in the outbox, which notices.tests looks at.

pub fn sending_copies_no_address(
  edit db: State,
  edit other: State,
  edit tx: Tx,
  edit other_tx: Tx,
  user: User,
  board_id: Text,
  labels: (Seen<Label>, Seen<Label>),
  tracking: Remark,
  owner_id: Text,
) -> ProofOnly<Bool> fails nothing {
  proved require identical(tx, other_tx)
  proved require differ_only_for(owner_id, db, other)
  claim result

  proof maps_go_by_entries()
  handover.mark_sent(user, edit db, edit tx, board_id, labels.0, tracking) catch _ {
    return proof_only(true)
  }

  handover.mark_sent(user, edit other, edit other_tx, board_id, labels.1, tracking) catch _ {
    return proof_only(true)
  }

  prove identical(db.boards, other.boards)
  prove identical(db.logbook, other.logbook)
  prove identical(db.warnings, other.warnings)
  prove identical(db.withheld, other.withheld)
  proof_only(identical(other, State { ..db, addresses: other.addresses, outbox: other.outbox }))
}

pub fn saving_copies_no_address(
  edit db: State,
  edit other: State,
  user: User,
  changes: (Edit<Profile?>, Edit<Profile?>),
  owner_id: Text,
) -> ProofOnly<Bool> fails nothing {
  proved require differ_only_for(owner_id, db, other)
  claim result

  first = profile.save(user, edit db, changes.0) catch _ { return proof_only(true) }
  second = profile.save(user, edit other, changes.1) catch _ { return proof_only(true) }
  proof_only(
    if first is some(one)
        and second is some(two)
        and one == Profile { ..two, address: one.address } {
      differ_only_in_addresses(db, other)
    }
  )
}
