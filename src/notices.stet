// Email about loans. Weeks can pass between one step of a journey and the next, so nobody can be
// expected to keep checking the page.
import json { Json }
import server/backend { Tx }
import server/jobs
import server/store
import ../share/calendar { days_text }
import ./board { Board }

// Earlier releases saved no `told_at`. `once_key` is from `tell_once`.
pub data Notice {
  user_id: Text,
  board_id: Text,
  subject: Text,
  text: Text,
  told_at: Moment? = none,
  once_key: Text? = none,
}

pub Notice is Json { is_saved = true }

// A queue runs its jobs in any order, so it's given only one email at a time for each member. Their
// others wait here, by member and then in order.
pub type Outbox = store.Table<(Text, Text), Notice>

pub data Notices {}

pub Notices is jobs.Queue {
  name = "notices"
  Value = Notice
}

// The mail is only sent if this change is saved. Keep postal addresses out of it.
pub fn tell(
  edit outbox: Outbox,
  edit tx: Tx,
  user_id: Str,
  board_id: Str,
  subject: Str,
  text: Str,
) {
  line_up(edit outbox, edit tx, Notice { user_id, board_id, subject, text, told_at: tx.now })
}

// For an email that a member is only told once. If they're disabled before it has gone, `key` is
// put in `State.withheld`. Remove it from there when you tell them again.
pub fn tell_once(
  edit outbox: Outbox,
  edit tx: Tx,
  key: Str,
  user_id: Str,
  board_id: Str,
  subject: Str,
  text: Str,
) {
  notice = Notice { user_id, board_id, subject, text, told_at: tx.now, once_key: key }
  line_up(edit outbox, edit tx, notice)
}

pub fn line_up(edit outbox: Outbox, edit tx: Tx, notice: Notice) {
  if Notices {}.count_for(tx, notice.user_id) == 0 {
    Notices {}.add(edit tx, notice.user_id, notice)
  } else {
    outbox.insert((notice.user_id, tx.new_id()), notice)
  }
}

// Call this when a member's email has gone, or been given up.
pub fn queue_next(edit outbox: Outbox, edit tx: Tx, user_id: Str) {
  for (place, next) in outbox.all().under(user_id).limit(1).to_list() {
    outbox.remove(place)
    Notices {}.add(edit tx, user_id, next)
  }
}

// Tells each of them once, apart from whoever is making this change.
pub fn tell_each(
  edit outbox: Outbox,
  edit tx: Tx,
  user_ids: [Text],
  board_id: Str,
  subject: Str,
  text: Str,
) {
  for user_id in Set.of(user_ids) {
    if user_id != tx.user_id { tell(edit outbox, edit tx, user_id, board_id, subject, text) }
  }
}

// `delays` has a number of days for each loan in the board's line.
pub fn tell_delayed(edit outbox: Outbox, edit tx: Tx, board_id: Str, board: Board, delays: [Int]) {
  for i, days in delays {
    if days == 0 { continue }
    text = "To fit in another request, your loan now ends {days_text(days)} later. You keep all of your working days."
    tell(
      edit outbox,
      edit tx,
      board.line[i].borrower_id,
      board_id,
      "{board.listing.name} will reach you later",
      text,
    )
  }
}
