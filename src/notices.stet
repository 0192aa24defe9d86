// Email about loans. Weeks can pass between one step of a journey and the next, so nobody can be
// expected to keep checking the page.
//
// These functions take `db.outbox` and not all of `db`. They then can't read an address, so
// privacy.stet's proofs needn't look inside them, which would take far longer.
import json { Json }
import server/backend { Tx }
import server/jobs
import server/store
import ../share/calendar { days_text }
import ./board { Board }

// It ends with a link to its board. Keep postal addresses and tracking numbers out of it.
pub data Email { board_id: Text, subject: Text, text: Text }

// The mail is only sent if this change is saved.
pub fn tell(edit outbox: Outbox, edit tx: Tx, user_id: Str, email: Email) {
  line_up(edit outbox, edit tx, email.notice_for(user_id, tx.now))
}

// Each of them gets one copy, apart from whoever is making this change.
pub fn tell_each(edit outbox: Outbox, edit tx: Tx, user_ids: [Text], email: Email) {
  for user_id in Set.of(user_ids) {
    if user_id != tx.user_id { tell(edit outbox, edit tx, user_id, email) }
  }
}

// `delays` has a number of days for each loan in the board's line.
pub fn tell_delayed(edit outbox: Outbox, edit tx: Tx, board_id: Str, board: Board, delays: [Int]) {
  for i, days in delays {
    if days == 0 { continue }
    tell(edit outbox, edit tx, board.line[i].borrower_id, Email {
      board_id,
      subject: "{board.listing.name} will reach you later",
      text: "To fit in another request, your loan now ends {days_text(days)} later. You keep all of your working days.",
    })
  }
}

// ## Keeping each member's mail in order

// An email as it's saved. Earlier releases saved no `told_at`. `once_key` is from told_once.stet.
pub data Notice {
  user_id: Text,
  board_id: Text,
  subject: Text,
  text: Text,
  told_at: Moment? = none,
  once_key: Text? = none,
}

pub Notice is Json { is_saved = true }

pub fn Email.notice_for(self, user_id: Str, now: Moment) -> Notice {
  Notice { user_id, board_id: @board_id, subject: @subject, text: @text, told_at: now }
}

// A queue runs its jobs in any order, so it's given only one email at a time for each member. Their
// others wait here, by member and then in order.
pub type Outbox = store.Table<(Text, Text), Notice>

pub data Notices {}

pub Notices is jobs.Queue {
  name = "notices"
  Value = Notice
}

pub fn line_up(edit outbox: Outbox, edit tx: Tx, notice: Notice) {
  if Notices {}.count_for(tx, notice.user_id) == 0 {
    Notices {}.add(edit tx, notice.user_id, notice)
  } else {
    outbox.insert((notice.user_id, tx.new_id()), notice)
  }
}

// Call this when a member's email has gone, or been given up.
pub fn queue_next(edit outbox: Outbox, edit tx: Tx, user_id: Str) {
  for (place, next) in outbox.all().under(user_id).limit(1).to_list() {
    outbox.remove(place)
    Notices {}.add(edit tx, user_id, next)
  }
}
