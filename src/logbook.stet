// What has happened to each board.
import server/backend { Tx, User }
import server/store
import ./account { name_of }
import ./state { Entry, State, UserName }

pub fn record(edit db: State, edit tx: Tx, board_id: Str, deed: Str, remark: Str = "") {
  write(edit db.logbook, edit tx, db.names.get(tx.user_id), board_id, deed, remark)
}

// This isn't given the addresses, so privacy.stet's proofs needn't look inside it.
fn write(
  edit logbook: store.Table<(Text, Text), Entry>,
  edit tx: Tx,
  author_name: UserName?,
  board_id: Str,
  deed: Str,
  remark: Str,
) {
  entry = Entry { at: tx.now, author_id: tx.user_id, author_name, deed, remark }
  logbook.insert((board_id, tx.new_id()), entry)
}

pub data Line { key id: Text, at: Moment, text: Text, remark: Text }

// `next` is what to pass as `before` for the following page, if there is one.
pub data LogPage { lines: List<Line>, next: Text? }

const page_size = 12

export query newest(_user: User, db: State, board_id: Text, before: Text?) -> LogPage {
  newest_first = db.logbook.all().under(board_id).reversed()
  page = newest_first.page(before else "", page_size, (key, entry) => Line {
    id: key.1,
    at: entry.at,
    text: "{entry.author_name else name_of(db, entry.author_id)} {entry.deed}",
    remark: entry.remark,
  })

  LogPage { lines: page.items, next: page.next }
}
