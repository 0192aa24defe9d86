// What has happened to each board.
import server/backend { Tx, User }
import ./account { name_of }
import ./state { Entry, State }

pub fn record(edit db: State, edit tx: Tx, board_id: Str, deed: Str, remark: Str = "") {
  author_name = db.names.get(tx.user_id)
  entry = Entry { at: tx.now, author_id: tx.user_id, author_name, deed, remark }
  db.logbook.insert((board_id, tx.new_id()), entry)
}

pub data Line { key id: Text, at: Moment, text: Text, remark: Text }

// `next` is what to pass as `before` for the following page, if there is one.
pub data LogPage { lines: List<Line>, next: Text? }

const page_size = 12

export query newest(_user: User, db: State, board_id: Text, before: Text?) -> LogPage {
  newest_first = db.logbook.all().under(board_id).reversed()
  page = newest_first.page(before else "", page_size, (key, entry) => Line {
    id: key.1,
    at: entry.at,
    text: "{entry.author_name else name_of(db, entry.author_id)} {entry.deed}",
    remark: entry.remark,
  })

  LogPage { lines: page.items, next: page.next }
}
