import server/saved_state
import ./state { State }

test "mail that an earlier release had queued is lined up, oldest first" {
  var db = State {}, tx = saved_state.fake_tx("", Moment.epoch())
  for subject in ["1", "2", "3"] {
    Notices {}.add(edit tx, "ann", Notice { user_id: "ann", board_id: "", subject, text: "" })
  }

  for _ in 0..2 {
    line_up_queued(edit db.outbox, edit tx, "ann")
    expect Notices {}.count_for(tx, "ann") == 1
    expect db.outbox.all().values().map(notice => notice.subject) == ["2", "3"]
  }
}
