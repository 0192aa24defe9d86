// The order of a member's mail, whatever the relay does.
import calls { Edit }
import server/scenarios {
  Behavior, Checkpoint, TestClient, checkpoint, kill, set_peer, set_peer_behavior, start, wait,
}
import ./board { Listing }
import ./boards
import ./helpers/collective { Cast, heron_with_ann, heron_with_line, list_board, member }
import ./helpers/dates { wait_until }
import ./helpers/deeds { borrow, cancel_own, extend_by, lose }
import ./helpers/shown { holding }
import ./main { play }
import ./missing

fn subjects(name: Str, since: Checkpoint) -> List<Text> {
  since.outgoing_calls("MAIL {name}@example.com").map(sent => sent.header("subject"))
}

// The relay takes everyone else's mail. A status of 450 puts this off, and 550 is final.
fn refuse_mail_to(name: Str, status: Int) {
  refusal = Behavior { response: :status(status), path: "{name}@example.com" }
  set_peer_behavior("smtp", refusal, optional: true)
}

test "after an outage, a holder's last email is the one that says not to mail it" with scenarios {
  play(() => {
    ((heron, ann), bo) = (heron_with_ann(), member("Bo", "Europe"))
    borrow(bo, heron, 5)
    since = checkpoint()
    wait_until(1, time: 9h + 55m)
    set_peer("smtp", :down)
    wait_until(1, time: 10h + 10m)
    set_peer("smtp", :ok)
    wait(1m)
    cancel_own(bo, heron)
    wait(48h)
    expect subjects("Ann", since) == ["Time to pack Heron", "Hold on to Heron"]
    extend_by(ann, heron, 2)
    expect holding(ann, heron).days_left == 2
  })
}

test "after an outage, nobody is told that a board is missing once they know that it's found"
    with scenarios {
  play(() => {
    (Cast { heron, sam, .. }, since) = (heron_with_line(), checkpoint())
    (restarts, status_for_di) = (each(false, true), each(250, 450, 550))
    wait_until(1, time: 9h + 55m)
    set_peer("smtp", :down)
    wait(1m)
    lose(sam, heron)
    wait_until(1, time: 10h + 5m)
    if restarts {
      kill()
      start([])
    }

    wait_until(1, time: 10h + 10m)
    set_peer("smtp", :ok)
    if status_for_di != 250 { refuse_mail_to("Di", status_for_di) }
    wait(1m)
    sam.send(Server.missing.mark_found(heron))
    wait(15m)
    told: List<Text> = ["Heron is missing", "Heron has been found"]
    expect subjects("Ann", since) == [told[0], "Time to pack Heron", told[1]]
    for name in ["Bo", "Cy"] { expect subjects(name, since) == told }
    expect subjects("Di", since) == told.filter(_ => status_for_di == 250)
  })
}

type Relay = working | slow | hanging | down | putting_off_di | refusing_di
type Minutes = Int where 0 <= it <= 12
type Event = news(is_of_heron: Bool) | relay(Relay) | pause(Minutes) | restart

fn set_relay(relay: Relay) {
  set_peer("smtp", :ok, optional: true)
  match relay {
    :working => {}
    :slow => set_peer("smtp", :slow(5s), optional: true)
    :hanging => set_peer("smtp", :stall, optional: true)
    :down => set_peer("smtp", :down, optional: true)
    :putting_off_di => refuse_mail_to("Di", 450)
    :refusing_di => refuse_mail_to("Di", 550)
  }
}

// Emails a board's holder and its line, with `number` as the first word of the subject.
fn send_news(steward: TestClient, board_id: Str, number: Int) {
  board = steward.send(Server.boards.one(board_id))
  renamed = Listing { ..board.listing, name: "{number}" }
  _ = steward.send(Server.boards.update(board_id, Edit.of(board.listing, renamed)))
  if board.status is :missing {
    steward.send(Server.missing.mark_found(board_id))
  } else {
    lose(steward, board_id)
  }
}

// An email comes twice in a row if the server dies just as the relay takes it.
fn news_heard(name: Str, since: Checkpoint) -> List<Int> {
  var heard = List<Int>()
  for number in subjects(name, since).filter_map(subject => subject.cut(' ').0.to_int()) {
    if heard.last() != number { heard.push(number) }
  }

  heard
}

test "whatever the relay does, each member's mail comes in order, and only what it refuses is lost" (
  events: List<Event>,
) with scenarios {
  set_time_limit(5m)
  play(() => {
    Cast { heron, bo, di, sam, .. } = heron_with_line()
    wren = list_board(sam, "Wren", "Ann")
    for borrower in [bo, di] { borrow(borrower, wren, 5) }
    since = checkpoint()
    var sent = List<Int>()
    for number, event in events[..min(events.size, 30)] {
      match event {
        :news(is_of_heron) => {
          send_news(sam, if is_of_heron { heron } else { wren }, number)
          sent.push(number)
        }
        :relay(relay) => set_relay(relay)
        :pause(minutes) => wait(1m * minutes)
        :restart => {
          kill()
          start([])
        }
      }
    }

    set_relay(:putting_off_di)
    wait(1h)
    for name in ["Ann", "Bo"] { expect news_heard(name, since) == sent }
    set_relay(:working)
    wait(1h)
    heard = news_heard("Di", since)
    expect heard == sent.filter(it => heard.has(it) or not events.has(:relay(:refusing_di)))
  })
}

test "an email that can't be sent is dropped after three days, and holds up no other for longer"
    with scenarios {
  set_time_limit(2m)
  play(() => {
    (Cast { heron, sam, .. }, since) = (heron_with_line(), checkpoint())
    relay = each(Relay.down, :hanging, :putting_off_di)
    set_relay(relay)
    for number in 1..=3 { send_news(sam, heron, number) }
    wait_until(3)
    send_news(sam, heron, 4)
    wait_until(4, time: 10h)
    set_relay(:working)
    wait(15m)

    // A relay that hangs has taken each email, and just never says so.
    expect news_heard("Di", since) == [1, 2, 3, 4].filter(it => it == 4 or relay is :hanging)
  })
}
