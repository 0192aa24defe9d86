import calls { Edit, Seen }
import test_tabs
import server/saved_state
import server/scenarios {
  Behavior, Checkpoint, TestClient, checkpoint, kill, last_as_reply, set_peer, set_peer_behavior,
  start, wait,
}
import ./amendments
import ./board { Listing }
import ./boards
import ./helpers/accounts { signed_in }
import ./helpers/collective {
  Cast, heron_with_ann, heron_with_bo, heron_with_line, list_board, member, set_up,
}
import ./helpers/dates { wait_until }
import ./helpers/deeds {
  agree_as, borrow, cancel_own, decline_as, extend_by, lose, mail, receive, say_back_as,
}
import ./helpers/inboxes { inbox }
import ./helpers/shown { holding, label_seen_by }
import ./main { play }
import ./missing

test "a holder is reminded once, two days before the board is due, even across a restart"
    with scenarios {
  play(() => {
    (heron, _) = heron_with_bo()
    borrow(member("Cy", "Asia"), heron, 5)
    since = checkpoint()
    wait(24h * 5)
    expect inbox("Bo", since).is_empty()
    wait(24h)
    kill()
    start([])
    wait(48h)
    expect inbox("Bo", since)
      == ["It's due in the mail to Cy on Tuesday 9 March. Their address is here:"]
  })
}

test "each end of a shipment hears from the other, whatever the board is called" with scenarios {
  play(() => {
    (steward, ann, bo) = (set_up(), member("Ann", "Europe"), member("Bo", "Asia"))
    id = list_board(steward, each("Heron", "Héron\r\nBcc: x@example.com"), "Ann")
    borrow(bo, id, 5)
    since = checkpoint()
    mail(ann, id)
    receive(bo, id)
    expect inbox("Bo", since) == ["Ann has mailed it. Please mark it received when it arrives."]
    expect inbox("Ann", since) == ["Bo has received it. Thank you for sending it on."]
  })
}

test "only those who are pushed back are told so" with scenarios {
  play(() => {
    (heron, _) = heron_with_ann()
    borrow(member("Bo", "Europe"), heron, 2)
    borrow(member("Cy", "Asia"), heron, 5)
    (di, since) = (member("Di", "Europe"), checkpoint())
    borrow(di, heron, 4)
    expect inbox("Cy", since)[0].contains("ends 7 days later") and inbox("Bo", since).is_empty()
  })
}

test "a canceled loan is told to its borrower, and to a holder who is packing for it"
    with scenarios {
  play(() => {
    (heron, ann) = heron_with_ann()
    borrow(member("Bo", "Europe"), heron, 2)
    since = checkpoint()
    signed_in("admin")
      .send(Server.amendments.cancel(heron, label_seen_by(ann, heron).value.loan_id))
    expect inbox("Bo", since) == ["Admin has canceled it."]
    expect inbox("Ann", since) == ["Bo's loan has been canceled, so please don't mail it to them."]
  })
}

// Marking a board sent is the one change that reads another's address and can queue mail.
test "a shipment's mail goes only to its recipient, and has no postal address" with scenarios {
  play(() => {
    (heron, ann) = heron_with_ann()
    for name in ["Bo", "Cy"] { borrow(member(name, "Europe"), heron, 2) }
    since = checkpoint()
    mail(ann, heron)
    for name in ["Ann", "Cy", "admin"] { expect inbox(name, since).is_empty() }
    sent = since.outgoing_calls("MAIL Bo@example.com")
    expect sent.size == 1 and not last_as_reply(sent).contains("Street")
  })
}

test "a parcel that's chased, lost and returned gives nobody an address or its tracking number"
    with scenarios, test_tabs {
  set_time_limit(2m)
  play(() => {
    (Cast { heron, ann, bo, di, sam, .. }, since) = (heron_with_line(), checkpoint())
    mail(ann, heron, tracking: "RR123")
    wait_until(13)
    lose(sam, heron)
    say_back_as(ann, heron)
    decline_as(bo, heron)
    say_back_as(ann, heron)
    for is_returned in [false, true] {
      if is_returned { agree_as(sam, heron) }
      for client in [di, sam] {
        for path in ["/", "/boards", "/boards/{heron}"] {
          tab = client.open_tab(path)
          expect tab.screen().contains("Heron") or (is_returned and path == "/")
          expect not has_secret(tab.screen())
          tab.close()
        }
      }
    }

    wait(2h)
    sent = since.outgoing_calls("MAIL")
    expect sent.size > 15
    for count in 1..=sent.size { expect not has_secret(last_as_reply(sent[..count]).body) }
  })
}

fn has_secret(text: Str) -> Bool { text.contains("Street") or text.contains("RR123") }

test "a member who keeps asking and canceling can't flood the holder with mail" with scenarios {
  play(() => {
    ((heron, ann), bo) = (heron_with_ann(), member("Bo", "Europe"))
    since = checkpoint()
    for _ in 0..50 {
      borrow(bo, heron, 5) catch _ { break }
      bo.send(Server.amendments.cancel(heron, label_seen_by(ann, heron).value.loan_id))
    }

    expect inbox("Ann", since).size == 20
  })
}

test "those in line are told when a holder adds days" with scenarios {
  play(() => {
    (heron, bo) = heron_with_bo()
    borrow(member("Cy", "Europe"), heron, 5)
    since = checkpoint()
    extend_by(bo, heron, 5)
    expect inbox("Cy", since)[0].contains("ends 7 days later")
  })
}

test "retiring a board cancels only the loans that the steward saw, and tells their borrowers"
    with scenarios {
  play(() => {
    ((heron, _), steward) = (heron_with_ann(), signed_in("admin"))
    borrow(member("Bo", "Europe"), heron, 5)
    expect steward.send(Server.boards.retire(heron, Seen.of(List<Text>()))) fails e
      and e.code == "changed_elsewhere"

    (line, since) = (steward.send(Server.boards.one(heron)).line, checkpoint())
    steward.send(Server.boards.retire(heron, Seen.of(line.map(stop => stop.id))))
    expect inbox("Bo", since) == ["Admin has canceled it."]
  })
}

// ## The order of a member's mail

fn subjects(name: Str, since: Checkpoint) -> List<Text> {
  since.outgoing_calls("MAIL {name}@example.com").map(sent => sent.header("subject"))
}

// The relay takes everyone else's mail. A status of 450 puts this off, and 550 is final.
fn refuse_mail_to(name: Str, status: Int) {
  refusal = Behavior { response: :status(status), path: "{name}@example.com" }
  set_peer_behavior("smtp", refusal, optional: true)
}

test "after an outage, a holder's last email is the one that says not to mail it" with scenarios {
  play(() => {
    ((heron, ann), bo) = (heron_with_ann(), member("Bo", "Europe"))
    borrow(bo, heron, 5)
    since = checkpoint()
    wait_until(1, time: 9h + 55m)
    set_peer("smtp", :down)
    wait_until(1, time: 10h + 10m)
    set_peer("smtp", :ok)
    wait(1m)
    cancel_own(bo, heron)
    wait(48h)
    expect subjects("Ann", since) == ["Time to pack Heron", "Hold on to Heron"]
    extend_by(ann, heron, 2)
    expect holding(ann, heron).days_left == 2
  })
}

test "after an outage, nobody is told that a board is missing once they know that it's found"
    with scenarios {
  play(() => {
    (Cast { heron, sam, .. }, since) = (heron_with_line(), checkpoint())
    (restarts, status_for_di) = (each(false, true), each(250, 450, 550))
    wait_until(1, time: 9h + 55m)
    set_peer("smtp", :down)
    wait(1m)
    lose(sam, heron)
    wait_until(1, time: 10h + 5m)
    if restarts {
      kill()
      start([])
    }

    wait_until(1, time: 10h + 10m)
    set_peer("smtp", :ok)
    if status_for_di != 250 { refuse_mail_to("Di", status_for_di) }
    wait(1m)
    sam.send(Server.missing.mark_found(heron))
    wait(15m)
    told: List<Text> = ["Heron is missing", "Heron has been found"]
    expect subjects("Ann", since) == [told[0], "Time to pack Heron", told[1]]
    for name in ["Bo", "Cy"] { expect subjects(name, since) == told }
    expect subjects("Di", since) == told.filter(_ => status_for_di == 250)
  })
}

type Relay = working | slow | hanging | down | putting_off_di | refusing_di
type Minutes = Int where 0 <= it <= 12
type Event = news(is_of_heron: Bool) | relay(Relay) | pause(Minutes) | restart

fn set_relay(relay: Relay) {
  set_peer("smtp", :ok, optional: true)
  match relay {
    :working => {}
    :slow => set_peer("smtp", :slow(5s), optional: true)
    :hanging => set_peer("smtp", :stall, optional: true)
    :down => set_peer("smtp", :down, optional: true)
    :putting_off_di => refuse_mail_to("Di", 450)
    :refusing_di => refuse_mail_to("Di", 550)
  }
}

// Emails a board's holder and its line, with `number` as the first word of the subject.
fn send_news(steward: TestClient, board_id: Str, number: Int) {
  board = steward.send(Server.boards.one(board_id))
  renamed = Listing { ..board.listing, name: "{number}" }
  _ = steward.send(Server.boards.update(board_id, Edit.of(board.listing, renamed)))
  if board.status is :missing {
    steward.send(Server.missing.mark_found(board_id))
  } else {
    lose(steward, board_id)
  }
}

// An email comes twice in a row if the server dies just as the relay takes it.
fn news_heard(name: Str, since: Checkpoint) -> List<Int> {
  var heard = List<Int>()
  for number in subjects(name, since).filter_map(subject => subject.cut(' ').0.to_int()) {
    if heard.last() != number { heard.push(number) }
  }

  heard
}

test "whatever the relay does, each member's mail comes in order, and only what it refuses is lost" (
  events: List<Event>,
) with scenarios {
  set_time_limit(5m)
  play(() => {
    Cast { heron, bo, di, sam, .. } = heron_with_line()
    wren = list_board(sam, "Wren", "Ann")
    for borrower in [bo, di] { borrow(borrower, wren, 5) }
    since = checkpoint()
    var sent = List<Int>()
    for number, event in events[..min(events.size, 30)] {
      match event {
        :news(is_of_heron) => {
          send_news(sam, if is_of_heron { heron } else { wren }, number)
          sent.push(number)
        }
        :relay(relay) => set_relay(relay)
        :pause(minutes) => wait(1m * minutes)
        :restart => {
          kill()
          start([])
        }
      }
    }

    set_relay(:putting_off_di)
    wait(1h)
    for name in ["Ann", "Bo"] { expect news_heard(name, since) == sent }
    set_relay(:working)
    wait(1h)
    heard = news_heard("Di", since)
    expect heard == sent.filter(it => heard.has(it) or not events.has(:relay(:refusing_di)))
  })
}

test "an email that can't be sent is dropped after three days, and holds up no other for longer"
    with scenarios {
  set_time_limit(2m)
  play(() => {
    (Cast { heron, sam, .. }, since) = (heron_with_line(), checkpoint())
    relay = each(Relay.down, :hanging, :putting_off_di)
    set_relay(relay)
    for number in 1..=3 { send_news(sam, heron, number) }
    wait_until(3)
    send_news(sam, heron, 4)
    wait_until(4, time: 10h)
    set_relay(:working)
    wait(15m)

    // A relay that hangs has taken each email, and just never says so.
    expect news_heard("Di", since) == [1, 2, 3, 4].filter(it => it == 4 or relay is :hanging)
  })
}

test "mail that an earlier release had queued is lined up, oldest first" {
  var db = State {}, tx = saved_state.fake_tx("", Moment.epoch())
  for subject in ["1", "2", "3"] {
    Notices {}.add(edit tx, "ann", Notice { user_id: "ann", board_id: "", subject, text: "" })
  }

  for _ in 0..2 {
    line_up_queued(edit db.outbox, edit tx, "ann")
    expect Notices {}.count_for(tx, "ann") == 1
    expect db.outbox.all().values().map(notice => notice.subject) == ["2", "3"]
  }
}
