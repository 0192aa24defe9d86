import calls { Seen }
import test_tabs
import server/scenarios { checkpoint, kill, last_as_reply, start, wait }
import ./amendments
import ./boards
import ./helpers/accounts { signed_in }
import ./helpers/collective {
  Cast, heron_with_ann, heron_with_bo, heron_with_line, list_board, member, set_up,
}
import ./helpers/dates { wait_until }
import ./helpers/deeds { agree_as, borrow, decline_as, extend_by, lose, mail, receive, say_back_as }
import ./helpers/inboxes { inbox }
import ./helpers/shown { label_seen_by }
import ./main { play }

test "a holder is reminded once, two days before the board is due, even across a restart"
    with scenarios {
  play(() => {
    (heron, _) = heron_with_bo()
    borrow(member("Cy", "Asia"), heron, 5)
    since = checkpoint()
    wait(24h * 5)
    expect inbox("Bo", since).is_empty()
    wait(24h)
    kill()
    start([])
    wait(48h)
    expect inbox("Bo", since)
      == ["It's due in the mail to Cy on Tuesday 9 March. Their address is here:"]
  })
}

test "each end of a shipment hears from the other, whatever the board is called" with scenarios {
  play(() => {
    (steward, ann, bo) = (set_up(), member("Ann", "Europe"), member("Bo", "Asia"))
    id = list_board(steward, each("Heron", "Héron\r\nBcc: x@example.com"), "Ann")
    borrow(bo, id, 5)
    since = checkpoint()
    mail(ann, id)
    receive(bo, id)
    expect inbox("Bo", since) == ["Ann has mailed it. Please mark it received when it arrives."]
    expect inbox("Ann", since) == ["Bo has received it. Thank you for sending it on."]
  })
}

test "only those who are pushed back are told so" with scenarios {
  play(() => {
    (heron, _) = heron_with_ann()
    borrow(member("Bo", "Europe"), heron, 2)
    borrow(member("Cy", "Asia"), heron, 5)
    (di, since) = (member("Di", "Europe"), checkpoint())
    borrow(di, heron, 4)
    expect inbox("Cy", since)[0].contains("ends 7 days later") and inbox("Bo", since).is_empty()
  })
}

test "a canceled loan is told to its borrower, and to a holder who is packing for it"
    with scenarios {
  play(() => {
    (heron, ann) = heron_with_ann()
    borrow(member("Bo", "Europe"), heron, 2)
    since = checkpoint()
    signed_in("admin")
      .send(Server.amendments.cancel(heron, label_seen_by(ann, heron).value.loan_id))
    expect inbox("Bo", since) == ["Admin has canceled it."]
    expect inbox("Ann", since) == ["Bo's loan has been canceled, so please don't mail it to them."]
  })
}

// Marking a board sent is the one change that reads another's address and can queue mail.
test "a shipment's mail goes only to its recipient, and has no postal address" with scenarios {
  play(() => {
    (heron, ann) = heron_with_ann()
    for name in ["Bo", "Cy"] { borrow(member(name, "Europe"), heron, 2) }
    since = checkpoint()
    mail(ann, heron)
    for name in ["Ann", "Cy", "admin"] { expect inbox(name, since).is_empty() }
    sent = since.outgoing_calls("MAIL Bo@example.com")
    expect sent.size == 1 and not last_as_reply(sent).contains("Street")
  })
}

test "a parcel that's chased, lost and returned gives nobody an address or its tracking number"
    with scenarios, test_tabs {
  set_time_limit(2m)
  play(() => {
    (Cast { heron, ann, bo, di, sam, .. }, since) = (heron_with_line(), checkpoint())
    mail(ann, heron, tracking: "RR123")
    wait_until(13)
    lose(sam, heron)
    say_back_as(ann, heron)
    decline_as(bo, heron)
    say_back_as(ann, heron)
    for is_returned in [false, true] {
      if is_returned { agree_as(sam, heron) }
      for client in [di, sam] {
        for path in ["/", "/boards", "/boards/{heron}"] {
          tab = client.open_tab(path)
          expect tab.screen().contains("Heron") or (is_returned and path == "/")
          expect not has_secret(tab.screen())
          tab.close()
        }
      }
    }

    wait(2h)
    sent = since.outgoing_calls("MAIL")
    expect sent.size > 15
    for count in 1..=sent.size { expect not has_secret(last_as_reply(sent[..count]).body) }
  })
}

fn has_secret(text: Str) -> Bool { text.contains("Street") or text.contains("RR123") }

test "a member who keeps asking and canceling can't flood the holder with mail" with scenarios {
  play(() => {
    ((heron, ann), bo) = (heron_with_ann(), member("Bo", "Europe"))
    since = checkpoint()
    for _ in 0..50 {
      borrow(bo, heron, 5) catch _ { break }
      bo.send(Server.amendments.cancel(heron, label_seen_by(ann, heron).value.loan_id))
    }

    expect inbox("Ann", since).size == 20
  })
}

test "those in line are told when a holder adds days" with scenarios {
  play(() => {
    (heron, bo) = heron_with_bo()
    borrow(member("Cy", "Europe"), heron, 5)
    since = checkpoint()
    extend_by(bo, heron, 5)
    expect inbox("Cy", since)[0].contains("ends 7 days later")
  })
}

test "retiring a board cancels only the loans that the steward saw, and tells their borrowers"
    with scenarios {
  play(() => {
    ((heron, _), steward) = (heron_with_ann(), signed_in("admin"))
    borrow(member("Bo", "Europe"), heron, 5)
    expect steward.send(Server.boards.retire(heron, Seen.of(List<Text>()))) fails e
      and e.code == "changed_elsewhere"

    (line, since) = (steward.send(Server.boards.one(heron)).line, checkpoint())
    steward.send(Server.boards.retire(heron, Seen.of(line.map(stop => stop.id))))
    expect inbox("Bo", since) == ["Admin has canceled it."]
  })
}
