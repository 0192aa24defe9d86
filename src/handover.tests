import tasks
import server/scenarios { wait }
import ./boards
import ./helpers/accounts { signed_in }
import ./helpers/collective { heron_with_ann, heron_with_bo, member }
import ./helpers/dates { march }
import ./helpers/deeds { borrow, mail, receive }
import ./helpers/shown { days_seen_by, holding, label_seen_by, line_of }
import ./main { play }

test "a parcel that's a week late costs nobody a working day" with scenarios {
  play(() => {
    (heron, ann) = heron_with_ann()
    bo = member("Bo", "Europe")
    borrow(bo, heron, 5)
    borrow(member("Cy", "America"), heron, 3)
    mail(ann, heron)
    wait(24h * 9)

    late = bo.send(Server.boards.one(heron))
    expect late.status is :late_in_transit and late.current.last_day == march(17)
    expect late.line[0].arrives_on == march(25) and late.line[0].last_day == march(30)
    receive(bo, heron)
    expect holding(bo, heron).days_left == 5 and holding(bo, heron).mail_on == march(18)
  })
}

test "the day of arrival goes by the recipient's own calendar" with scenarios {
  play(() => {
    (heron, ann) = heron_with_ann()
    (zone, last_day) = each(("Pacific/Auckland", 3), ("America/Los_Angeles", 2))
    bo = member("Bo", "Asia", zone)
    borrow(bo, heron, 1)
    mail(ann, heron)
    wait(12h)  // It's now Tuesday in Auckland.
    receive(bo, heron)
    expect holding(bo, heron).last_day == march(last_day)
  })
}

test "only the holder marks a board sent, and only the recipient received" with scenarios {
  play(() => {
    (heron, ann) = heron_with_ann()
    (bo, cy, steward) = (member("Bo", "Europe"), member("Cy", "Europe"), signed_in("admin"))
    borrow(bo, heron, 5)
    borrow(cy, heron, 5)
    sending = Server.handover.mark_sent(heron, label_seen_by(ann, heron), "")
    for other in [bo, cy, steward] { expect other.send(sending) fails e and e.kind is :forbidden }
    expect receive(bo, heron) fails e and e.kind is :forbidden

    ann.send(sending)
    expect ann.send(sending) fails e and e.kind is :forbidden
    expect bo.send(Server.handover.set_tracking(heron, Edit.of("", "X"))) fails e
      and e.kind is :forbidden
    for other in [ann, cy, steward] {
      expect receive(other, heron) fails e and e.kind is :forbidden
    }

    receive(bo, heron)
    expect receive(bo, heron) fails e and e.kind is :forbidden
  })
}

test "a holder can send a board early, once they've said that they're done" with scenarios {
  play(() => {
    ((heron, bo), cy) = (heron_with_bo(), member("Cy", "Asia"))
    borrow(cy, heron, 5)
    guess = Seen.of(Label { loan_id: "", person: "Cy", address: "" })
    expect bo.send(Server.handover.mark_sent(heron, guess, "")) fails e
      and e.message.contains("isn't due in the mail yet")

    finishing = Server.handover.finish(heron, days_seen_by(bo, heron))
    expect cy.send(finishing) fails e and e.kind is :forbidden
    bo.send(finishing)
    expect bo.send(Server.handover.mark_sent(heron, guess, "")) fails e
      and e.code == "changed_elsewhere"

    // Di is nearer, but Bo has been given Cy's address.
    borrow(member("Di", "Europe"), heron, 1)
    mail(bo, heron)
    expect line_of(heron) == ["Di"]
  })
}

test "a board that's marked sent from two devices at once is in one shipment" with scenarios {
  play(() => {
    (heron, ann) = heron_with_ann()
    for name in ["Bo", "Cy"] { borrow(member(name, "Europe"), heron, 5) }
    sending = Server.handover.mark_sent(heron, label_seen_by(ann, heron), "")
    replies = simulate(only: [], () => tasks.map_index(2, _ => ann.post_call(sending)))
    expect replies.count(reply => reply.status() == 200) == 1 and line_of(heron) == ["Cy"]
  })
}

test "a board is sent once, even if the server crashes or its disk fails" with scenarios {
  set_time_limit(2m)
  play(() => {
    (heron, ann) = heron_with_ann()
    for name in ["Bo", "Cy"] { borrow(member(name, "Europe"), heron, 5) }
    sending = Server.handover.mark_sent(heron, label_seen_by(ann, heron), "")
    same_call = ann.with_header("idempotency-key", "first-parcel")
    _ = simulate(() => same_call.post_call(sending))
    same_call.send(sending)
    shown = ann.send(Server.boards.one(heron))
    expect shown.status is :in_transit and shown.current.person == "Bo" and shown.line.size == 1
  })
}

test "a parcel is dated by the day that it's sent, and not the day that it was due" with scenarios {
  play(() => {
    (heron, bo) = heron_with_bo()
    borrow(member("Cy", "America"), heron, 5)
    day = each(7, 12)
    wait(24h * (day - 1))
    mail(bo, heron)
    parcel = bo.send(Server.boards.one(heron)).current
    expect parcel.mailed_on == march(day) and parcel.arrives_on == march(day + 7)
  })
}
