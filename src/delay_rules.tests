import server/scenarios { checkpoint, wait }
import ./amendments
import ./boards
import ./helpers/accounts { set_disabled, signed_in }
import ./helpers/collective { heron_with_ann, member, set_trip }
import ./helpers/dates { april, march }
import ./helpers/deeds { borrow, borrow_by, cancel_own, extend_by, finish_as, mail, receive }
import ./helpers/inboxes { warning, warnings }
import ./helpers/shown { end_and_count, line_of, offer_for }
import ./main { play }

type Canceling = by_borrower | by_steward | by_disabling

test "a canceled request gives back its delay, whoever cancels it" with scenarios {
  play(() => {
    (heron, _) = heron_with_ann()
    (bo, cy, di) = (member("Bo", "Europe"), member("Cy", "Asia"), member("Di", "Europe"))
    borrow(bo, heron, 2)
    borrow(cy, heron, 5)
    expect end_and_count(cy, heron) == (march(23), 0)
    borrow(di, heron, 15)
    expect end_and_count(cy, heron) == (april(16), 24)

    match each(Canceling.by_borrower, :by_steward, :by_disabling) {
      :by_borrower => cancel_own(di, heron)
      :by_steward => {
        loan_id = di.send(Server.boards.one(heron)).line[1].id
        signed_in("admin").send(Server.amendments.cancel(heron, loan_id))
      }
      :by_disabling => {
        set_disabled("Di", true)
        set_disabled("Di", false)
      }
    }

    again = offer_for(signed_in("Di"), heron, 15)
    expect (again.after, again.added_travel, again.visit.last_day) == ("Bo", 2, march(29))
    expect end_and_count(cy, heron) == (march(23), 0)
  })
}

test "days are given back by a loan that didn't cause the delay, but never past zero"
    with scenarios {
  play(() => {
    (heron, _) = heron_with_ann()
    (bo, cy) = (member("Bo", "Europe"), member("Cy", "Asia"))
    borrow(bo, heron, 15)
    borrow(cy, heron, 5)
    expect end_and_count(cy, heron) == (april(9), 0)
    borrow(member("Di", "Europe"), heron, 4)
    expect end_and_count(cy, heron) == (april(19), 10)
    cancel_own(bo, heron)
    expect end_and_count(cy, heron) == (march(26), 0)
  })
}

test "a holder who says that they're done gives back the days that they added" with scenarios {
  play(() => {
    (heron, ann) = heron_with_ann()
    (bo, cy) = (member("Bo", "Europe"), member("Cy", "Asia"))
    borrow(bo, heron, 2)
    borrow(cy, heron, 5)
    mail(ann, heron)
    wait(48h)
    receive(bo, heron)
    expect end_and_count(cy, heron) == (march(23), 0)
    extend_by(bo, heron, 10)
    expect end_and_count(cy, heron) == (april(6), 14)
    finish_as(bo, heron)
    expect end_and_count(cy, heron) == (march(19), 0)
  })
}

// Cy's count is cleared, though Flo's request still has her ending 4 days later than she would.
test "a canceled shortcut adds nothing, and a later cancellation gives back all that's gained"
    with scenarios {
  play(() => {
    ((heron, _), steward) = (heron_with_ann(), signed_in("admin"))
    for region in ["Europe", "Asia"] { set_trip(steward, "America", region, 1) }
    (cy, di, ed) = (member("Cy", "Europe"), member("Di", "America"), member("Ed", "Asia"))
    borrow(member("Bo", "Europe"), heron, 2)
    borrow(cy, heron, 5)
    borrow_by(member("Flo", "Europe"), heron, 1, march(9))
    expect end_and_count(cy, heron) == (march(19), 4)

    borrow_by(di, heron, 1, march(13))
    borrow_by(ed, heron, 1, march(17))
    expect end_and_count(cy, heron) == (april(2), 18)
    cancel_own(di, heron)
    expect end_and_count(cy, heron) == (april(9), 18)
    cancel_own(ed, heron)
    expect end_and_count(cy, heron) == (march(19), 0)
  })
}

test "a canceled shortcut can cost someone their date, once another has used the days it saved"
    with scenarios {
  play(() => {
    ((heron, _), steward) = (heron_with_ann(), signed_in("admin"))
    for region in ["Europe", "Asia"] { set_trip(steward, "America", region, 1) }
    (cy, ed, since) = (member("Cy", "Asia"), member("Ed", "America"), checkpoint())
    borrow(member("Bo", "Europe"), heron, 5)
    borrow_by(cy, heron, 5, march(26))
    borrow(ed, heron, 1)
    expect end_and_count(cy, heron).0 == march(24)
    borrow(member("Di", "Europe"), heron, 1)
    cancel_own(ed, heron)
    expect line_of(heron) == ["Bo", "Di", "Cy"] and end_and_count(cy, heron) == (april(2), 2)
    wait(48h)
    expect warnings("Cy", since) == [warning("Friday 26 March", "Friday 2 April")]
  })
}
