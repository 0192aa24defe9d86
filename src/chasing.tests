import server/scenarios { checkpoint, kill, start }
import ./helpers/accounts { appoint, set_disabled }
import ./helpers/collective { Cast, heron_with_ann, heron_with_line, member, settle }
import ./helpers/dates { wait_until }
import ./helpers/deeds { borrow, cancel_own, mail, retire }
import ./helpers/inboxes { chases, inbox }
import ./main { play }

fn overdue(days: Int) -> Text { "Ann has yet to mark it sent, and it's {days} days overdue." }

fn late(days: Int) -> Text {
  "Bo has yet to receive it from Ann, and it's {days} days late."
}

test "a holder is chased weekly from day 3, and stewards from day 10, once each across a restart"
    with scenarios {
  play(() => {
    _ = heron_with_line()
    for day in 2..=19 {
      since = checkpoint()
      wait_until(day)
      expect chases("Ann", since) == [overdue(day - 1)].filter(_ => day is 4 | 11 | 18)
      for steward in ["Sam", "admin"] {
        expect chases(steward, since) == [overdue(day - 1)].filter(_ => day is 11 | 18)
      }

      expect inbox("Bo", since).is_empty()
      later = checkpoint()
      if day == 11 {
        kill()
        start([])
      }

      wait_until(day, time: 23h + 58m)
      for name in ["Ann", "Sam", "admin", "Bo"] { expect chases(name, later).is_empty() }
    }
  })
}

test "a server that was down for two chases sends one as it starts" with scenarios {
  play(() => {
    _ = heron_with_line()
    since = checkpoint()
    wait_until(3)
    kill()
    wait_until(12, time: 9h + 10m)
    start([])
    for name in ["Ann", "Sam"] { expect chases(name, since) == [overdue(11)] }
    wait_until(18)
    for name in ["Ann", "Sam"] { expect chases(name, since) == [overdue(11), overdue(17)] }
  })
}

test "both ends of a late parcel are chased, and a steward at one end only once" with scenarios {
  play(() => {
    Cast { heron, ann, .. } = heron_with_line()
    if each(false, true) { appoint("Ann") }
    mail(ann, heron)
    since = checkpoint()
    wait_until(6)
    for name in ["Ann", "Bo"] { expect chases(name, since) == [late(3)] }
    wait_until(13)
    for name in ["Ann", "Bo"] { expect chases(name, since) == [late(3), late(10)] }
    expect chases("Sam", since) == [late(10)] and chases("Di", since).is_empty()
  })
}

test "a chase goes by the board's own midnight" with scenarios {
  play(() => {
    ((heron, ann), bo) = (heron_with_ann(), member("Bo", "Europe"))
    (zone, midnight) =
      each(("Pacific/Auckland", 11h), ("Asia/Kathmandu", 18h + 15m), ("America/Los_Angeles", 32h))
    settle(ann, "Europe", time_zone: zone)
    borrow(bo, heron, 5)
    since = checkpoint()
    wait_until(3, time: midnight - 1m)
    expect chases("Ann", since).is_empty()
    wait_until(3, time: midnight + 119m)
    expect chases("Ann", since) == [overdue(3)]
  })
}

test "nobody is chased for a board that's idle or retired" with scenarios {
  play(() => {
    Cast { heron, ann, bo, cy, di, sam } = heron_with_line()
    if each(false, true) {
      mail(ann, heron)
      retire(sam, heron)
    } else {
      for borrower in [bo, cy, di] { cancel_own(borrower, heron) }
    }

    since = checkpoint()
    wait_until(14)
    for name in ["Ann", "Bo", "Sam"] { expect chases(name, since).is_empty() }
  })
}

test "stewards are chased for a board whose holder is disabled" with scenarios {
  play(() => {
    _ = heron_with_line()
    set_disabled("Ann", true)
    since = checkpoint()
    wait_until(11)
    expect chases("Sam", since) == [overdue(10)] and inbox("Ann", since).is_empty()
  })
}

test "a chase isn't repeated when cancellations move the mailing day and move it back"
    with scenarios {
  play(() => {
    ((heron, _), since) = (heron_with_ann(), checkpoint())
    (bo, cy, di) = (member("Bo", "Europe"), member("Cy", "Asia"), member("Di", "Europe"))
    for borrower in [bo, cy] { borrow(borrower, heron, 5) }
    wait_until(5)
    borrow(di, heron, 3)
    cancel_own(bo, heron)

    // It's now due from when Di asked, and without her from when Cy did.
    wait_until(8)
    cancel_own(di, heron)
    wait_until(11)
    expect chases("Ann", since) == [overdue(3), overdue(3), overdue(10)]
  })
}
