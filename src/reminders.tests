import zone
import server/scenarios { Checkpoint, TestClient, checkpoint, kill, set_peer, start, wait }
import ../share/calendar { Day, date_of }
import ./boards
import ./helpers/accounts { set_disabled, signed_in }
import ./helpers/collective {
  Cast, heron_with_ann, heron_with_line, list_board, member, set_trip, settle,
}
import ./helpers/dates { april, march, wait_until }
import ./helpers/deeds {
  agree_as, borrow, borrow_by, cancel_own, mail, receive, retire, say_back_as,
}
import ./helpers/inboxes { inbox, warning, warnings }
import ./helpers/shown { end_and_count, line_of, offer_for }
import ./main { play }
import ./shipping { ShippingDays }

test "a borrower is told once that a late holder will make them miss their date" with scenarios {
  play(() => {
    ((heron, _), bo) = (heron_with_ann(), member("Bo", "Europe"))
    borrow_by(bo, heron, 5, march(12))
    since = checkpoint()
    wait(24h * 4 + 14h)
    expect end_and_count(bo, heron) == (march(12), 0) and inbox("Bo", since).is_empty()

    wait(2h + 59m)
    told = [warning("Friday 12 March", "Monday 15 March")]
    expect inbox("Bo", since) == told
    kill()
    start([])
    wait(24h * 7)
    expect inbox("Bo", since) == told and line_of(heron) == ["Bo"]
  })
}

// Europe to Asia takes 20 days, so Di's stop in America is a shortcut to Cy. Returns the board's
// id, Ann, Bo, Di and Cy.
fn heron_with_shortcut() -> (Text, TestClient, TestClient, TestClient, TestClient) {
  ((heron, ann), steward) = (heron_with_ann(), signed_in("admin"))
  set_trip(steward, "Europe", "Asia", 20)
  for region in ["Europe", "Asia"] { set_trip(steward, "America", region, 2) }
  (bo, di, cy) = (member("Bo", "Europe"), member("Di", "America"), member("Cy", "Asia"))
  borrow(bo, heron, 2)
  borrow(di, heron, 1)
  borrow_by(cy, heron, 5, march(22))
  (heron, ann, bo, di, cy)
}

test "a borrower is told once that a canceled shortcut will make them miss their date"
    with scenarios {
  play(() => {
    (heron, _, _, di, cy) = heron_with_shortcut()
    expect end_and_count(cy, heron) == (march(19), 0)
    since = checkpoint()
    cancel_own(di, heron)
    expect end_and_count(cy, heron) == (april(2), 0)
    wait(119m)
    told = [warning("Monday 22 March", "Friday 2 April")]
    expect inbox("Cy", since) == told

    // The date comes back in reach, and is lost again.
    borrow(di, heron, 1)
    expect end_and_count(cy, heron) == (march(19), 0)
    wait(2h)
    cancel_own(di, heron)
    wait(2h)
    expect inbox("Cy", since) == told
  })
}

test "a loan that goes late in line is told so, even if it's mailed a moment later" with scenarios {
  play(() => {
    (heron, ann, bo, di, _) = heron_with_shortcut()
    since = checkpoint()
    for borrower in [bo, di] { cancel_own(borrower, heron) }
    mail(ann, heron)
    wait(119m)
    expect warnings("Cy", since) == [warning("Monday 22 March", "Friday 26 March")]
  })
}

test "a late parcel's recipient is told once, even if it's returned and mailed again"
    with scenarios {
  play(() => {
    Cast { heron, ann, bo, .. } = heron_with_line(bo_finishes_by: march(12))
    mail(ann, heron)
    since = checkpoint()
    wait_until(7, time: 23h + 58m)
    expect warnings("Bo", since).is_empty()
    wait_until(8, time: 119m)
    told = [warning("Friday 12 March", "Monday 15 March")]
    expect warnings("Bo", since) == told

    wait_until(15)
    say_back_as(ann, heron)
    agree_as(bo, heron)
    wait_until(16)
    mail(ann, heron)
    wait_until(25)
    receive(bo, heron)
    expect warnings("Bo", since) == told
  })
}

test "a parcel that goes late is told so, even if it's received a moment later" with scenarios {
  play(() => {
    Cast { heron, ann, bo, .. } = heron_with_line(bo_finishes_by: march(12))
    settle(bo, "Europe", time_zone: "Asia/Kolkata")
    mail(ann, heron)
    since = checkpoint()
    wait_until(7, time: 18h + 40m)  // That's ten past midnight for Bo.
    receive(bo, heron)
    expect warnings("Bo", since) == [warning("Friday 12 March", "Monday 15 March")]
  })
}

test "a recipient isn't told while they're disabled or the parcel is retired, but afterwards"
    with scenarios {
  play(() => {
    Cast { heron, ann, sam, .. } = heron_with_line(bo_finishes_by: march(12))
    mail(ann, heron)
    (is_retired, since) = (each(false, true), checkpoint())
    if is_retired { retire(sam, heron) } else { set_disabled("Bo", true) }
    wait_until(9)
    expect warnings("Bo", since).is_empty()
    if is_retired { sam.send(Server.boards.restore(heron)) } else { set_disabled("Bo", false) }
    wait(119m)
    expect warnings("Bo", since) == [warning("Friday 12 March", "Tuesday 16 March")]
  })
}

type Who = Int where 0 <= it <= 2
type Spare = Int where 0 <= it <= 4

// Whatever can move a loan's last day without anyone's asking for a loan, and a restart.
type Event = next_day | cancel(Who) | reroute(ShippingDays) | holder_moves | send | restart

fn day_text(day: Day) -> Text { zone.format("%A %-d %B", date_of(day).start_of_day()) }

test "whatever makes a loan late, it's told once, within two hours, and no other loan is" (
  spare_days: [Spare; 3],
  events: List<Event>,
) with scenarios {
  set_time_limit(5m)
  play(() => {
    ((heron, ann), steward) = (heron_with_ann(), signed_in("admin"))
    names = ["Bo", "Cy", "Di"]
    members = [member("Bo", "Europe"), member("Cy", "America"), member("Di", "Asia")]
    for who, client in members {
      borrow_by(client, heron, 3, offer_for(client, heron, 3).visit.last_day + spare_days[who])
    }

    since = checkpoint()
    var told: List<List<Text>> = [[], [], []], is_sent = false

    // Seven of these fit in the first day, so dates only move as an event begins.
    for event in events[..min(events.size, 7)] {
      line = line_of(heron)
      match event {
        :next_day => wait(24h - Duration.from_ms(Clock.now().ms() % 24h.ms()))
        :cancel(who) => if line.has(names[who]) { cancel_own(members[who], heron) }
        :reroute(days) => set_trip(steward, "Europe", "America", days)
        :holder_moves => settle(ann, "Asia")
        :send => if not is_sent and not line.is_empty() {
          mail(ann, heron)
          is_sent = true
        }
        :restart => {
          kill()
          start([])
        }
      }

      wait(119m)
      board = steward.send(Server.boards.one(heron))
      shown = [board.current] + board.line
      for who, name in names {
        if shown.first_where(it => it.person == name) is some(stop)
            and stop.finish_by is some(date)
            and stop.last_day > date
            and told[who].is_empty() {
          told[who].push(warning(day_text(date), day_text(stop.last_day)))
        }

        expect warnings(name, since) == told[who]
      }
    }
  })
}

// ## Members who are disabled for a while

const reminder = "It's due in the mail to Di on Thursday 11 March. Their address is here:"

// Bo has to pack Heron for Di from 9 March. On that day a parcel to him also comes to miss his
// date.
fn bo_with_two_boards() {
  Cast { heron, ann, bo, sam, .. } = heron_with_line()
  wren = list_board(sam, "Wren", "Ann")
  borrow_by(bo, wren, 5, march(15))
  for board_id in [heron, wren] { mail(ann, board_id) }
  wait_until(3)
  receive(bo, heron)
}

fn reminders(since: Checkpoint) -> List<Text> {
  inbox("Bo", since).filter(text => text.contains("due in the mail"))
}

test "a holder who is enabled again is told to pack, unless they already have been" with scenarios {
  play(() => {
    bo_with_two_boards()
    (since, day) = (checkpoint(), each(7, 10))
    wait_until(day, time: 8h)
    set_disabled("Bo", true)
    wait_until(10, time: 9h + 10m)
    expect reminders(since) == [Text(reminder)].filter(_ => day == 10)
    set_disabled("Bo", false)
    wait(119m)
    expect reminders(since) == [reminder]
    wait_until(15)
    expect reminders(since) == [reminder]
  })
}

test "a reminder or a warning that's still queued as its member is disabled isn't lost"
    with scenarios {
  play(() => {
    bo_with_two_boards()
    wait_until(8, time: 23h)
    since = checkpoint()
    set_peer("smtp", :down)
    wait_until(9)
    set_disabled("Bo", true)
    set_peer("smtp", :ok)
    wait_until(9, time: 9h + 10m)
    expect inbox("Bo", since).is_empty()
    set_disabled("Bo", false)
    wait(119m)
    expect warnings("Bo", since) == [warning("Monday 15 March", "Tuesday 16 March")]
    expect reminders(since) == [reminder]
  })
}

type Change = switch_account | switch_relay | next_hour | restart

test "however a member is disabled and enabled, they get each one-time email once, and soon" (
  changes: List<Change>,
) with scenarios {
  set_time_limit(5m)
  play(() => {
    bo_with_two_boards()
    wait_until(8, time: 23h + 10m)
    since = checkpoint()
    var is_disabled = false, is_down = false, hours_in_reach = 0

    // Whatever is drawn, he ends up enabled, with the relay working.
    var steps = List.filled_by(min(changes.size, 20), i => changes[i])
    for undone in [Change.switch_account, :switch_relay] {
      if steps.count(it => it == undone) % 2 == 1 { steps.push(undone) }
    }

    for change in steps + [Change.next_hour, :next_hour] {
      match change {
        :switch_account => {
          is_disabled = not is_disabled
          set_disabled("Bo", is_disabled)
        }
        :switch_relay => {
          is_down = not is_down
          set_peer("smtp", if is_down { :down } else { :ok }, optional: true)
        }
        :next_hour => {
          wait(1h)
          hours_in_reach += 1
        }
        :restart => {
          kill()
          start([])
        }
      }

      if is_disabled or is_down { hours_in_reach = 0 }
      for told in [reminders(since), warnings("Bo", since)] {
        expect told.size == 1 or (told.is_empty() and hours_in_reach < 2)
      }
    }
  })
}
