// Scenes begin on Monday 1 March 2027, at 09:00 UTC.
import server/scenarios { Checkpoint, TestClient, checkpoint, kill, start, wait }
import ../share/calendar { march }
import ./account { signed_in }
import ./collective {
  borrow, borrow_by, cancel_own, end_and_count, heron_with_ann, line_of, member, set_trip,
}
import ./handover { mail }
import ./main { play }
import ./notices { inbox }

fn warnings(name: Str, since: Checkpoint) -> List<Text> {
  inbox(name, since).filter(text => text.contains("finish by"))
}

fn warning(finish_by: Str, last_day: Str) -> Text {
  "You asked to finish by {finish_by} 2027, but your last day is now expected on {last_day} 2027. Your loan keeps its place."
}

test "a borrower is told once that a late holder will make them miss their date" with scenarios {
  play(() => {
    ((heron, _), bo) = (heron_with_ann(), member("Bo", "Europe"))
    borrow_by(bo, heron, 5, march(12))
    since = checkpoint()
    wait(24h * 4 + 14h)
    expect end_and_count(bo, heron) == (march(12), 0) and inbox("Bo", since).is_empty()

    wait(2h + 59m)
    told = [warning("Friday 12 March", "Monday 15 March")]
    expect inbox("Bo", since) == told
    kill()
    start([])
    wait(24h * 7)
    expect inbox("Bo", since) == told and line_of(heron) == ["Bo"]
  })
}

// Europe to Asia takes 20 days, so Di's stop in America is a shortcut to Cy. Returns the board's
// id, Ann, Bo, Di and Cy.
fn heron_with_shortcut() -> (Text, TestClient, TestClient, TestClient, TestClient) {
  ((heron, ann), steward) = (heron_with_ann(), signed_in("admin"))
  set_trip(steward, "Europe", "Asia", 20)
  for region in ["Europe", "Asia"] { set_trip(steward, "America", region, 2) }
  (bo, di, cy) = (member("Bo", "Europe"), member("Di", "America"), member("Cy", "Asia"))
  borrow(bo, heron, 2)
  borrow(di, heron, 1)
  borrow_by(cy, heron, 5, march(22))
  (heron, ann, bo, di, cy)
}

test "a borrower is told once that a canceled shortcut will make them miss their date"
    with scenarios {
  play(() => {
    (heron, _, _, di, cy) = heron_with_shortcut()
    expect end_and_count(cy, heron) == (march(19), 0)
    since = checkpoint()
    cancel_own(di, heron)
    expect end_and_count(cy, heron) == (march(31 + 2), 0)
    wait(119m)
    told = [warning("Monday 22 March", "Friday 2 April")]
    expect inbox("Cy", since) == told

    // The date comes back in reach, and is lost again.
    borrow(di, heron, 1)
    expect end_and_count(cy, heron) == (march(19), 0)
    wait(2h)
    cancel_own(di, heron)
    wait(2h)
    expect inbox("Cy", since) == told
  })
}

test "a loan that goes late in line is told so, even if it's mailed a moment later" with scenarios {
  play(() => {
    (heron, ann, bo, di, _) = heron_with_shortcut()
    since = checkpoint()
    for borrower in [bo, di] { cancel_own(borrower, heron) }
    mail(ann, heron)
    wait(119m)
    expect warnings("Cy", since) == [warning("Monday 22 March", "Friday 26 March")]
  })
}
