// Changes of days from pages that are out of date.
import calls { Seen }
import test_tabs { BrowserTab }
import server/scenarios { TestClient, becomes_true, wait }
import ./amendments
import ./boards
import ./handover
import ./helpers/collective { Cast, heron_with_ann, heron_with_bo, heron_with_line, member }
import ./helpers/dates { april, march, wait_until }
import ./helpers/deeds {
  borrow, change_to, extend_by, mail, post_change, receive, save_days_by_form,
}
import ./helpers/shown { days_seen_by, holding, last_days, last_deeds }
import ./main { play }

const not_saved = "That didn't go through, since your days were saved from another page. Please check them and try again."

// ## A borrower in line

test "a change of days that comes late doesn't undo a newer one" with scenarios {
  play(() => {
    Cast { heron, bo, .. } = heron_with_line()
    loan_id = bo.send(Server.boards.one(heron)).line[0].id
    change_to(bo, heron, 4)
    expect bo.send(Server.amendments.change_days(heron, loan_id, Seen.of(0), 2)) fails e
      and e.code == "changed_elsewhere"
    bo.send(Server.amendments.change_days(heron, loan_id, Seen.of(0), 4))  // the same, so no error
    expect bo.send(Server.boards.one(heron)).line[0].days == 4
  })
}

// Bo saves 2 days on a phone that's offline, and then each of `numbers` on a laptop. Returns the
// phone, once it has reconnected.
fn save_on_two_devices(bo: TestClient, numbers: [Int]) -> BrowserTab {
  (phone, laptop) = (bo.open_tab("/", browser: "phone"), bo.open_tab("/"))
  phone.set_network(:offline)
  save_days_by_form(phone, 2)
  for days in numbers { save_days_by_form(laptop, days) }
  expect not laptop.is_visible("Save")
  phone.set_network(:ok)
  wait(30s)
  phone
}

test "a late change of days is refused, even once the number is back to what its page showed"
    with scenarios, test_tabs {
  play(() => {
    Cast { heron, ann, bo, .. } = heron_with_line()
    phone = save_on_two_devices(bo, [7, 5])
    expect last_deeds(heron, 3) == [
      "Di asked for 3 working days",
      "Bo went from 5 working days to 7",
      "Bo went from 7 working days to 5",
    ]

    expect phone.screen().contains(not_saved)
    mail(ann, heron)
    wait_until(3)
    receive(bo, heron)
    expect holding(bo, heron).last_day == march(10)
  })
}

test "saving the same number stops a late change of days, which can then be saved again"
    with scenarios, test_tabs {
  play(() => {
    Cast { heron, bo, .. } = heron_with_line()
    phone = save_on_two_devices(bo, [5])
    expect last_deeds(heron, 1) == ["Di asked for 3 working days"]
    expect phone.screen().contains(not_saved)
    phone.click("Save")
    expect not phone.is_visible("Save") and last_days(heron) == [march(5), march(11), march(29)]
  })
}

test "a form that was open during another change still saves what's typed"
    with scenarios, test_tabs {
  play(() => {
    (Cast { heron, di, .. }, elsewhere) = (heron_with_line(), each(4, 5))
    tab = di.open_tab("/")
    tab.click("Change my days")
    tab.type("Working days", "5")
    change_to(di, heron, elsewhere)
    expect becomes_true(10s, () => tab.screen().contains("for {elsewhere} working days"))
    tab.click("Save")
    expect not tab.is_visible("Save")
    expect last_days(heron) == [march(10), march(19), april(6)]
  })
}

// ## A holder

test "a holder's screen that's out of date neither adds days nor gives them up" with scenarios {
  play(() => {
    (heron, bo) = heron_with_bo()
    stale = days_seen_by(bo, heron)
    extend_by(bo, heron, 1)
    expect bo.send(Server.amendments.extend(heron, stale, 1)) fails e
      and e.code == "changed_elsewhere"
    expect bo.send(Server.handover.finish(heron, stale)) fails e and e.code == "changed_elsewhere"
  })
}

test "a holder's extra days that come late don't undo their saying that they're done"
    with scenarios, test_tabs {
  play(() => {
    Cast { heron, ann, .. } = heron_with_line()
    phone = ann.open_tab("/", browser: "phone")
    phone.set_network(:offline)
    phone.click("Ask for more days")
    phone.click("Add days")

    laptop = ann.open_tab("/")
    for button in ["Ask for more days", "Add days", "I'm done", "End my loan"] {
      laptop.click(button)
    }

    phone.set_network(:ok)
    wait(30s)
    expect last_deeds(heron, 2) == ["Ann added 2 working days", "Ann finished with it"]
    expect holding(ann, heron).days_left == 0 and phone.screen().contains(not_saved)
  })
}

// ## Drawn saves

type Page = Int where 0 <= it <= 2

type FewDays = Int where 1 <= it <= 3

// A page hears what has been saved so far, or it saves some days, going by what it last heard.
type Turn = hear(Page) | save(Page, FewDays)

test "a different number is accepted from just those pages that have heard of the latest save" (
  turns: List<Turn>,
) with scenarios {
  set_time_limit(2m)
  play(() => {
    ((heron, _), bo) = (heron_with_ann(), member("Bo", "Europe"))
    borrow(bo, heron, 2)
    var shown = List.filled(3, bo.send(Server.boards.one(heron)).line[0])
    var has_heard = [true; 3], last_saved: FewDays = 2

    // He may only ask for more days 19 times.
    for turn in turns[..min(turns.size, 19)] {
      match turn {
        :hear(page) => {
          shown[page] = bo.send(Server.boards.one(heron)).line[0]
          has_heard[page] = true
        }
        :save(page, days) => {
          reply = post_change(bo, heron, shown[page], days)
          if has_heard[page] or days == last_saved {
            expect reply.status() == 200
            (has_heard, last_saved) = ([false; 3], days)
          } else {
            expect reply.contains("changed_elsewhere")
          }
        }
      }

      expect bo.send(Server.boards.one(heron)).line[0].days == last_saved
    }
  })
}

// Here saving 1 day stands for adding one, and any other number for saying that she's done.
test "a holder's days are changed from just those pages that have heard of the latest change" (
  turns: List<Turn>,
) with scenarios {
  set_time_limit(2m)
  play(() => {
    (heron, ann) = heron_with_ann()
    var shown = List.filled(3, days_seen_by(ann, heron))
    var has_heard = [true; 3], days_left = 0
    for turn in turns[..min(turns.size, 15)] {
      match turn {
        :hear(page) => (shown[page], has_heard[page]) = (days_seen_by(ann, heron), true)
        :save(page, days) => {
          reply = if days == 1 {
            ann.post_call(Server.amendments.extend(heron, shown[page], 1))
          } else {
            ann.post_call(Server.handover.finish(heron, shown[page]))
          }

          expect reply.contains("changed_elsewhere") == not has_heard[page]
          if has_heard[page] and (days == 1 or days_left > 0) {
            (has_heard, days_left) = ([false; 3], if days == 1 { days_left + 1 } else { 0 })

            // A page hears of its own save.
            (shown[page], has_heard[page]) = (days_seen_by(ann, heron), true)
          }
        }
      }

      expect holding(ann, heron).days_left == days_left
    }
  })
}
