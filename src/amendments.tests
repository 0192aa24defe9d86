// Scenes begin on Monday 1 March 2027.
import calls { Edit }
import tasks
import test_tabs { BrowserTab, css }
import server/scenarios { Reply, TestClient, becomes_true, checkpoint, wait }
import ../share/calendar { Day, Week }
import ./board { Listing, Stay }
import ./boards
import ./handover
import ./helpers/accounts { invited, set_disabled, signed_in }
import ./helpers/collective { Cast, heron_with_ann, heron_with_bo, heron_with_line, member, settle }
import ./helpers/dates { april, march, may, wait_until }
import ./helpers/deeds {
  agree_as, borrow, borrow_by, cancel_own, change_to, extend_by, lose, mail, receive, say_back_as,
}
import ./helpers/inboxes { all_mail, chases }
import ./helpers/journeys { loan_in, region_ids, shipping_of }
import ./helpers/shown {
  days_seen_by, end_and_count, holding, label_seen_by, last_deeds, line_of, stuck_list,
}
import ./itinerary { Stop }
import ./main { play }
import ./missing
import ./people
import ./shipping { ShippingDays }

test "a borrower or a steward cancels a loan, and those behind move up" with scenarios, test_tabs {
  play(() => {
    ((heron, _), bo) = (heron_with_ann(), member("Bo", "Europe"))
    borrow(bo, heron, 5)
    borrow(member("Cy", "Europe"), heron, 2)
    (client, button) = each((copy bo, "Cancel my loan"), (signed_in("admin"), "Cancel Bo's loan"))
    tab = client.open_tab("/boards/{heron}")
    tab.click(button)
    tab.click("Cancel the loan")
    expect tab.texts(css(".dates")) == ["Looking after it", "2 working days, through Fri, Mar 5"]
  })
}

test "nobody else cancels a loan, and nobody does once the board is mailed"
    with scenarios, test_tabs {
  play(() => {
    ((heron, ann), bo) = (heron_with_ann(), member("Bo", "Europe"))
    borrow(bo, heron, 5)
    canceling = Server.amendments.cancel(heron, bo.send(Server.boards.one(heron)).line[0].id)
    expect not ann.open_tab("/boards/{heron}").is_visible("Cancel Bo's loan")
    expect ann.send(canceling) fails e and e.kind is :forbidden
    mail(ann, heron)
    expect bo.send(canceling) fails e and e.message.contains("no longer in line")
  })
}

test "a parcel for someone who has canceled isn't marked as sent to the next" with scenarios {
  play(() => {
    ((heron, ann), bo) = (heron_with_ann(), member("Bo", "Europe"))
    borrow(bo, heron, 5)
    borrow(member("Cy", "Europe"), heron, 2)
    label = label_seen_by(ann, heron)
    bo.send(Server.amendments.cancel(heron, label.value.loan_id))
    expect ann.send(Server.handover.mark_sent(heron, label, "")) fails e
      and e.code == "changed_elsewhere"
    expect line_of(heron) == ["Cy"]
  })
}

test "a loan that's canceled just as it's marked sent is one or the other" with scenarios {
  play(() => {
    ((heron, ann), bo) = (heron_with_ann(), member("Bo", "Europe"))
    for borrower in [bo, member("Cy", "Europe")] { borrow(borrower, heron, 5) }
    label = label_seen_by(ann, heron)
    replies = simulate(only: [], () => tasks.map_index(2, i => if i == 0 {
      ann.post_call(Server.handover.mark_sent(heron, label, ""))
    } else {
      bo.post_call(Server.amendments.cancel(heron, label.value.loan_id))
    }))

    expect replies.count(reply => reply.status() == 200) == 1 and line_of(heron) == ["Cy"]
    expect replies.all(reply => reply.status() < 500)
    expect ann.send(Server.boards.one(heron)).current.person
      == if replies[0].status() == 200 { "Bo" } else { "Ann" }
  })
}

test "a holder adds days, up to the board's longest loan" with scenarios, test_tabs {
  play(() => {
    tab = heron_with_bo().1.open_tab("/")
    tab.click("Ask for more days")
    tab.type("Extra working days", "11")
    tab.click("Add days")
    expect tab.is_visible("You can have up to 15 working days ahead of you.")
    tab.type("Extra working days", "10")
    tab.click("Add days")
    expect tab.is_visible("Your last working day is Mon, Mar 22.")
  })
}

test "days that are added to an idle board start tomorrow" with scenarios {
  play(() => {
    (heron, ann) = heron_with_ann()
    wait(24h * 14)
    extend_by(ann, heron, 2)
    current = ann.send(Server.boards.one(heron)).current
    expect current.days == 2 and current.last_day == march(17)
  })
}

test "a holder can't keep someone waiting by adding days again and again" with scenarios {
  play(() => {
    ((heron, bo), cy) = (heron_with_bo(), member("Cy", "Europe"))
    borrow(cy, heron, 5)
    expect extend_by(cy, heron, 1) fails e and e.kind is :forbidden
    for _ in 0..2 {
      extend_by(bo, heron, 10)
      wait(24h * 14)
    }

    expect extend_by(bo, heron, 5) fails e
      and e.message == "Cy would be pushed back by over 30 days in all."
  })
}

test "someone who is disabled loses their places in line" with scenarios {
  play(() => {
    ((heron, _), (bo, bo_id)) = (heron_with_ann(), invited("bo"))
    settle(bo, "Asia")
    for borrower in [bo, member("Cy", "Asia")] { borrow(borrower, heron, 5) }
    signed_in("admin").send(Server.people.set_disabled(bo_id, true))
    expect line_of(heron) == ["Cy"]
  })
}

test "a holder's screen that's out of date neither adds days nor gives them up" with scenarios {
  play(() => {
    (heron, bo) = heron_with_bo()
    stale = days_seen_by(bo, heron)
    extend_by(bo, heron, 1)
    expect bo.send(Server.amendments.extend(heron, stale, 1)) fails e
      and e.code == "changed_elsewhere"
    expect bo.send(Server.handover.finish(heron, stale)) fails e and e.code == "changed_elsewhere"
  })
}

test "a holder can't add days while the board is overdue, and is still chased"
    with scenarios, test_tabs {
  play(() => {
    Cast { heron, ann, bo, sam, .. } = heron_with_line()
    for (day, behind) in [(2, "1 day"), (13, "12 days")] {
      wait_until(day, time: 9h)
      wait(1m)
      since = checkpoint()
      expect extend_by(ann, heron, 1) fails e
        and e.message == "This board is {behind} overdue, so you can't add days. Please mail it."
      expect all_mail(since).is_empty() and last_deeds(heron, 1) == ["Di asked for 3 working days"]
      tab = ann.open_tab("/")
      expect tab.is_visible("I'm mailing it") and not tab.is_visible("Ask for more days")
      tab.close()
    }

    expect stuck_list(sam)[..2] == ["Heron", "12 days overdue"]
    expect end_and_count(bo, heron) == (march(22), 0)
    later = checkpoint()
    wait_until(18)
    for name in ["Ann", "Sam"] {
      expect chases(name, later) == ["Ann has yet to mark it sent, and it's 17 days overdue."]
    }
  })
}

test "a holder can add days on the mailing day itself, even after a return"
    with scenarios, test_tabs {
  play(() => {
    Cast { heron, ann, bo, .. } = heron_with_line()
    tab = ann.open_tab("/")
    tab.click("Ask for more days")
    tab.type("Extra working days", "1")
    tab.click("Add days")
    expect end_and_count(bo, heron) == (march(12), 2)
    tab.click("I'm done")
    tab.click("End my loan")
    expect end_and_count(bo, heron) == (march(10), 0)
    tab.close()

    mail(ann, heron)
    wait_until(15)
    say_back_as(ann, heron)
    agree_as(bo, heron)
    if each(false, true) {
      wait_until(16)
      expect extend_by(ann, heron, 1) fails e and e.message.contains("1 day overdue")
    } else {
      extend_by(ann, heron, 1)
      expect holding(ann, heron).mail_on == march(17)
    }
  })
}

type RegionIndex = Int where 0 <= it <= 2
type Count = Int where 0 <= it <= 30

data DrawnLoan { region: RegionIndex, days: LoanDays, week: Week, pushed_back: Count }

fn DrawnLoan.loan(self, borrower_id: Str) -> Loan {
  Loan {
    ..loan_in(region_ids[@region], @days),
    borrower_id,
    week: @week,
    pushed_back: @pushed_back,
  }
}

// A quote goes only by the board, so the next request is then placed as if they had never asked.
test "booking any place and at once canceling leaves a board just as it was" (
  waiting: List<DrawnLoan>,
  asked: DrawnLoan,
  days: [[ShippingDays; 3]; 3],
) {
  var db = State {}
  for id, region in shipping_of(days).regions { db.regions.insert(id, region) }
  board = Board {
    listing: Listing { name: "Heron", description: "" },
    custody: :held(Stay {
      holder_id: "ann",
      region_id: "eu",
      since: 0,
      last_day: 5,
      week: :every_day,
    }),
    line: List.filled_by(min(waiting.size, 8), i => waiting[i].loan("{i}")),
  }

  (loan, now) = (Loan { ..asked.loan("di"), pushed_back: 0 }, Moment.epoch())
  for slot in db.plan_for(board, now).slots(loan) {
    var booked = copy board
    booked.add_loan(loan, slot)
    expect after_canceling(db, booked, loan, now) == board
  }
}

// ## Changing a waiting loan's days

fn save_days(tab: BrowserTab, days: Int) {
  tab.click("Change my days")
  tab.type("Working days", "{days}")
  tab.click("Save")
}

// Returns the last days of Bo, Di and Cy, who have to be in that order.
fn last_days(board_id: Str) -> List<Day> {
  expect line_of(board_id) == ["Bo", "Di", "Cy"]
  signed_in("admin").send(Server.boards.one(board_id)).line.map(stop => stop.last_day)
}

test "fewer days bring the line forward, and nobody is emailed" with scenarios, test_tabs {
  play(() => {
    Cast { heron, ann, bo, cy, .. } = heron_with_line()
    wait(10s)
    (since, tab) = (checkpoint(), bo.open_tab("/boards/{heron}"))
    save_days(tab, 2)
    expect tab.texts(css(".dates"))[1..] == [
      "2 working days, through Fri, Mar 5",
      "3 working days, through Thu, Mar 11",
      "5 working days, through Mon, Mar 29",
    ]

    expect last_days(heron) == [march(5), march(11), march(29)]
    expect end_and_count(cy, heron) == (march(29), 3)
    expect all_mail(since).is_empty() and label_seen_by(ann, heron).value.address == "1 Bo Street"
    expect last_deeds(heron, 1) == ["Bo went from 5 working days to 2"]
  })
}

test "a loan that a return has put back can change its days" with scenarios {
  play(() => {
    Cast { heron, ann, bo, .. } = heron_with_line()
    mail(ann, heron)
    say_back_as(ann, heron)
    agree_as(bo, heron)
    change_to(bo, heron, 2)
    expect last_days(heron) == [march(5), march(11), march(29)]
  })
}

test "only its borrower changes a loan's days, and only while it's in line" with scenarios {
  play(() => {
    Cast { heron, ann, bo, di, sam, .. } = heron_with_line()
    loan_id = di.send(Server.boards.one(heron)).line[1].id
    changing = Server.amendments.change_days(heron, loan_id, Seen.of(0), each(2, 3, 4))
    for other in [ann, bo, sam] { expect other.send(changing) fails e and e.kind is :forbidden }
    expect last_days(heron) == [march(10), march(17), april(2)]
    cancel_own(di, heron)
    expect di.send(changing) fails e and e.message.contains("no longer in line")

    // Her new loan isn't the one that she was looking at.
    borrow(di, heron, 3)
    expect di.send(changing) fails e and e.message.contains("no longer in line")
  })
}

test "a change of days that comes late doesn't undo a newer one" with scenarios {
  play(() => {
    Cast { heron, bo, .. } = heron_with_line()
    loan_id = bo.send(Server.boards.one(heron)).line[0].id
    change_to(bo, heron, 4)
    expect bo.send(Server.amendments.change_days(heron, loan_id, Seen.of(0), 2)) fails e
      and e.code == "changed_elsewhere"
    bo.send(Server.amendments.change_days(heron, loan_id, Seen.of(0), 4))  // the same, so no error
    expect bo.send(Server.boards.one(heron)).line[0].days == 4
  })
}

const not_saved = "That didn't go through, since your days were saved from another page. Please check them and try again."

// Bo saves 2 days on a phone that's offline, and then each of `numbers` on a laptop. Returns the
// phone, once it has reconnected.
fn save_on_two_devices(bo: TestClient, numbers: [Int]) -> BrowserTab {
  (phone, laptop) = (bo.open_tab("/", browser: "phone"), bo.open_tab("/"))
  phone.set_network(:offline)
  save_days(phone, 2)
  for days in numbers { save_days(laptop, days) }
  expect not laptop.is_visible("Save")
  phone.set_network(:ok)
  wait(30s)
  phone
}

test "a late change of days is refused, even once the number is back to what its page showed"
    with scenarios, test_tabs {
  play(() => {
    Cast { heron, ann, bo, .. } = heron_with_line()
    phone = save_on_two_devices(bo, [7, 5])
    expect last_deeds(heron, 3) == [
      "Di asked for 3 working days",
      "Bo went from 5 working days to 7",
      "Bo went from 7 working days to 5",
    ]

    expect phone.screen().contains(not_saved)
    mail(ann, heron)
    wait_until(3)
    receive(bo, heron)
    expect holding(bo, heron).last_day == march(10)
  })
}

test "saving the same number stops a late change of days, which can then be saved again"
    with scenarios, test_tabs {
  play(() => {
    Cast { heron, bo, .. } = heron_with_line()
    phone = save_on_two_devices(bo, [5])
    expect last_deeds(heron, 1) == ["Di asked for 3 working days"]
    expect phone.screen().contains(not_saved)
    phone.click("Save")
    expect not phone.is_visible("Save") and last_days(heron) == [march(5), march(11), march(29)]
  })
}

test "a holder's extra days that come late don't undo their saying that they're done"
    with scenarios, test_tabs {
  play(() => {
    Cast { heron, ann, .. } = heron_with_line()
    phone = ann.open_tab("/", browser: "phone")
    phone.set_network(:offline)
    phone.click("Ask for more days")
    phone.click("Add days")

    laptop = ann.open_tab("/")
    for button in ["Ask for more days", "Add days", "I'm done", "End my loan"] {
      laptop.click(button)
    }

    phone.set_network(:ok)
    wait(30s)
    expect last_deeds(heron, 2) == ["Ann added 2 working days", "Ann finished with it"]
    expect holding(ann, heron).days_left == 0 and phone.screen().contains(not_saved)
  })
}

const ends_4_days_later =
  "To fit in another request, your loan now ends 4 days later. You keep all of your working days."

test "more days move the line back, and the same number changes nothing" with scenarios, test_tabs {
  play(() => {
    Cast { heron, cy, di, .. } = heron_with_line()
    wait(10s)
    (since, tab) = (checkpoint(), di.open_tab("/"))
    for _ in 0..2 {
      save_days(tab, 5)
      expect not tab.is_visible("Save")
      expect tab.is_visible(
        "It should reach you on Sat, Mar 13, for 5 working days through Fri, Mar 19."
      )
      expect last_days(heron) == [march(10), march(19), april(6)]
      expect all_mail(since) == [("Cy", ends_4_days_later)]
      expect last_deeds(heron, 2)
        == ["Di asked for 3 working days", "Di went from 3 working days to 5"]
    }

    expect end_and_count(di, heron).1 == 0 and end_and_count(cy, heron).1 == 7 + 4
  })
}

test "more days go up to the longest loan, and fewer may stay over it" with scenarios {
  play(() => {
    Cast { heron, cy, sam, .. } = heron_with_line()
    expect change_to(cy, heron, 16) fails e
      and e.message == "This board is lent for up to 15 working days."
    change_to(cy, heron, 15)
    expect last_days(heron) == [march(10), march(17), april(16)]

    listing = sam.send(Server.boards.one(heron)).listing
    _ = sam.send(Server.boards.update(heron, Edit.of(listing, Listing {
      ..listing,
      longest_loan: 10,
    })))

    for _ in 0..2 { change_to(cy, heron, 12) }
    expect change_to(cy, heron, 13) fails e
      and e.message == "This board is lent for up to 10 working days."
    expect end_and_count(cy, heron) == (april(13), 7)
  })
}

test "a borrower can't pass their own date, and gets the days that they last saved" with scenarios {
  play(() => {
    Cast { heron, ann, bo, .. } = heron_with_line(bo_finishes_by: march(12))
    expect change_to(bo, heron, 8) fails e and e.message == "You'd miss your date to finish by."
    change_to(bo, heron, 7)
    expect last_days(heron) == [march(12), march(18), april(5)]

    loan_id = label_seen_by(ann, heron).value.loan_id
    mail(ann, heron)
    expect bo.send(Server.amendments.change_days(heron, loan_id, Seen.of(1), 6)) fails e
      and e.message.contains("the board has been mailed")
    wait_until(3)
    receive(bo, heron)
    expect holding(bo, heron).last_day == march(12)
  })
}

test "a borrower who is already late can take fewer days, though not more" with scenarios {
  play(() => {
    Cast { heron, bo, .. } = heron_with_line(bo_finishes_by: march(12))
    wait_until(15)
    change_to(bo, heron, 3)
    expect change_to(bo, heron, 4) fails e and e.message == "You'd miss your date to finish by."
    expect end_and_count(bo, heron) == (march(22), 0)
  })
}

test "more days can't push someone behind past their 30 days" with scenarios {
  play(() => {
    Cast { heron, bo, cy, di, .. } = heron_with_line()
    change_to(di, heron, 15)
    change_to(bo, heron, 7)
    expect end_and_count(cy, heron) == (april(23), 28)
    wait(10s)
    since = checkpoint()
    expect change_to(bo, heron, 8) fails e
      and e.message == "Cy would be pushed back by over 30 days in all."
    expect end_and_count(cy, heron) == (april(23), 28) and all_mail(since).is_empty()

    // Her own extra days aren't held to that.
    change_to(cy, heron, 15)
    expect end_and_count(cy, heron) == (may(7), 28)
  })
}

test "more days can't push someone behind past their date" with scenarios {
  play(() => {
    ((heron, _), bo, di) = (heron_with_ann(), member("Bo", "Europe"), member("Di", "Europe"))
    borrow(bo, heron, 5)
    borrow_by(di, heron, 3, march(18))
    change_to(bo, heron, 7)
    expect change_to(bo, heron, 8) fails e and e.message == "Di wouldn't finish in time."
    expect end_and_count(di, heron) == (march(18), 1)
  })
}

test "while a board is held up, a borrower can take fewer days but not more" with scenarios {
  play(() => {
    (Cast { heron, di, sam, .. }, is_missing) = (heron_with_line(), each(true, false))
    if is_missing { lose(sam, heron) } else { set_disabled("Ann", true) }
    expect change_to(di, heron, 4) fails e
      and e.message
        == if is_missing {
          "This board is missing."
        } else {
          "This board is held up, and needs a steward."
        }

    for days in [3, 2] { change_to(di, heron, days) }
    if is_missing { sam.send(Server.missing.mark_found(heron)) } else { set_disabled("Ann", false) }
    expect last_days(heron) == [march(10), march(16), april(2)]
  })
}

test "the page says why days are refused, and nothing changes" with scenarios, test_tabs {
  play(() => {
    Cast { heron, cy, .. } = heron_with_line()
    (days, reason) = each(
      (0, "Enter from 1 to 60 working days."),
      (16, "This board is lent for up to 15 working days."),
    )

    tab = cy.open_tab("/")
    save_days(tab, days)
    expect tab.is_visible(reason) and last_days(heron) == [march(10), march(17), april(2)]
    expect last_deeds(heron, 1) == ["Di asked for 3 working days"]
  })
}

test "a member is only offered a way to change their own days, until it's mailed"
    with scenarios, test_tabs {
  play(() => {
    Cast { heron, ann, bo, sam, .. } = heron_with_line()
    path = each("/", "/boards/{heron}")
    for other in [ann, sam] { expect not other.open_tab(path).is_visible("Change my days") }
    tab = bo.open_tab(path)
    expect tab.count("Change my days") == 1
    tab.click("Change my days")
    expect tab.value("Working days") == "5"
    mail(ann, heron)
    expect becomes_true(10s, () => tab.is_visible("On its way to you"))
    expect not tab.is_visible("Change my days") and not tab.is_visible("Save")
  })
}

test "a form that was open during another change still saves what's typed"
    with scenarios, test_tabs {
  play(() => {
    (Cast { heron, di, .. }, elsewhere) = (heron_with_line(), each(4, 5))
    tab = di.open_tab("/")
    tab.click("Change my days")
    tab.type("Working days", "5")
    change_to(di, heron, elsewhere)
    expect becomes_true(10s, () => tab.screen().contains("for {elsewhere} working days"))
    tab.click("Save")
    expect not tab.is_visible("Save")
    expect last_days(heron) == [march(10), march(19), april(6)]
  })
}

fn post_change(borrower: TestClient, board_id: Str, stop: Stop, days: LoanDays) -> Reply {
  borrower.post_call(Server.amendments.change_days(board_id, stop.id, Seen.of(stop.saves), days))
}

test "days that are changed just as the board is mailed are either refused or given"
    with scenarios {
  play(() => {
    (Cast { heron, ann, bo, .. }, days) = (heron_with_line(), each(2, 7))
    (label, stop) = (label_seen_by(ann, heron), bo.send(Server.boards.one(heron)).line[0])
    replies = simulate(only: [], () => tasks.map_index(2, i => if i == 0 {
      ann.post_call(Server.handover.mark_sent(heron, label, ""))
    } else {
      post_change(bo, heron, stop, days)
    }))

    expect replies[0].status() == 200 and replies[1].status() is 200 | 400
    receive(bo, heron)
    expect holding(bo, heron).days_left == if replies[1].status() == 200 { days } else { 5 }
  })
}

test "two borrowers who add days at once can't together push a third too far" with scenarios {
  play(() => {
    Cast { heron, bo, cy, di, .. } = heron_with_line()
    (borrowers, line) = ([bo, di], cy.send(Server.boards.one(heron)).line)
    replies = simulate(only: [], () => {
      tasks.map_index(2, i => post_change(borrowers[i], heron, line[i], 15))
    })

    expect replies.map(reply => reply.status()).sorted() == [200, 400]
    expect end_and_count(cy, heron)
      == if replies[0].status() == 200 { (april(16), 21) } else { (april(20), 25) }
  })
}

// ## Pages that are out of date

type Page = Int where 0 <= it <= 2
type FewDays = Int where 1 <= it <= 3

// A page hears what has been saved so far, or it saves some days, going by what it last heard.
type Turn = hear(Page) | save(Page, FewDays)

test "a different number is accepted from just those pages that have heard of the latest save" (
  turns: List<Turn>,
) with scenarios {
  set_time_limit(2m)
  play(() => {
    ((heron, _), bo) = (heron_with_ann(), member("Bo", "Europe"))
    borrow(bo, heron, 2)
    var shown = List.filled(3, bo.send(Server.boards.one(heron)).line[0])
    var has_heard = [true; 3], last_saved: FewDays = 2

    // He may only ask for more days 19 times.
    for turn in turns[..min(turns.size, 19)] {
      match turn {
        :hear(page) => {
          shown[page] = bo.send(Server.boards.one(heron)).line[0]
          has_heard[page] = true
        }
        :save(page, days) => {
          reply = post_change(bo, heron, shown[page], days)
          if has_heard[page] or days == last_saved {
            expect reply.status() == 200
            (has_heard, last_saved) = ([false; 3], days)
          } else {
            expect reply.contains("changed_elsewhere")
          }
        }
      }

      expect bo.send(Server.boards.one(heron)).line[0].days == last_saved
    }
  })
}

// Here saving 1 day stands for adding one, and any other number for saying that she's done.
test "a holder's days are changed from just those pages that have heard of the latest change" (
  turns: List<Turn>,
) with scenarios {
  set_time_limit(2m)
  play(() => {
    (heron, ann) = heron_with_ann()
    var shown = List.filled(3, days_seen_by(ann, heron))
    var has_heard = [true; 3], days_left = 0
    for turn in turns[..min(turns.size, 15)] {
      match turn {
        :hear(page) => (shown[page], has_heard[page]) = (days_seen_by(ann, heron), true)
        :save(page, days) => {
          reply = if days == 1 {
            ann.post_call(Server.amendments.extend(heron, shown[page], 1))
          } else {
            ann.post_call(Server.handover.finish(heron, shown[page]))
          }

          expect reply.contains("changed_elsewhere") == not has_heard[page]
          if has_heard[page] and (days == 1 or days_left > 0) {
            (has_heard, days_left) = ([false; 3], if days == 1 { days_left + 1 } else { 0 })

            // A page hears of its own save.
            (shown[page], has_heard[page]) = (days_seen_by(ann, heron), true)
          }
        }
      }

      expect holding(ann, heron).days_left == days_left
    }
  })
}
