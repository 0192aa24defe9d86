// Scenes begin on Monday 1 March 2027.
import tasks
import test_tabs { css }
import server/scenarios { Checkpoint, TestClient, checkpoint, wait }
import ../share/calendar { Day, Week, march }
import ./account { signed_in }
import ./board { Listing, Stay }
import ./boards
import ./collective {
  Cast, borrow, cancel_own, end_and_count, heron_with_ann, heron_with_line, last_deeds, line_of,
  member, settle,
}
import ./handover { heron_with_bo, holding, label_seen_by, mail }
import ./journey { loan_in, region_ids, shipping_of }
import ./main { play }
import ./notices { inbox }
import ./people { invited }
import ./returns { agree_as, say_back_as }
import ./shipping { ShippingDays }

pub fn extend_by(holder: TestClient, board_id: Str, days: LoanDays) {
  holder.send(Server.amendments.extend(board_id, Seen.of(holding(holder, board_id).last_day), days))
}

test "a borrower or a steward cancels a loan, and those behind move up" with scenarios, test_tabs {
  play(() => {
    ((heron, _), bo) = (heron_with_ann(), member("Bo", "Europe"))
    borrow(bo, heron, 5)
    borrow(member("Cy", "Europe"), heron, 2)
    (client, button) = each((copy bo, "Cancel my loan"), (signed_in("admin"), "Cancel Bo's loan"))
    tab = client.open_tab("/boards/{heron}")
    tab.click(button)
    tab.click("Cancel the loan")
    expect tab.texts(css(".dates")) == ["Looking after it", "2 working days, through Fri, Mar 5"]
  })
}

test "nobody else cancels a loan, and nobody does once the board is mailed"
    with scenarios, test_tabs {
  play(() => {
    ((heron, ann), bo) = (heron_with_ann(), member("Bo", "Europe"))
    borrow(bo, heron, 5)
    canceling = Server.amendments.cancel(heron, bo.send(Server.boards.one(heron)).line[0].id)
    expect not ann.open_tab("/boards/{heron}").is_visible("Cancel Bo's loan")
    expect ann.send(canceling) fails e and e.kind is :forbidden
    mail(ann, heron)
    expect bo.send(canceling) fails e and e.message.contains("no longer in line")
  })
}

test "a parcel for someone who has canceled isn't marked as sent to the next" with scenarios {
  play(() => {
    ((heron, ann), bo) = (heron_with_ann(), member("Bo", "Europe"))
    borrow(bo, heron, 5)
    borrow(member("Cy", "Europe"), heron, 2)
    label = label_seen_by(ann, heron)
    bo.send(Server.amendments.cancel(heron, label.value.loan_id))
    expect ann.send(Server.handover.mark_sent(heron, label, "")) fails e
      and e.code == "changed_elsewhere"
    expect line_of(heron) == ["Cy"]
  })
}

test "a loan that's canceled just as it's marked sent is one or the other" with scenarios {
  play(() => {
    ((heron, ann), bo) = (heron_with_ann(), member("Bo", "Europe"))
    for borrower in [bo, member("Cy", "Europe")] { borrow(borrower, heron, 5) }
    label = label_seen_by(ann, heron)
    replies = simulate(only: [], () => tasks.map_index(2, i => if i == 0 {
      ann.post_call(Server.handover.mark_sent(heron, label, ""))
    } else {
      bo.post_call(Server.amendments.cancel(heron, label.value.loan_id))
    }))

    expect replies.count(reply => reply.status() == 200) == 1 and line_of(heron) == ["Cy"]
    expect replies.all(reply => reply.status() < 500)
    expect ann.send(Server.boards.one(heron)).current.person
      == if replies[0].status() == 200 { "Bo" } else { "Ann" }
  })
}

test "a holder adds days, up to the board's longest loan" with scenarios, test_tabs {
  play(() => {
    tab = heron_with_bo().1.open_tab("/")
    tab.click("Ask for more days")
    tab.type("Extra working days", "11")
    tab.click("Add days")
    expect tab.is_visible("You can have up to 15 working days ahead of you.")
    tab.type("Extra working days", "10")
    tab.click("Add days")
    expect tab.is_visible("Your last working day is Mon, Mar 22.")
  })
}

test "days that are added to an idle board start tomorrow" with scenarios {
  play(() => {
    (heron, ann) = heron_with_ann()
    wait(24h * 14)
    extend_by(ann, heron, 2)
    current = ann.send(Server.boards.one(heron)).current
    expect current.days == 2 and current.last_day == march(17)
  })
}

test "a holder can't keep someone waiting by adding days again and again" with scenarios {
  play(() => {
    ((heron, bo), cy) = (heron_with_bo(), member("Cy", "Europe"))
    borrow(cy, heron, 5)
    expect cy.send(Server.amendments.extend(heron, Seen.of(march(8)), 1)) fails e
      and e.kind is :forbidden
    for _ in 0..2 {
      extend_by(bo, heron, 10)
      wait(24h * 14)
    }

    expect extend_by(bo, heron, 5) fails e
      and e.message == "Cy would be pushed back by over 30 days in all."
  })
}

test "someone who is disabled loses their places in line" with scenarios {
  play(() => {
    ((heron, _), (bo, bo_id)) = (heron_with_ann(), invited("bo"))
    settle(bo, "Asia")
    for borrower in [bo, member("Cy", "Asia")] { borrow(borrower, heron, 5) }
    signed_in("admin").send(Server.people.set_disabled(bo_id, true))
    expect line_of(heron) == ["Cy"]
  })
}

test "a holder's screen that's out of date neither adds days nor gives them up" with scenarios {
  play(() => {
    (heron, bo) = heron_with_bo()
    extend_by(bo, heron, 1)
    stale = Seen.of(march(8))
    expect bo.send(Server.amendments.extend(heron, stale, 1)) fails e
      and e.code == "changed_elsewhere"
    expect bo.send(Server.handover.finish(heron, stale)) fails e and e.code == "changed_elsewhere"
  })
}

type RegionIndex = Int where 0 <= it <= 2
type Count = Int where 0 <= it <= 30

data DrawnLoan { region: RegionIndex, days: LoanDays, week: Week, pushed_back: Count }

fn DrawnLoan.loan(self, borrower_id: Str) -> Loan {
  Loan {
    ..loan_in(region_ids[@region], @days),
    borrower_id,
    week: @week,
    pushed_back: @pushed_back,
  }
}

// A quote goes only by the board, so the next request is then placed as if they had never asked.
test "booking any place and at once canceling leaves a board just as it was" (
  waiting: List<DrawnLoan>,
  asked: DrawnLoan,
  days: [[ShippingDays; 3]; 3],
) {
  var db = State {}
  for id, region in shipping_of(days).regions { db.regions.insert(id, region) }
  board = Board {
    listing: Listing { name: "Heron", description: "" },
    custody: :held(Stay {
      holder_id: "ann",
      region_id: "eu",
      since: 0,
      last_day: 5,
      week: :every_day,
    }),
    line: List.filled_by(min(waiting.size, 8), i => waiting[i].loan("{i}")),
  }

  (loan, now) = (Loan { ..asked.loan("di"), pushed_back: 0 }, Moment.epoch())
  for slot in db.plan_for(board, now).slots(loan) {
    var booked = copy board
    booked.add_loan(loan, slot)
    expect after_canceling(db, booked, loan, now) == board
  }
}

// ## Changing a waiting loan's days

pub fn change_to(borrower: TestClient, board_id: Str, days: LoanDays) {
  stop = borrower.send(Server.boards.one(board_id)).line.first_where(it => it.is_mine)
    else panic("they aren't in line")
  saved = borrower.send(Server.amendments.change_days(board_id, stop.id, Edit.of(stop.days, days)))
  expect saved == days
}

fn april(day: Int) -> Day { march(31 + day) }

// Returns the last days of Bo, Di and Cy, who have to be in that order.
fn last_days(board_id: Str) -> List<Day> {
  expect line_of(board_id) == ["Bo", "Di", "Cy"]
  signed_in("admin").send(Server.boards.one(board_id)).line.map(stop => stop.last_day)
}

// Returns the mail that anyone has been sent, each after its recipient's name.
fn all_mail(since: Checkpoint) -> List<Text> {
  names: List<Text> = ["Ann", "Bo", "Cy", "Di", "Sam", "admin"]
  names.flat_map(name => inbox(name, since).map(text => "{name}: {text}"))
}

test "fewer days bring the line forward, and nobody is emailed" with scenarios {
  play(() => {
    Cast { heron, ann, bo, cy, .. } = heron_with_line()
    wait(10s)
    since = checkpoint()
    change_to(bo, heron, 2)
    expect last_days(heron) == [march(5), march(11), march(29)]
    expect end_and_count(cy, heron) == (march(29), 3)
    expect all_mail(since).is_empty() and label_seen_by(ann, heron).value.address == "1 Bo Street"
    expect last_deeds(heron, 1) == ["Bo went from 5 working days to 2"]
  })
}

test "a loan that a return has put back can change its days" with scenarios {
  play(() => {
    Cast { heron, ann, bo, .. } = heron_with_line()
    mail(ann, heron)
    say_back_as(ann, heron)
    agree_as(bo, heron)
    change_to(bo, heron, 2)
    expect last_days(heron) == [march(5), march(11), march(29)]
  })
}

test "only its borrower changes a loan's days, and only while it's in line" with scenarios {
  play(() => {
    Cast { heron, ann, bo, di, sam, .. } = heron_with_line()
    loan_id = di.send(Server.boards.one(heron)).line[1].id
    changing = Server.amendments.change_days(heron, loan_id, Edit.of(3, each(2, 3, 4)))
    for other in [ann, bo, sam] { expect other.send(changing) fails e and e.kind is :forbidden }
    expect last_days(heron) == [march(10), march(17), april(2)]
    cancel_own(di, heron)
    expect di.send(changing) fails e and e.message.contains("no longer in line")

    // Her new loan isn't the one that she was looking at.
    borrow(di, heron, 3)
    expect di.send(changing) fails e and e.message.contains("no longer in line")
  })
}

test "a change of days that comes late doesn't undo a newer one" with scenarios {
  play(() => {
    Cast { heron, bo, .. } = heron_with_line()
    loan_id = bo.send(Server.boards.one(heron)).line[0].id
    change_to(bo, heron, 4)
    expect bo.send(Server.amendments.change_days(heron, loan_id, Edit.of(5, 2))) fails e
      and e.code == "changed_elsewhere"
    expect bo.send(Server.boards.one(heron)).line[0].days == 4
  })
}
