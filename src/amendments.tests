// Canceling a loan. Changes of days are in holder_days.tests, waiting_days.tests and
// late_saves.tests.
import tasks
import test_tabs { css }
import server/scenarios
import ../share/calendar { Week }
import ./board { Listing, Stay }
import ./boards
import ./handover
import ./helpers/accounts { appoint, invited, signed_in }
import ./helpers/collective { Cast, heron_with_ann, heron_with_line, member, settle }
import ./helpers/deeds { borrow, mail }
import ./helpers/journeys { loan_in, region_ids, shipping_of }
import ./helpers/shown { desk_of, label_seen_by, line_of }
import ./main { play }
import ./people
import ./shipping { ShippingDays }

test "a borrower or a steward cancels a loan, and those behind move up" with scenarios, test_tabs {
  play(() => {
    ((heron, _), bo) = (heron_with_ann(), member("Bo", "Europe"))
    borrow(bo, heron, 5)
    borrow(member("Cy", "Europe"), heron, 2)
    (client, button) = each((copy bo, "Cancel my loan"), (signed_in("admin"), "Cancel Bo's loan"))
    tab = client.open_tab("/boards/{heron}")
    tab.click(button)
    tab.click("Cancel the loan")
    expect tab.texts(css(".dates")) == ["Looking after it", "2 working days, through Fri, Mar 5"]
  })
}

test "nobody else cancels a loan, and nobody does once the board is mailed"
    with scenarios, test_tabs {
  play(() => {
    ((heron, ann), bo) = (heron_with_ann(), member("Bo", "Europe"))
    borrow(bo, heron, 5)
    canceling = Server.amendments.cancel(heron, bo.send(Server.boards.one(heron)).line[0].id)
    expect not ann.open_tab("/boards/{heron}").is_visible("Cancel Bo's loan")
    expect ann.send(canceling) fails e and e.kind is :forbidden
    mail(ann, heron)
    expect bo.send(canceling) fails e and e.message.contains("no longer in line")
  })
}

test "a parcel for someone who has canceled isn't marked as sent to the next" with scenarios {
  play(() => {
    ((heron, ann), bo) = (heron_with_ann(), member("Bo", "Europe"))
    borrow(bo, heron, 5)
    borrow(member("Cy", "Europe"), heron, 2)
    label = label_seen_by(ann, heron)
    bo.send(Server.amendments.cancel(heron, label.value.loan_id))
    expect ann.send(Server.handover.mark_sent(heron, label, "")) fails e
      and e.code == "changed_elsewhere"
    expect line_of(heron) == ["Cy"]
  })
}

test "a loan that's canceled just as it's marked sent is one or the other" with scenarios {
  play(() => {
    ((heron, ann), bo) = (heron_with_ann(), member("Bo", "Europe"))
    for borrower in [bo, member("Cy", "Europe")] { borrow(borrower, heron, 5) }
    label = label_seen_by(ann, heron)
    replies = simulate(only: [], () => tasks.map_index(2, i => if i == 0 {
      ann.post_call(Server.handover.mark_sent(heron, label, ""))
    } else {
      bo.post_call(Server.amendments.cancel(heron, label.value.loan_id))
    }))

    expect replies.count(reply => reply.status() == 200) == 1 and line_of(heron) == ["Cy"]
    expect replies.all(reply => reply.status() < 500)
    expect ann.send(Server.boards.one(heron)).current.person
      == if replies[0].status() == 200 { "Bo" } else { "Ann" }
  })
}

test "someone who is disabled loses their places in line" with scenarios {
  play(() => {
    ((heron, _), (bo, bo_id)) = (heron_with_ann(), invited("bo"))
    settle(bo, "Asia")
    for borrower in [bo, member("Cy", "Asia")] { borrow(borrower, heron, 5) }
    signed_in("admin").send(Server.people.set_disabled(bo_id, true))
    expect line_of(heron) == ["Cy"]
  })
}

test "a steward who holds a board is shown each address in its line, by canceling the loans in turn"
    with scenarios, test_tabs {
  play(() => {
    Cast { heron, ann, .. } = heron_with_line()
    appoint("Ann")
    for name in ["Bo", "Di", "Cy"] {
      expect desk_of(ann).last() == "1 {name} Street"
      ann.send(Server.amendments.cancel(heron, label_seen_by(ann, heron).value.loan_id))
    }
  })
}

type RegionIndex = Int where 0 <= it <= 2
type Count = Int where 0 <= it <= 30

data DrawnLoan { region: RegionIndex, days: LoanDays, week: Week, pushed_back: Count }

fn DrawnLoan.loan(self, borrower_id: Str) -> Loan {
  Loan {
    ..loan_in(region_ids[@region], @days),
    borrower_id,
    week: @week,
    pushed_back: @pushed_back,
  }
}

// A quote goes only by the board, so the next request is then placed as if they had never asked.
test "booking any place and at once canceling leaves a board just as it was" (
  waiting: List<DrawnLoan>,
  asked: DrawnLoan,
  days: [[ShippingDays; 3]; 3],
) {
  var db = State {}
  for id, region in shipping_of(days).regions { db.regions.insert(id, region) }
  board = Board {
    listing: Listing { name: "Heron", description: "" },
    custody: :held(Stay {
      holder_id: "ann",
      region_id: "eu",
      since: 0,
      last_day: 5,
      week: :every_day,
    }),
    line: List.filled_by(min(waiting.size, 8), i => waiting[i].loan("{i}")),
  }

  (loan, now) = (Loan { ..asked.loan("di"), pushed_back: 0 }, Moment.epoch())
  for slot in db.plan_for(board, now).slots(loan) {
    var booked = copy board
    booked.add_loan(loan, slot)
    expect after_canceling(db, booked, loan, now) == board
  }
}
