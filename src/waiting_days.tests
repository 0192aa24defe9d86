// A borrower in line who changes their days.
import calls { Edit, Seen }
import tasks
import test_tabs { css }
import server/scenarios { becomes_true, checkpoint, wait }
import ./amendments
import ./board { Listing }
import ./boards
import ./handover
import ./helpers/accounts { set_disabled }
import ./helpers/collective { Cast, heron_with_ann, heron_with_line, member }
import ./helpers/dates { april, march, may, wait_until }
import ./helpers/deeds {
  agree_as, borrow, borrow_by, cancel_own, change_to, lose, mail, post_change, receive,
  save_days_by_form, say_back_as,
}
import ./helpers/inboxes { all_mail }
import ./helpers/shown { end_and_count, holding, label_seen_by, last_days, last_deeds }
import ./main { play }
import ./missing

test "fewer days bring the line forward, and nobody is emailed" with scenarios, test_tabs {
  play(() => {
    Cast { heron, ann, bo, cy, .. } = heron_with_line()
    wait(10s)
    (since, tab) = (checkpoint(), bo.open_tab("/boards/{heron}"))
    save_days_by_form(tab, 2)
    expect tab.texts(css(".dates"))[1..] == [
      "2 working days, through Fri, Mar 5",
      "3 working days, through Thu, Mar 11",
      "5 working days, through Mon, Mar 29",
    ]

    expect last_days(heron) == [march(5), march(11), march(29)]
    expect end_and_count(cy, heron) == (march(29), 3)
    expect all_mail(since).is_empty() and label_seen_by(ann, heron).value.address == "1 Bo Street"
    expect last_deeds(heron, 1) == ["Bo went from 5 working days to 2"]
  })
}

test "a loan that a return has put back can change its days" with scenarios {
  play(() => {
    Cast { heron, ann, bo, .. } = heron_with_line()
    mail(ann, heron)
    say_back_as(ann, heron)
    agree_as(bo, heron)
    change_to(bo, heron, 2)
    expect last_days(heron) == [march(5), march(11), march(29)]
  })
}

test "only its borrower changes a loan's days, and only while it's in line" with scenarios {
  play(() => {
    Cast { heron, ann, bo, di, sam, .. } = heron_with_line()
    loan_id = di.send(Server.boards.one(heron)).line[1].id
    changing = Server.amendments.change_days(heron, loan_id, Seen.of(0), each(2, 3, 4))
    for other in [ann, bo, sam] { expect other.send(changing) fails e and e.kind is :forbidden }
    expect last_days(heron) == [march(10), march(17), april(2)]
    cancel_own(di, heron)
    expect di.send(changing) fails e and e.message.contains("no longer in line")

    // Her new loan isn't the one that she was looking at.
    borrow(di, heron, 3)
    expect di.send(changing) fails e and e.message.contains("no longer in line")
  })
}

const ends_4_days_later =
  "To fit in another request, your loan now ends 4 days later. You keep all of your working days."

test "more days move the line back, and the same number changes nothing" with scenarios, test_tabs {
  play(() => {
    Cast { heron, cy, di, .. } = heron_with_line()
    wait(10s)
    (since, tab) = (checkpoint(), di.open_tab("/"))
    for _ in 0..2 {
      save_days_by_form(tab, 5)
      expect not tab.is_visible("Save")
      expect tab.is_visible(
        "It should reach you on Sat, Mar 13, for 5 working days through Fri, Mar 19."
      )
      expect last_days(heron) == [march(10), march(19), april(6)]
      expect all_mail(since) == [("Cy", ends_4_days_later)]
      expect last_deeds(heron, 2)
        == ["Di asked for 3 working days", "Di went from 3 working days to 5"]
    }

    expect end_and_count(di, heron).1 == 0 and end_and_count(cy, heron).1 == 7 + 4
  })
}

test "more days go up to the longest loan, and fewer may stay over it" with scenarios {
  play(() => {
    Cast { heron, cy, sam, .. } = heron_with_line()
    expect change_to(cy, heron, 16) fails e
      and e.message == "This board is lent for up to 15 working days."
    change_to(cy, heron, 15)
    expect last_days(heron) == [march(10), march(17), april(16)]

    listing = sam.send(Server.boards.one(heron)).listing
    _ = sam.send(Server.boards.update(heron, Edit.of(listing, Listing {
      ..listing,
      longest_loan: 10,
    })))

    for _ in 0..2 { change_to(cy, heron, 12) }
    expect change_to(cy, heron, 13) fails e
      and e.message == "This board is lent for up to 10 working days."
    expect end_and_count(cy, heron) == (april(13), 7)
  })
}

test "a borrower can't pass their own date, and gets the days that they last saved" with scenarios {
  play(() => {
    Cast { heron, ann, bo, .. } = heron_with_line(bo_finishes_by: march(12))
    expect change_to(bo, heron, 8) fails e and e.message == "You'd miss your date to finish by."
    change_to(bo, heron, 7)
    expect last_days(heron) == [march(12), march(18), april(5)]

    loan_id = label_seen_by(ann, heron).value.loan_id
    mail(ann, heron)
    expect bo.send(Server.amendments.change_days(heron, loan_id, Seen.of(1), 6)) fails e
      and e.message.contains("the board has been mailed")
    wait_until(3)
    receive(bo, heron)
    expect holding(bo, heron).last_day == march(12)
  })
}

test "a borrower who is already late can take fewer days, though not more" with scenarios {
  play(() => {
    Cast { heron, bo, .. } = heron_with_line(bo_finishes_by: march(12))
    wait_until(15)
    change_to(bo, heron, 3)
    expect change_to(bo, heron, 4) fails e and e.message == "You'd miss your date to finish by."
    expect end_and_count(bo, heron) == (march(22), 0)
  })
}

test "more days can't push someone behind past their 30 days" with scenarios {
  play(() => {
    Cast { heron, bo, cy, di, .. } = heron_with_line()
    change_to(di, heron, 15)
    change_to(bo, heron, 7)
    expect end_and_count(cy, heron) == (april(23), 28)
    wait(10s)
    since = checkpoint()
    expect change_to(bo, heron, 8) fails e
      and e.message == "Cy would be pushed back by over 30 days in all."
      and e.field is none
    expect end_and_count(cy, heron) == (april(23), 28) and all_mail(since).is_empty()

    // Her own extra days aren't held to that.
    change_to(cy, heron, 15)
    expect end_and_count(cy, heron) == (may(7), 28)
  })
}

test "more days can't push someone behind past their date" with scenarios {
  play(() => {
    ((heron, _), bo, di) = (heron_with_ann(), member("Bo", "Europe"), member("Di", "Europe"))
    borrow(bo, heron, 5)
    borrow_by(di, heron, 3, march(18))
    change_to(bo, heron, 7)
    expect change_to(bo, heron, 8) fails e and e.message == "Di wouldn't finish in time."
    expect end_and_count(di, heron) == (march(18), 1)
  })
}

test "while a board is held up, a borrower can take fewer days but not more" with scenarios {
  play(() => {
    (Cast { heron, di, sam, .. }, is_missing) = (heron_with_line(), each(true, false))
    if is_missing { lose(sam, heron) } else { set_disabled("Ann", true) }
    expect change_to(di, heron, 4) fails e
      and e.message
        == if is_missing {
          "This board is missing."
        } else {
          "This board is held up, and needs a steward."
        }

    for days in [3, 2] { change_to(di, heron, days) }
    if is_missing { sam.send(Server.missing.mark_found(heron)) } else { set_disabled("Ann", false) }
    expect last_days(heron) == [march(10), march(16), april(2)]
  })
}

test "the page says why days are refused, and nothing changes" with scenarios, test_tabs {
  play(() => {
    Cast { heron, cy, .. } = heron_with_line()
    (days, reason) = each(
      (0, "Enter from 1 to 60 working days."),
      (16, "This board is lent for up to 15 working days."),
    )

    tab = cy.open_tab("/")
    save_days_by_form(tab, days)
    expect tab.is_visible(reason) and last_days(heron) == [march(10), march(17), april(2)]
    expect last_deeds(heron, 1) == ["Di asked for 3 working days"]
  })
}

test "a member is only offered a way to change their own days, until it's mailed"
    with scenarios, test_tabs {
  play(() => {
    Cast { heron, ann, bo, sam, .. } = heron_with_line()
    path = each("/", "/boards/{heron}")
    for other in [ann, sam] { expect not other.open_tab(path).is_visible("Change my days") }
    tab = bo.open_tab(path)
    expect tab.count("Change my days") == 1
    tab.click("Change my days")
    expect tab.value("Working days") == "5"
    mail(ann, heron)
    expect becomes_true(10s, () => tab.is_visible("On its way to you"))
    expect not tab.is_visible("Change my days") and not tab.is_visible("Save")
  })
}

test "days that are changed just as the board is mailed are either refused or given"
    with scenarios {
  play(() => {
    (Cast { heron, ann, bo, .. }, days) = (heron_with_line(), each(2, 7))
    (label, stop) = (label_seen_by(ann, heron), bo.send(Server.boards.one(heron)).line[0])
    replies = simulate(only: [], () => tasks.map_index(2, i => if i == 0 {
      ann.post_call(Server.handover.mark_sent(heron, label, ""))
    } else {
      post_change(bo, heron, stop, days)
    }))

    expect replies[0].status() == 200 and replies[1].status() is 200 | 400
    receive(bo, heron)
    expect holding(bo, heron).days_left == if replies[1].status() == 200 { days } else { 5 }
  })
}

test "two borrowers who add days at once can't together push a third too far" with scenarios {
  play(() => {
    Cast { heron, bo, cy, di, .. } = heron_with_line()
    (borrowers, line) = ([bo, di], cy.send(Server.boards.one(heron)).line)
    replies = simulate(only: [], () => {
      tasks.map_index(2, i => post_change(borrowers[i], heron, line[i], 15))
    })

    expect replies.map(reply => reply.status()).sorted() == [200, 400]
    expect end_and_count(cy, heron)
      == if replies[0].status() == 200 { (april(16), 21) } else { (april(20), 25) }
  })
}
