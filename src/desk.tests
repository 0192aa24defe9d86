import calls { Seen }
import test_tabs { css }
import time
import server/scenarios { becomes_true, wait }
import ./helpers/accounts { joined, signed_in }
import ./helpers/collective { heron_with_ann, heron_with_bo, list_board, member, set_up }
import ./helpers/deeds { borrow, mail }
import ./helpers/shown { desk_of, sentences }
import ./loans { Wish }
import ./main { play }

test "an empty desk leads to the next thing to set up" with scenarios, test_tabs {
  play(() => {
    expect signed_in("admin").open_tab("/").is_visible("Set up regions")
    _ = set_up()
    expect joined("Ann").open_tab("/").is_visible("Add your address")
    expect member("Bo", "Asia").open_tab("/").is_visible("Find a board")
  })
}

test "a board goes from one desk to the next" with scenarios, test_tabs {
  play(() => {
    (heron, ann) = heron_with_ann()
    bo = member("Bo", "America")
    borrow(bo, heron, 5)
    (sender, recipient) = (ann.open_tab("/"), bo.open_tab("/"))
    expect sentences(sender) == [
      "Mail it today",
      "Bo in America is next. It's due in the mail on Mon, Mar 1.",
      "1 Bo Street",
    ]
    expect sentences(recipient) == [
      "You're next",
      "It should reach you on Mon, Mar 8, for 5 working days through Mon, Mar 15.",
    ]

    sender.click("I'm mailing it")
    sender.type("Carrier and tracking number (optional)", "RR1")
    sender.click("Mark as sent")
    expect sender.is_visible("Tracking: RR1")
    sender.click("Edit tracking")
    sender.type("Carrier and tracking number", "RR123")
    sender.click("Save")
    expect becomes_true(15s, () => recipient.is_visible("Tracking: RR123"))
    expect recipient.is_visible("Ann mailed it on Mon, Mar 1. It's expected on Mon, Mar 8.")

    recipient.click("It has arrived")
    recipient.type("Anything damaged or missing? (optional)", "A bent pin")
    recipient.click("Mark as received")
    expect sentences(recipient)[0] == "5 working days left after today"
    expect becomes_true(15s, () => sentences(sender).is_empty())
    recipient.click(css("a", text: "Heron"))
    expect recipient.texts(css(".deed"))[..2] == ["Bo received it", "Ann mailed it to Bo"]
    expect recipient.is_visible("A bent pin")
  })
}

test "a holder's desk counts down to the day to mail it" with scenarios, test_tabs {
  play(() => {
    (heron, bo) = heron_with_bo()
    borrow(member("Cy", "Asia"), heron, 5)
    wait(24h * 5)
    expect desk_of(bo) == [
      "1 working day left after today",
      "Your last working day is Mon, Mar 8.",
      "Cy in Asia is next. It's due in the mail on Tue, Mar 9.",
      "You'll get their address on Sun, Mar 7, or as soon as you're done.",
    ]

    for headline in [
      "1 working day left after today",
      "Today is your last working day",
      "Mail it today",
      "Mail it as soon as you can",
    ] {
      wait(24h)
      shown = desk_of(bo)
      expect shown.first() == headline and shown.last() == "1 Cy Street"
    }
  })
}

test "a holder who is done early looks after the board" with scenarios, test_tabs {
  play(() => {
    tab = heron_with_bo().1.open_tab("/")
    tab.click("I'm done")
    tab.click("End my loan")
    expect sentences(tab)
      == ["You're looking after it", "Nobody is in line, so keep it safe until someone asks."]
  })
}

test "a holder isn't late for a board that nobody had asked for" with scenarios, test_tabs {
  play(() => {
    (heron, ann) = heron_with_ann()
    wait(24h * 14)
    borrow(member("Bo", "Asia"), heron, 5)
    expect desk_of(ann)[..2]
      == ["Mail it today", "Bo in Asia is next. It's due in the mail on Mon, Mar 15."]
  })
}

test "a late parcel shows at both ends, and moves the dates of those in line"
    with scenarios, test_tabs {
  play(() => {
    (heron, ann) = heron_with_ann()
    others = ["Bo", "Cy", "Di"].map(name => member(name, "Europe"))
    for other in others { borrow(other, heron, 1) }
    mail(ann, heron)
    wait(24h * 5)
    expect desk_of(ann)[1] == "You mailed it on Mon, Mar 1. It's 3 days late."
    expect desk_of(others[0])[1] == "Ann mailed it on Mon, Mar 1. It's 3 days late."
    expect desk_of(others[2]) == [
      "1 ahead of you in line",
      "It should reach you on Mon, Mar 15, for 1 working day through Tue, Mar 16.",
      "The board is 3 days late.",
    ]
  })
}

test "a borrower is warned once a delay puts their date out of reach" with scenarios, test_tabs {
  play(() => {
    ((heron, _), bo) = (heron_with_ann(), member("Bo", "Europe"))
    wish = Wish { days: 2, week: :every_day, finish_by: time.Date.of(2027, 3, 5) }
    :offered(offer) = bo.send(Server.loans.quote(heron, wish)).answer else panic("it just fits")
    bo.send(Server.loans.book(heron, Seen.of(offer), ""))
    warning = "It's running late, so you may not finish by Fri, Mar 5."
    expect not desk_of(bo).has(warning)
    wait(24h)
    expect desk_of(bo).has(warning)
  })
}

test "a desk puts what's held first, and a board's screen has only its own card"
    with scenarios, test_tabs {
  play(() => {
    ((heron, _), bo) = (heron_with_ann(), member("Bo", "Europe"))
    _ = list_board(signed_in("admin"), "Wren", "Bo")
    borrow(bo, heron, 5)
    expect bo.open_tab("/").texts(css(".duty .board")) == ["Wren", "Heron"]
    expect bo.open_tab("/boards/{heron}").texts(css(".duty .board")) == ["Heron"]
  })
}
