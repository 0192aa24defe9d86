import tasks
import test_tabs { BrowserTab, css }
import server/scenarios { becomes_true, kill, start, wait }
import ../share/calendar { date_of }
import ./boards
import ./helpers/accounts { joined, signed_in }
import ./helpers/collective { heron_with_ann, heron_with_bo, member }
import ./helpers/dates { april, march }
import ./helpers/deeds { borrow, cancel_own }
import ./helpers/shown { end_and_count, line_of, offer_for }
import ./main { play }
import ./regions

test "a member is quoted a place with its dates, and books it" with scenarios, test_tabs {
  play(() => {
    (heron, _) = heron_with_ann()
    borrow(member("Bo", "Europe"), heron, 2)
    borrow(member("Cy", "Asia"), heron, 5)
    tab = member("Di", "Europe").open_tab("/boards/{heron}")
    tab.type("Working days", "3")
    tab.type("I work on it", "Weekends")
    expect tab.is_visible("After Bo, adding 2 days of travel") and tab.is_visible("Cy moves back")
    expect tab.texts(css(".offer dd")) == ["Mon, Mar 8", "Sat, Mar 20", "15 days"]

    tab.click("Every place we considered")
    expect tab.texts(css(".weighed small")) == [
      "It's already being packed for Bo.",
      "This is the best fit.",
      "It fits, but with more travel.",
    ]
    expect tab.is_visible("After Cy, adding 10 days of travel")

    tab.click("Book this loan")
    expect tab.texts(css(".stop strong")) == ["Ann", "Bo", "Di", "Cy"]
    expect tab.texts(css(".trip, .dates")) == [
      "Looking after it",
      "Leaves Mon, Mar 1 · 2 days in the mail · Expected Wed, Mar 3",
      "2 working days, through Fri, Mar 5",
      "Leaves Sat, Mar 6 · 2 days in the mail · Expected Mon, Mar 8",
      "3 working days, through Sat, Mar 20",
      "Leaves Sun, Mar 21 · 10 days in the mail · Expected Wed, Mar 31",
      "5 working days, through Wed, Apr 7",
    ]
    expect tab.is_visible("You're already in line for this board.")
  })
}

test "neighbors go ahead of a distant member only until they've waited 30 days" with scenarios {
  play(() => {
    (heron, _) = heron_with_ann()
    borrow(member("Bo", "Europe"), heron, 2)
    borrow(member("Far", "Asia"), heron, 5)

    // Each of these takes two weeks, with its trip.
    for name in ["Cy", "Di", "Ed"] { borrow(member(name, "Europe"), heron, 9) }
    expect line_of(heron) == ["Bo", "Cy", "Di", "Far", "Ed"]
  })
}

test "a request that can't be met says why" with scenarios, test_tabs {
  play(() => {
    (heron, _) = heron_with_ann()
    tab = member("Bo", "Asia").open_tab("/boards/{heron}")
    tab.type("Must finish by (optional)", "2027-02-28")
    expect tab.is_visible("That date has already passed.")
    tab.type("Must finish by (optional)", "2027-03-17")
    expect tab.is_visible(nowhere) and not tab.is_visible("Book this loan")
    tab.type("Must finish by (optional)", each("2027-03-18", "9999-12-31"))
    expect tab.is_visible("Book this loan")
    tab.type("Working days", "16")
    expect tab.is_visible("This board is lent for up to 15 working days.")
    tab.type("Working days", "0")
    expect tab.is_visible("Enter from 1 to 15 working days.")
  })
}

test "the server refuses a booking that the page wouldn't offer" with scenarios {
  play(() => {
    (heron, ann) = heron_with_ann()
    bo = member("Bo", "Asia")
    offer = offer_for(bo, heron, 5)
    too_long = Seen.of(Offer { ..offer, wish: Wish { ..offer.wish, days: 16 } })
    expect bo.send(Server.loans.book(heron, too_long, "")) fails e
      and e.message.contains("up to 15")

    booking = Server.loans.book(heron, Seen.of(offer), "")
    expect ann.send(booking) fails e and e.message.contains("with you, or on its way")
    expect joined("Cy").send(booking) fails e and e.message.contains("Add your address")
    bo.send(booking)
    expect bo.send(booking) fails e and e.message == "You're already in line for this board."
  })
}

test "of several who take the same place at once, one gets it and the rest are told"
    with scenarios {
  play(() => {
    (heron, _) = heron_with_ann()
    rivals = ["Bo", "Cy", "Di"].map(name => member(name, "Asia"))
    booking = Server.loans.book(heron, Seen.of(offer_for(rivals[0], heron, 5)), "")
    replies =
      simulate(only: [], () => tasks.map_index(rivals.size, i => rivals[i].post_call(booking)))
    expect replies.count(reply => reply.contains("changed since you saw it")) == 2
    expect line_of(heron).size == 1
  })
}

test "a loan is booked once whatever the network does, and outlasts a restart"
    with scenarios, test_tabs {
  play(() => {
    (heron, _) = heron_with_ann()
    tab = member("Bo", "Asia").open_tab("/boards/{heron}")
    expect tab.is_visible("Book this loan")
    tab.set_network(each(:lost_request(1), :lost_reply(1), :repeat(5s)))
    tab.click("Book this loan")
    wait(45s)
    expect tab.texts(css(".deed"))
      == ["Bo asked for 5 working days", "Admin listed it as held by Ann"]
    kill()
    start([])
    expect line_of(heron) == ["Bo"]
  })
}

test "a quote that changes on the screen isn't booked until it's pressed again"
    with scenarios, test_tabs {
  play(() => {
    (heron, _) = heron_with_ann()
    (tab, cy) = (member("Bo", "Asia").open_tab("/boards/{heron}"), member("Cy", "Asia"))
    expect tab.is_visible("After Ann, adding 10 days of travel")
    tab.hide()
    borrow(cy, heron, 5)
    tab.show()
    tab.click("Book this loan")
    expect tab.is_visible("After Cy, adding 2 days of travel") and line_of(heron) == ["Cy"]
    tab.click("Book this loan")
    expect line_of(heron) == ["Cy", "Bo"]
  })
}

test "a line takes 100 loans, and no more" with scenarios {
  set_time_limit(2m)
  play(() => {
    (heron, _) = heron_with_ann()
    for number in 1..=100 {
      borrow(member("m{number}", "Asia"), heron, 15)
      wait(10m)  // The server limits how fast people can join.
    }

    expect member("Late", "Asia").send(Server.boards.one(heron)).borrowing_refusal
      == "The line for this board is full."
  })
}

test "a stop that's a shortcut is shown as saving travel" with scenarios, test_tabs {
  play(() => {
    (heron, _) = heron_with_bo()
    _ = signed_in("admin").send(Server.regions.add("Gulf", 1, 3))
    borrow(member("Cy", "Asia"), heron, 5)
    expect member("Di", "Gulf")
      .open_tab("/boards/{heron}")
      .is_visible("After Bo, saving 4 days of travel")
  })
}

// ## Typing a date to finish by
// `tab.type` sets a whole date at once, so these press its keys as a person would.

const date_field = "Must finish by (optional)"
const unfinished = "That date is unfinished, or doesn't exist. Please correct it or clear it."
const bad_year = "The year needs four digits. Please correct the date or clear it."

fn press_keys(tab: BrowserTab, keys: Str) {
  for key in keys.chars { tab.press("{key}") }
}

test "a mistyped date can't be booked until it's corrected or cleared" with scenarios, test_tabs {
  set_time_limit(2m)
  play(() => {
    (heron, _) = heron_with_ann()
    borrow(member("Bo", "Europe"), heron, 5)
    cy = member("Cy", "Asia")
    (keys, problem) = each(("033127", bad_year), ("0331", unfinished), ("033120277", bad_year))
    tab = cy.open_tab("/boards/{heron}")
    tab.focus(date_field)
    press_keys(tab, keys)
    expect not tab.is_visible("Book this loan") and tab.is_visible(problem)
    tab.click("What for (optional)")
    expect not tab.is_visible("Book this loan") and tab.is_visible(problem)

    is_corrected = each(true, false)
    if is_corrected {
      tab.focus(date_field)
      press_keys(tab, "03312027")
    } else {
      tab.click("Clear the date")
    }

    expect not tab.screen().contains("Please")
    tab.click("Book this loan")
    expect end_and_count(cy, heron).0 == march(26)
    di = member("Di", "Europe")
    borrow(di, heron, 10)
    if is_corrected {
      expect line_of(heron) == ["Bo", "Cy", "Di"] and end_and_count(cy, heron).0 == march(26)
      expect end_and_count(di, heron).0 == april(20)
    } else {
      expect line_of(heron) == ["Bo", "Di", "Cy"] and end_and_count(cy, heron).0 == april(13)
    }
  })
}

// Types over the month, the day or the year. A blank text erases it.
fn retype(tab: BrowserTab, part: Size, text: Str) {
  tab.focus("I work on it")
  for _ in 0..=part { tab.press("tab") }
  if text.is_empty() { tab.press("backspace") } else { press_keys(tab, text) }
}

test "whatever is typed, a loan is only offered and booked with the date that the field shows"
    with scenarios, test_tabs {
  set_time_limit(5m)
  play(() => {
    ((heron, _), bo) = (heron_with_ann(), member("Bo", "Europe"))
    (month, day) = (each("03", "04", ""), each("30", "31", ""))
    tab = bo.open_tab("/boards/{heron}")
    var shown: List<Text> = ["", "", ""]
    for year in ["27", "20277", "", "2027"] {
      for part, text in [month, day, year] {
        if shown[part] == text { continue }
        retype(tab, part, text)
        shown[part] = text
        meant = time.Date.parse("{shown[2]}-{shown[0]}-{shown[1]}")
        is_right = meant is not none or shown.all(it => it.is_empty())
        expect tab.is_visible("Book this loan") == is_right
        expect tab.screen().contains("Please correct") == not is_right
        if not is_right { continue }

        tab.click("Book this loan")
        expect bo.send(Server.boards.one(heron)).line[0].finish_by.map(date_of) == meant
        cancel_own(bo, heron)
        expect becomes_true(10s, () => tab.is_visible("Book this loan"))
        shown.fill("")
      }
    }
  })
}
