import test_tabs { css }
import server/scenarios
import ./helpers/collective { Cast, heron_with_ann, heron_with_bo, heron_with_line, member }
import ./helpers/dates { wait_until }
import ./helpers/deeds { borrow, cancel_own, mail, retire }
import ./helpers/shown { badges, desk_of }
import ./main { play }

// The strip has 100 days, and today, 1 March, is the eleventh. So a day is 1% of it.
test "the timeline draws each loan and trip over its own days" with scenarios, test_tabs {
  play(() => {
    ((heron, _), cy) = (heron_with_bo(), member("Cy", "Asia"))
    borrow(cy, heron, 3)
    tab = cy.open_tab("/boards")
    expect tab.is_visible("On loan") and tab.is_visible("With Bo in Europe · 1 in line")
    expect tab.texts(css(".month")) == ["Mar", "Apr", "May"]
    expect tab.attribute(css(".month", text: "Apr"), "style") == "left: 41%;"
    expect tab.attribute(css(".today"), "style") == "left: 10%;"

    // Bo has it from the 2nd to the 8th, it's in the mail through the 19th, and Cy ends on the
    // 24th.
    expect tab.attribute(css(".bar", text: "Bo"), "style") == "left: 11%; width: 7%;"
    expect tab.attribute(css(".bar.mail"), "style") == "left: 18%; width: 11%;"
    expect tab.attribute(css(".bar.mine"), "style") == "left: 29%; width: 5%;"
  })
}

test "the timeline names the current month once, on any day of it" with scenarios, test_tabs {
  play(() => {
    Cast { heron, cy, .. } = heron_with_line()
    (day, left) = each((10, 1), (11, 0), (12, 0), (30, 0))
    wait_until(day)
    tab = cy.open_tab("/boards")
    expect tab.texts(css(".month"))[..2] == ["Mar", "Apr"]
    expect tab.attribute(css(".month", text: "Mar"), "style") == "left: {left}%;"
    tab.visit("/boards/{heron}")
    expect tab.texts(css(".month"))[..2] == ["Mar", "Apr"]
  })
}

test "a board is overdue from the day after it's due in the mail" with scenarios, test_tabs {
  play(() => {
    Cast { heron, cy, .. } = heron_with_line()
    wait_until(1, time: 23h)
    expect badges(cy, heron) == ["To be mailed"] and desk_of(cy).size == 2
    wait_until(2, time: 1m)
    expect badges(cy, heron) == ["To be mailed", "1 day overdue"]
    expect desk_of(cy).last() == "The board is 1 day overdue."
  })
}

test "a board is only overdue from when the next in line asked for it" with scenarios, test_tabs {
  play(() => {
    ((heron, _), bo, di) = (heron_with_ann(), member("Bo", "Europe"), member("Di", "Europe"))
    wait_until(5)
    expect badges(bo, heron) == ["Available"]
    borrow(bo, heron, 5)
    wait_until(7)
    borrow(di, heron, 5)
    wait_until(10)
    expect badges(bo, heron) == ["To be mailed", "5 days overdue"]
    cancel_own(bo, heron)
    expect badges(bo, heron) == ["To be mailed", "3 days overdue"]
    cancel_own(di, heron)
    expect badges(bo, heron) == ["Available"]
  })
}

test "a parcel is late from the day after it's expected, until it's retired"
    with scenarios, test_tabs {
  play(() => {
    Cast { heron, ann, cy, sam, .. } = heron_with_line()
    mail(ann, heron)
    wait_until(3)
    expect badges(cy, heron) == ["In the mail"]
    wait_until(6)
    expect badges(cy, heron) == ["Late in the mail", "3 days late"]
    retire(sam, heron)
    expect badges(cy, heron) == ["Retired"]
  })
}
