import test_tabs { css }
import server/scenarios
import ./collective { borrow, member }
import ./handover { heron_with_bo }
import ./main { play }

// The strip has 100 days, and today, 1 March, is the eleventh. So a day is 1% of it.
test "the timeline draws each loan and trip over its own days" with scenarios, test_tabs {
  play(() => {
    ((heron, _), cy) = (heron_with_bo(), member("Cy", "Asia"))
    borrow(cy, heron, 3)
    tab = cy.open_tab("/boards")
    expect tab.is_visible("On loan") and tab.is_visible("With Bo in Europe · 1 in line")
    expect tab.texts(css(".month")) == ["Mar", "Apr", "May"]
    expect tab.attribute(css(".month", text: "Apr"), "style") == "left: 41%;"
    expect tab.attribute(css(".today"), "style") == "left: 10%;"

    // Bo has it from the 2nd to the 8th, it's in the mail through the 19th, and Cy ends on the
    // 24th.
    expect tab.attribute(css(".bar", text: "Bo"), "style") == "left: 11%; width: 7%;"
    expect tab.attribute(css(".bar.mail"), "style") == "left: 18%; width: 11%;"
    expect tab.attribute(css(".bar.mine"), "style") == "left: 29%; width: 5%;"
  })
}
