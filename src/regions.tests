import test_tabs { BrowserTab, css }
import server/scenarios
import ./account { joined, signed_in }
import ./main { play }

fn add_by_form(tab: BrowserTab, name: Str, within: Int, abroad: Int) {
  tab.click("Add a region")
  tab.type("Name", name)
  tab.type("Days within it", "{within}")
  tab.type("Days to and from other regions", "{abroad}")
  tab.click("Add region")
}

test "a new region has shipping days to and from every other" with scenarios, test_tabs {
  play(() => {
    tab = signed_in("admin").open_tab("/")
    expect tab.is_visible("There are no regions yet.")
    add_by_form(tab, "Europe", 2, 7)
    add_by_form(tab, "Asia", 3, 9)
    expect tab.texts(css("td .days")) == ["2", "9", "9", "3"]

    add_by_form(tab, "EUROPE", 1, 1)
    expect tab.is_visible("There's already a region with that name.")
  })
}

test "a member can't add a region" with scenarios, test_tabs {
  play(() => {
    ann = joined("ann")
    expect not ann.open_tab("/").is_visible("Add a region")
    expect ann.send(Server.regions.add("Mars", 1, 90)) fails e and e.kind is :forbidden
  })
}
