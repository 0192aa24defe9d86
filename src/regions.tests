import test_tabs { BrowserTab, css }
import server/scenarios { checkpoint, wait }
import ./helpers/accounts { joined, signed_in }
import ./helpers/collective { Cast, heron_with_line, set_trip, set_up }
import ./helpers/dates { march, may }
import ./helpers/inboxes { inbox }
import ./helpers/shown { end_and_count, last_days }
import ./main { play }

fn add_by_form(tab: BrowserTab, name: Str, within: Int, abroad: Int) {
  tab.click("Add a region")
  tab.type("Name", name)
  tab.type("Days within it", "{within}")
  tab.type("Days to and from other regions", "{abroad}")
  tab.click("Add region")
}

test "a new region has shipping days to and from every other" with scenarios, test_tabs {
  play(() => {
    tab = signed_in("admin").open_tab("/shipping")
    expect tab.is_visible("There are no regions yet.")
    add_by_form(tab, "Europe", 2, 7)
    add_by_form(tab, "Asia", 3, 9)
    expect tab.texts(css("td .days")) == ["2", "9", "9", "3"]

    add_by_form(tab, "EUROPE", 1, 1)
    expect tab.is_visible("There's already a region with that name.")
  })
}

test "each direction has its own days" with scenarios, test_tabs {
  play(() => {
    tab = set_up().open_tab("/shipping")
    tab.click("Edit America")
    tab.type("Days within it", "4")
    tab.type("Days to Europe", "6")
    tab.type("Days from Asia", "21")
    tab.click("Save")
    expect tab.texts(css("td .days")).join(" ") == "2 7 10 6 4 10 10 21 2"
  })
}

test "a steward whose screen is out of date doesn't undo another's edit" with scenarios {
  play(() => {
    steward = set_up()
    ListedRegion { id, details } = copy steward.send(Server.regions.list())[0]
    _ = steward.send(Server.regions.update(id, Edit.of(details, Details {
      ..details,
      days_within: 5,
    })))

    renaming = Edit.of(details, Details { ..details, name: "EU" })
    expect steward.send(Server.regions.update(id, renaming)) fails e
      and e.code == "changed_elsewhere"
  })
}

test "a member can't add or edit a region" with scenarios, test_tabs {
  play(() => {
    (_, ann) = (set_up(), joined("ann"))
    tab = ann.open_tab("/shipping")
    expect not tab.is_visible("Add a region") and not tab.is_visible("Edit Europe")
    expect ann.send(Server.regions.add("Mars", 1, 90)) fails e and e.kind is :forbidden
    ListedRegion { id, details } = copy ann.send(Server.regions.list())[0]
    expect ann.send(Server.regions.update(id, Edit.of(details, details))) fails e
      and e.kind is :forbidden
  })
}

test "slower mail makes a loan end later, which isn't refused, counted or emailed" with scenarios {
  play(() => {
    Cast { heron, cy, sam, .. } = heron_with_line()
    wait(10s)
    since = checkpoint()
    set_trip(sam, "Europe", "Asia", 45)
    expect last_days(heron) == [march(10), march(17), may(7)]
    wait(2h)
    expect end_and_count(cy, heron).1 == 7 and inbox("Cy", since).is_empty()
  })
}
