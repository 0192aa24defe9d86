import test_tabs
import server/scenarios { checkpoint, wait }
import ./helpers/accounts { joined }
import ./helpers/collective {
  Cast, edit_profile, heron_with_ann, heron_with_line, member, region_id, set_up, settle,
}
import ./helpers/dates { wait_until }
import ./helpers/deeds { borrow, mail }
import ./helpers/inboxes { inbox }
import ./helpers/shown { desk_of, offer_for }
import ./main { play }

test "a member saves their details, and finds them again" with scenarios, test_tabs {
  play(() => {
    _ = set_up()
    tab = joined("Ann").open_tab("/account")
    expect tab.value("Name") == "Ann"
    tab.type("Region", "Asia")
    tab.type("Time zone", "tok")
    tab.click("Asia/Tokyo")
    tab.type("Postal address", "1 Chome\nTokyo")
    tab.click("Save details")
    expect tab.is_visible("Your details are saved.")
    tab.reload()
    expect tab.value("Postal address") == "1 Chome\nTokyo"
      and tab.value("Time zone") == "Asia/Tokyo"
  })
}

test "a region or a time zone that doesn't exist is refused" with scenarios {
  play(() => {
    (asia, ann) = (region_id(set_up(), "Asia"), joined("Ann"))
    good = Profile { name: "Ann", region_id: asia, time_zone: "UTC", address: "Here" }
    expect ann.send(Server.profile.save(Edit.of(none, some(Profile {
      ..good,
      region_id: "x",
    })))) fails e and e.message == "Choose a region."

    expect ann.send(Server.profile.save(Edit.of(none, some(Profile {
      ..good,
      time_zone: "x",
    })))) fails e and e.message == "Choose a time zone."
  })
}

test "a board moves with its holder, but nobody moves while one is coming to them" with scenarios {
  play(() => {
    ((heron, ann), bo) = (heron_with_ann(), member("Bo", "Asia"))
    settle(ann, "Asia")
    expect offer_for(bo, heron, 5).added_travel == 2
    borrow(bo, heron, 5)
    expect settle(bo, "Europe") fails e and e.message.contains("Heron is coming to your old region")
  })
}

test "a holder isn't emailed about a new address, and their card shows it even once it's mailed"
    with scenarios, test_tabs {
  play(() => {
    Cast { heron, ann, bo, .. } = heron_with_line()
    wait_until(1, time: 11h)
    since = checkpoint()
    edit_profile(bo, it => { it.address = "2 New Road" })
    wait(2h)
    expect inbox("Ann", since).is_empty() and desk_of(ann).last() == "2 New Road"
    mail(ann, heron)
    edit_profile(bo, it => { it.address = "3 Third Lane" })
    wait(2h)
    expect inbox("Ann", since).is_empty() and desk_of(ann).last() == "3 Third Lane"
  })
}
