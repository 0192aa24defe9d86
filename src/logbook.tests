import test_tabs { css }
import server/scenarios
import ./amendments
import ./helpers/collective { edit_profile, heron_with_ann, heron_with_bo, member }
import ./helpers/deeds { borrow }
import ./helpers/shown { label_seen_by }
import ./main { play }

test "older entries go on from where the newest ones end" with scenarios, test_tabs {
  play(() => {
    ((heron, ann), bo) = (heron_with_ann(), member("Bo", "Asia"))
    for days in 1..=7 {
      borrow(bo, heron, days)
      bo.send(Server.amendments.cancel(heron, label_seen_by(ann, heron).value.loan_id))
    }

    tab = bo.open_tab("/boards/{heron}")
    expect tab.texts(css(".deed")).last() == "Bo asked for 2 working days"
    tab.click("Older entries")
    expect tab.texts(css(".deed"))
      == ["Bo canceled their loan", "Bo asked for 1 working day", "Admin listed it as held by Ann"]
  })
}

test "a member who takes another name doesn't change what the logbook says of them" with scenarios {
  play(() => {
    (heron, bo) = heron_with_bo()
    edit_profile(bo, it => { it.name = "Cy" })
    expect bo.send(Server.logbook.newest(heron, none)).lines.map(line => line.text) == [
      "Bo received it",
      "Ann mailed it to Bo",
      "Bo asked for 5 working days",
      "Admin listed it as held by Ann",
    ]
  })
}
