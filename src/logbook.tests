import test_tabs { css }
import server/scenarios
import ./amendments
import ./collective { borrow, heron_with_ann, member }
import ./handover { label_seen_by }
import ./main { play }

test "older entries go on from where the newest ones end" with scenarios, test_tabs {
  play(() => {
    ((heron, ann), bo) = (heron_with_ann(), member("Bo", "Asia"))
    for days in 1..=7 {
      borrow(bo, heron, days)
      bo.send(Server.amendments.cancel(heron, label_seen_by(ann, heron).value.loan_id))
    }

    tab = bo.open_tab("/boards/{heron}")
    expect tab.texts(css(".deed")).last() == "Bo asked for 2 working days"
    tab.click("Older entries")
    expect tab.texts(css(".deed"))
      == ["Bo canceled their loan", "Bo asked for 1 working day", "Admin listed it as held by Ann"]
  })
}
