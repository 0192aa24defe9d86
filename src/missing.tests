import test_tabs
import server/scenarios { checkpoint }
import ./boards
import ./helpers/accounts { appoint, signed_in }
import ./helpers/collective { Cast, heron_with_ann, heron_with_line, member }
import ./helpers/dates { april, march, wait_until }
import ./helpers/deeds { borrow, extend_by, finish_as, lose, mail, receive, retire }
import ./helpers/inboxes { chases, found_text, told }
import ./helpers/shown { badges, desk_of, end_and_count, holding, last_deeds, line_of }
import ./loans { Wish }
import ./main { play }

const lost = "Sam has marked it missing. Everyone in line keeps their place."

test "a parcel is marked missing, and is found when it's received" with scenarios, test_tabs {
  play(() => {
    (Cast { heron, ann, bo, cy, di, sam }, ed) = (heron_with_line(), member("Ed", "Europe"))
    mail(ann, heron)
    wait_until(12)
    expect lose(di, heron) fails e and e.kind is :forbidden
    since = checkpoint()
    office = sam.open_tab("/boards/{heron}")
    office.click("Mark missing")
    office.type("Remark", "The carrier has no record")
    office.click("Mark as missing")
    expect office.is_visible("The carrier has no record") and office.is_visible("Mark found")
    office.close()

    expect told(lost, since) == ["Ann", "Bo", "Cy", "Di"]
    expect badges(ed, heron) == ["Missing", "9 days late"]
    for (waiting, days) in [(di, 3), (cy, 5)] {
      expect desk_of(waiting)[1..] == [
        "This board is missing.",
        "You keep your place, and your {days} working days.",
        "The board is 9 days late.",
      ]
    }

    wish = Wish { days: 1, week: :every_day }
    expect ed.send(Server.loans.quote(heron, wish)).answer == :refused("This board is missing.")

    wait_until(22)
    for name in ["Ann", "Bo", "Sam"] { expect chases(name, since).is_empty() }
    receive(bo, heron)
    expect holding(bo, heron).last_day == march(29)
      and told(found_text, since) == ["Ann", "Cy", "Di"]
    expect last_deeds(heron, 3) == ["Sam marked it missing", "Bo received it", "Bo marked it found"]
    expect end_and_count(di, heron) == (april(6), 0)
    expect end_and_count(cy, heron) == (april(23), 7)
    borrow(ed, heron, 1)
  })
}

test "the holder of a missing board can't add days, but can finish and mail it"
    with scenarios, test_tabs {
  play(() => {
    Cast { heron, ann, bo, sam, .. } = heron_with_line()
    mail(ann, heron)
    receive(bo, heron)
    since = checkpoint()
    lose(sam, heron)
    expect told(lost, since) == ["Bo", "Cy", "Di"] and holding(bo, heron).days_left == 5
    tab = bo.open_tab("/")
    expect tab.is_visible("This board is missing.") and not tab.is_visible("Ask for more days")
    expect extend_by(bo, heron, 1) fails e and e.message == "This board is missing."

    finish_as(bo, heron)
    expect bo.send(Server.boards.one(heron)).status is :missing
    mail(bo, heron)
    expect bo.send(Server.boards.one(heron)).status is :in_transit
    expect told(found_text, since) == ["Cy", "Di"]
  })
}

test "the idle holder of a missing board is told to let a steward know if they have it"
    with scenarios, test_tabs {
  play(() => {
    ((heron, ann), steward) = (heron_with_ann(), signed_in("admin"))
    lose(steward, heron)
    expect desk_of(ann)[1..]
      == ["This board is missing.", "If you have it, please let a steward know."]
    steward.send(Server.missing.mark_found(heron))
    expect desk_of(ann)[1..] == ["Nobody is in line, so keep it safe until someone asks."]
  })
}

test "a steward says that it's found, and one chase makes up for those that were missed"
    with scenarios, test_tabs {
  play(() => {
    Cast { heron, di, sam, .. } = heron_with_line()
    lose(sam, heron)
    expect lose(sam, heron) fails e and e.message == "It has already been marked missing."
    since = checkpoint()
    wait_until(12)
    expect di.send(Server.missing.mark_found(heron)) fails e and e.kind is :forbidden
    sam.open_tab("/boards/{heron}").click("Mark found")
    sam.send(Server.missing.mark_found(heron))
    expect told(found_text, since) == ["Ann", "Bo", "Cy", "Di"]
      and line_of(heron) == ["Bo", "Di", "Cy"]
    expect last_deeds(heron, 2) == ["Sam marked it missing", "Sam marked it found"]
    wait_until(13)
    expect chases("Ann", since) == ["Ann has yet to mark it sent, and it's 11 days overdue."]
  })
}

test "a sender who is in line again is told once, and a steward in line isn't told of their own deed"
    with scenarios {
  play(() => {
    Cast { heron, ann, di, .. } = heron_with_line()
    mail(ann, heron)
    borrow(ann, heron, 2)
    appoint("Di")
    since = checkpoint()
    lose(di, heron)
    expect told(lost.replace("Sam", "Di"), since) == ["Ann", "Bo", "Cy"]
  })
}

test "a parcel that has just arrived isn't marked missing" with scenarios {
  play(() => {
    Cast { heron, ann, bo, sam, .. } = heron_with_line()
    mail(ann, heron)
    receive(bo, heron)
    seen = Seen.of(Whereabouts { person: "Bo", is_in_mail: true })
    expect sam.send(Server.missing.mark_missing(heron, seen, "")) fails e
      and e.code == "changed_elsewhere"
  })
}

test "retiring a missing board clears the mark, and doesn't call it found" with scenarios {
  play(() => {
    Cast { heron, sam, .. } = heron_with_line()
    lose(sam, heron)
    since = checkpoint()
    retire(sam, heron)
    expect lose(sam, heron) fails e and e.message == "This board has been retired."
    sam.send(Server.boards.restore(heron))
    expect sam.send(Server.boards.one(heron)).status is :available
      and told(found_text, since).is_empty()
  })
}
