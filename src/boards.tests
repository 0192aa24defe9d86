import test_tabs { css }
import server/scenarios { anonymous, becomes_true }
import ./helpers/accounts { invited, set_disabled, signed_in }
import ./helpers/collective {
  Cast, edit_profile, heron_with_ann, heron_with_line, list_board, member, set_up, settle,
}
import ./helpers/deeds { borrow, lose, mail, receive }
import ./helpers/shown { desk_of, holding, line_of, offer_for, sentences }
import ./loans { Wish }
import ./main { play }
import ./people

test "a steward lists a board and edits it, and members see who has it" with scenarios, test_tabs {
  play(() => {
    (office, ann) = (set_up().open_tab("/boards"), member("Ann", "Asia"))
    expect office.is_visible("No boards have been listed yet.")
    office.click("List a board")
    office.type("Name", "Heron")
    office.type("Who has it now", "Ann (Asia), Ann@example.com")
    office.click("List it")
    expect office.texts(css(".deed")) == ["Admin listed it as held by Ann"]
    office.click("Edit")
    office.type("Name", "Heron B")
    office.click("Save")

    tab = ann.open_tab("/boards")
    expect tab.is_visible("Available") and tab.is_visible("With Ann in Asia")
    expect not tab.is_visible("List a board")
    tab.click("Heron B")
    expect not tab.is_visible("Edit")
  })
}

test "only a steward can tell two members of one name apart by their email addresses"
    with scenarios, test_tabs {
  play(() => {
    (steward, first, second) = (set_up(), member("Bo", "Europe"), member("Bob", "Europe"))
    edit_profile(second, it => { it.name = "Bo" })

    office = steward.open_tab("/boards")
    office.click("List a board")
    expect office.texts(css("option")).sorted()
      == ["Bo (Europe), Bo@example.com", "Bo (Europe), Bob@example.com", "Choose…"]
    office.type("Name", "Heron")
    office.type("Who has it now", "Bo (Europe), Bob@example.com")
    office.click("List it")
    [heron] = second.send(Server.boards.list()) else panic("there's one board")
    expect heron.current.is_mine

    cy = member("Cy", "Europe")
    borrow(first, heron.id, 5)
    expect cy.send(Server.boards.keepers()) fails e and e.kind is :forbidden
    expect not cy.open_tab("/boards/{heron.id}").screen().contains("@example.com")
  })
}

test "a board needs a name of its own, and a holder who has an address" with scenarios {
  play(() => {
    (steward, _) = (set_up(), member("Ann", "Asia"))
    _ = list_board(steward, "Heron", "Ann")
    expect list_board(steward, "heron", "Ann") fails e
      and e.message.contains("Another board has that name")
    expect steward.send(
      Server.boards.add(Listing { name: "Wren", description: "" }, "nobody")
    ) fails e and e.message == "Choose someone who has saved their address."
  })
}

test "a member can't list, edit or retire a board, and a visitor can't see one" with scenarios {
  play(() => {
    (steward, ann) = (set_up(), member("Ann", "Asia"))
    id = list_board(steward, "Heron", "Ann")
    listing = ann.send(Server.boards.one(id)).listing
    expect ann.send(Server.boards.add(listing, "")) fails e and e.kind is :forbidden
    expect ann.send(Server.boards.update(id, Edit.of(listing, listing))) fails e
      and e.kind is :forbidden
    expect ann.send(Server.boards.retire(id, Seen.of(List<Text>()))) fails e
      and e.kind is :forbidden
    expect ann.send(Server.boards.restore(id)) fails e and e.kind is :forbidden
    expect anonymous().send(Server.boards.one(id)) fails e and e.kind is :signed_out
  })
}

test "a board that's lost in the mail is retired, and brought back when it turns up"
    with scenarios, test_tabs {
  play(() => {
    (heron, ann) = heron_with_ann()
    (bo, cy) = (member("Bo", "Asia"), member("Cy", "Asia"))
    for borrower in [bo, cy] { borrow(borrower, heron, 5) }
    mail(ann, heron)
    office = signed_in("admin").open_tab("/boards/{heron}")
    office.click("Retire")
    expect office.is_visible("This cancels 1 waiting loan, and nobody can ask for it.")
    office.click("Retire it")
    expect line_of(heron).is_empty() and bo.open_tab("/").is_visible("Find a board")
    expect cy.open_tab("/boards/{heron}").is_visible("This board has been retired.")

    receive(bo, heron)
    office.click("Bring it back")
    borrow(cy, heron, 5)
    expect holding(bo, heron).days_left == 5 and line_of(heron) == ["Cy"]
  })
}

test "a board that's brought back is planned from where its recipient now lives" with scenarios {
  play(() => {
    (heron, ann) = heron_with_ann()
    (bo, cy, steward) = (member("Bo", "Europe"), member("Cy", "Europe"), signed_in("admin"))
    borrow(bo, heron, 5)
    mail(ann, heron)
    steward.send(Server.boards.retire(heron, Seen.of(List<Text>())))
    settle(bo, "Asia")
    steward.send(Server.boards.restore(heron))
    expect offer_for(cy, heron, 5).added_travel == 10
  })
}

test "a board isn't listed as held by someone who has been disabled" with scenarios {
  play(() => {
    (steward, (bo, bo_id)) = (set_up(), invited("bo"))
    settle(bo, "Asia")
    steward.send(Server.people.set_disabled(bo_id, true))
    expect steward.send(Server.boards.keepers()).is_empty()
    expect steward.send(Server.boards.add(Listing { name: "Wren", description: "" }, bo_id)) fails e
      and e.message == "Their account has been disabled."
  })
}

const held_up_text = "This board is held up, and needs a steward."

test "a board whose holder is disabled is held up until they're enabled" with scenarios, test_tabs {
  play(() => {
    ((heron, _), bo, di) = (heron_with_ann(), member("Bo", "Europe"), member("Di", "Europe"))
    borrow(bo, heron, 5)
    offer = offer_for(di, heron, 5)
    booking = Server.loans.book(heron, Seen.of(offer), "")
    set_disabled("Ann", true)

    expect di.send(booking) fails e and e.message == held_up_text
    expect di.send(Server.loans.quote(heron, offer.wish)).answer == :refused(held_up_text)
    tab = di.open_tab("/boards/{heron}")
    expect tab.is_visible(held_up_text) and not tab.is_visible("Book this loan")
    expect di.open_tab("/boards").is_visible("Held up")
    expect desk_of(bo)
      == ["You're next", held_up_text, "You keep your place, and your 5 working days."]
    expect line_of(heron) == ["Bo"]

    set_disabled("Ann", false)
    expect becomes_true(15s, () => tab.is_visible("Book this loan"))
    expect not desk_of(bo).has(held_up_text)
    di.send(booking)
    expect line_of(heron) == ["Bo", "Di"]
  })
}

test "a board that's held up says why, and missing comes first" with scenarios, test_tabs {
  play(() => {
    Cast { heron, ann, cy, sam, .. } = heron_with_line()
    mail(ann, heron)
    (is_missing, is_disabled) = each((true, false), (false, true), (true, true))
    if is_missing { lose(sam, heron) }
    if is_disabled { set_disabled("Bo", true) }
    (status, word, text) = if is_missing {
      ("missing", "missing", "This board is missing.")
    } else {
      ("held_up", "held up", held_up_text)
    }

    expect cy.send(Server.boards.held_up_ids()) == [heron]
    expect cy.post_call(Server.boards.one(heron)).contains("\"status\":\"{status}\"")
    waiting: List<Text> = [
      "1 ahead of you in line",
      text,
      "You keep your place, and your 5 working days.",
    ]
    tab = cy.open_tab("/boards/{heron}")
    expect desk_of(cy) == waiting and sentences(tab) == waiting
    expect tab.is_visible("Don't count on these dates while it's {word}.")

    // Only those in line are told that it needs a steward.
    expect desk_of(ann).has(text) == is_missing
  })
}

test "a parcel is held up by its recipient and not its sender, and its line may still cancel"
    with scenarios, test_tabs {
  play(() => {
    (heron, ann) = heron_with_ann()
    (bo, cy, di) = (member("Bo", "Europe"), member("Cy", "Asia"), member("Di", "Europe"))
    borrow(bo, heron, 5)
    mail(ann, heron)
    set_disabled("Ann", true)
    borrow(cy, heron, 5)

    set_disabled("Bo", true)
    wish = Wish { days: 5, week: :monday_to_friday }
    expect di.send(Server.loans.quote(heron, wish)).answer == :refused(held_up_text)
    tab = cy.open_tab("/")
    expect tab.is_visible(held_up_text)
    tab.click("Cancel my loan")
    tab.click("Cancel the loan")
    expect line_of(heron).is_empty()
  })
}
