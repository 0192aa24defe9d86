import tasks
import test_tabs
import server/scenarios { becomes_true, checkpoint }
import ./boards
import ./handover
import ./helpers/accounts { appoint, set_disabled }
import ./helpers/collective { Cast, heron_with_ann, heron_with_line, member, settle }
import ./helpers/dates { april, march, wait_until }
import ./helpers/deeds {
  agree_as, borrow, cancel_own, decline_as, lose, mail, receive, retire, say_back_as,
}
import ./helpers/inboxes { found_text, told }
import ./helpers/shown {
  desk_of, end_and_count, holding, last_deeds, line_of, offer_for, question_seen_by, stuck_list,
}
import ./loans
import ./main { play }

// Ann mails Heron to Bo on 1 March, and it's now the 15th.
fn heron_in_the_mail() -> Cast {
  cast = heron_with_line()
  mail(cast.ann, cast.heron, tracking: "RR123")
  wait_until(15, time: 9h)
  cast
}

const asked = "Ann says that it's back with them, or never left. Please agree or decline."
const no_question = "Nobody is waiting for an answer about this board."

test "a sender says that a parcel is back, and it stays in the mail until someone answers"
    with scenarios, test_tabs {
  play(() => {
    (Cast { heron, ann, bo, di, sam, .. }, since) = (heron_in_the_mail(), checkpoint())
    for other in [bo, di, sam] {
      expect say_back_as(other, heron) fails e and e.kind is :forbidden
    }

    say_back_as(ann, heron)
    expect told(asked, since) == ["Bo"]
    expect di.send(Server.boards.one(heron)).status is :late_in_transit
    expect stuck_list(sam)[..3] == ["Heron", "12 days late", "Awaits an answer about a return"]
  })
}

test "a parcel that never left is on the stewards' list at once" with scenarios, test_tabs {
  play(() => {
    Cast { heron, ann, sam, .. } = heron_with_line()
    mail(ann, heron)
    say_back_as(ann, heron)
    expect stuck_list(sam)[..2] == ["Heron", "Awaits an answer about a return"]
  })
}

test "only its recipient, or a steward who isn't its sender, answers" with scenarios {
  play(() => {
    Cast { heron, ann, di, sam, .. } = heron_in_the_mail()
    expect decline_as(sam, heron) fails e and e.message == no_question
    expect agree_as(sam, heron) fails e and e.message == no_question
    say_back_as(ann, heron)
    if each(false, true) { appoint("Ann") }
    for other in [ann, di] {
      expect decline_as(other, heron) fails e and e.kind is :forbidden
      expect agree_as(other, heron) fails e and e.kind is :forbidden
    }
  })
}

test "after a decline it's still in the mail, and its sender may say so again" with scenarios {
  play(() => {
    (Cast { heron, ann, bo, sam, .. }, since) = (heron_in_the_mail(), checkpoint())
    for (client, name) in [(bo, "Bo"), (sam, "Sam")] {
      say_back_as(ann, heron)
      decline_as(client, heron)
      deed = "{name} declined its return to Ann"
      expect told("{deed}, so it still counts as in the mail.", since)
        == ["Ann", "Bo"].filter(it => it != name).map(it => Text(it))
      expect last_deeds(heron, 2) == ["Ann said that it's back with them", deed]
      expect ann.send(Server.boards.one(heron)).status is :late_in_transit
    }
  })
}

test "marking a parcel received drops the question" with scenarios {
  play(() => {
    Cast { heron, ann, bo, sam, .. } = heron_in_the_mail()
    say_back_as(ann, heron)
    receive(bo, heron)
    expect holding(bo, heron).last_day == march(22)
    expect agree_as(sam, heron) fails e and e.message == no_question
    expect decline_as(sam, heron) fails e and e.message == no_question
  })
}

test "a sender can't both be in line and await an answer" with scenarios {
  play(() => {
    Cast { heron, ann, .. } = heron_with_line()
    mail(ann, heron)
    offer = offer_for(ann, heron, 2)
    borrow(ann, heron, 2)
    expect say_back_as(ann, heron) fails e and e.message.contains("cancel that loan first")
    cancel_own(ann, heron)
    say_back_as(ann, heron)
    expect say_back_as(ann, heron) fails e and e.message.contains("already said so")

    refusal = "You've said that it's back with you, so please wait for an answer."
    expect ann.send(Server.loans.quote(heron, offer.wish)).answer == :refused(refusal)
    expect ann.send(Server.loans.book(heron, Seen.of(offer), "")) fails e and e.message == refusal
    borrow(member("Ed", "Europe"), heron, 2)
  })
}

test "retiring a board drops the question, and it can't be asked until it's brought back"
    with scenarios {
  play(() => {
    Cast { heron, ann, bo, sam, .. } = heron_in_the_mail()
    say_back_as(ann, heron)
    retire(sam, heron)
    expect say_back_as(ann, heron) fails e and e.message == "This board has been retired."
    sam.send(Server.boards.restore(heron))
    expect decline_as(bo, heron) fails e and e.message == no_question
    say_back_as(ann, heron)
  })
}

test "on agreement the sender holds it again, and the line goes on as it was"
    with scenarios, test_tabs {
  play(() => {
    Cast { heron, ann, bo, cy, di, sam } = heron_in_the_mail()
    say_back_as(ann, heron)
    since = checkpoint()
    agree_as(bo, heron)
    deed = "Bo agreed that it's back with Ann, so Bo is next again"
    expect told("{deed}.", since) == ["Ann"] and last_deeds(heron, 1) == [deed]

    stay = holding(ann, heron)
    expect stay.days_left == 0
      and stay.mail_on == march(15)
      and stay.label?.address == "1 Bo Street"
    expect line_of(heron) == ["Bo", "Di", "Cy"] and stuck_list(sam).is_empty()
    expect [bo, di, cy].map(client => end_and_count(client, heron))
      == [(march(24), 0), (march(31), 0), (april(16), 7)]

    mail(ann, heron)
    wait_until(18)
    receive(bo, heron)
    expect holding(bo, heron).last_day == march(25)
  })
}

test "a return ends the loan of a borrower who is disabled" with scenarios {
  play(() => {
    Cast { heron, ann, cy, di, sam, .. } = heron_in_the_mail()
    set_disabled("Bo", true)
    expect ann.send(Server.boards.one(heron)).status is :reporter_disabled
    say_back_as(ann, heron)
    since = checkpoint()
    agree_as(sam, heron)
    expect told("Sam agreed that it's back with Ann, so Bo's loan has ended.", since) == ["Ann"]
    expect ann.send(Server.boards.one(heron)).status is :to_be_mailed
    expect line_of(heron) == ["Di", "Cy"] and holding(ann, heron).label?.address == "1 Di Street"
    expect [di, cy].map(client => end_and_count(client, heron)) == [(march(22), 0), (april(9), 7)]
  })
}

test "a returned board is where its sender now lives, and goes by their calendar" with scenarios {
  play(() => {
    Cast { heron, ann, bo, .. } = heron_in_the_mail()
    say_back_as(ann, heron)
    settle(ann, "Asia", time_zone: "Pacific/Auckland")
    wait_until(15, time: 12h)
    agree_as(bo, heron)
    shown = bo.send(Server.boards.one(heron))
    expect shown.current.region == "Asia" and shown.line[0].arrives_on == march(26)
    expect holding(ann, heron).mail_on == march(16) and shown.lateness is none
  })
}

test "a missing parcel is found by a return, and not by its sender's word" with scenarios {
  play(() => {
    Cast { heron, ann, sam, .. } = heron_in_the_mail()
    lose(sam, heron)
    since = checkpoint()
    say_back_as(ann, heron)
    decline_as(sam, heron)
    say_back_as(ann, heron)
    expect ann.send(Server.boards.one(heron)).status is :missing
    agree_as(sam, heron)
    expect ann.send(Server.boards.one(heron)).status is :to_be_mailed
    expect told(found_text, since) == ["Ann", "Bo", "Cy", "Di"]
    expect told("Sam agreed that it's back with Ann, so Bo is next again.", since) == ["Ann", "Bo"]
  })
}

test "a return isn't a request, so it's open to a borrower who has made their 20" with scenarios {
  play(() => {
    ((heron, ann), bo) = (heron_with_ann(), member("Bo", "Europe"))
    for _ in 0..19 {
      borrow(bo, heron, 5)
      cancel_own(bo, heron)
    }

    borrow(bo, heron, 5)
    mail(ann, heron)
    say_back_as(ann, heron)
    agree_as(bo, heron)
    expect line_of(heron) == ["Bo"]
  })
}

test "a returned loan goes to the head of a full line" with scenarios {
  set_time_limit(2m)
  play(() => {
    Cast { heron, ann, bo, .. } = heron_with_line()
    mail(ann, heron)
    for i in 2..100 { borrow(member("m{i}", "Asia"), heron, 1) }
    full = line_of(heron)
    say_back_as(ann, heron)
    agree_as(bo, heron)
    expect full.size == 100 and line_of(heron) == ["Bo"] + full
    expect member("Ed", "Asia").send(Server.boards.one(heron)).borrowing_refusal
      == "The line for this board is full."
  })
}

test "an answer about one parcel isn't taken for the next" with scenarios {
  play(() => {
    Cast { heron, ann, bo, sam, .. } = heron_in_the_mail()
    say_back_as(ann, heron)
    seen = question_seen_by(sam, heron)
    agree_as(bo, heron)
    mail(ann, heron)
    say_back_as(ann, heron)
    expect sam.send(Server.returns.agree(heron, seen)) fails e and e.code == "changed_elsewhere"
    expect sam.send(Server.returns.decline(heron, seen)) fails e and e.code == "changed_elsewhere"
  })
}

test "if a parcel is received just as two people agree to its return, only one of them counts"
    with scenarios {
  play(() => {
    Cast { heron, ann, bo, sam, .. } = heron_with_line()
    mail(ann, heron)
    say_back_as(ann, heron)
    agreeing = Server.returns.agree(heron, question_seen_by(sam, heron))
    statuses = simulate(only: [], () => tasks.map_index(3, who => match who {
      0 => bo.post_call(Server.handover.mark_received(heron, "")).status()
      1 => bo.post_call(agreeing).status()
      else => sam.post_call(agreeing).status()
    }))

    shown = sam.send(Server.boards.one(heron))
    expect statuses.count(status => status == 200) == 1 and statuses.all(status => status < 500)
    expect (shown.current.person, shown.line.size)
      == if statuses[0] == 200 { ("Bo", 2) } else { ("Ann", 3) }
  })
}

test "a sender asks from their desk, a recipient answers from theirs, and a steward from the board's page"
    with scenarios, test_tabs {
  play(() => {
    Cast { heron, ann, bo, di, sam, .. } = heron_in_the_mail()
    (sender, recipient) = (ann.open_tab("/"), bo.open_tab("/"))
    question = "Ann says that it's back with them, or never left. That awaits an answer."
    sender.click("It's back with me")
    sender.click("Ask them to agree")
    expect sender.is_visible("You've said that it's back with you, and that awaits an answer.")
    expect not sender.is_visible("It's back with me")
    expect becomes_true(15s, () => recipient.is_visible(question))
    recipient.click("Decline")
    expect not recipient.is_visible(question) and recipient.is_visible("On its way to you")

    say_back_as(ann, heron)
    appoint("Ann")
    for (client, may_answer) in [(ann, false), (di, false), (bo, true), (sam, true)] {
      tab = client.open_tab("/boards/{heron}")
      expect tab.is_visible(question) and tab.count("Agree") == if may_answer { 1 } else { 0 }
      tab.close()
    }

    tab = each(bo, sam).open_tab("/boards/{heron}")
    tab.click("Agree")
    tab.click("Return it")
    expect tab.is_visible("With Ann in Europe") and not tab.is_visible(question)
    expect desk_of(ann) == [
      "Mail it today",
      "Bo in Europe is next. It's due in the mail on Mon, Mar 15.",
      "1 Bo Street",
    ]
    expect desk_of(bo) == [
      "You're next",
      "It should reach you on Wed, Mar 17, for 5 working days through Wed, Mar 24.",
    ]
  })
}
