// Scenes begin on Monday 1 March 2027, at 09:00 UTC.
import test_tabs
import server/scenarios { TestClient, checkpoint }
import ../share/calendar { march }
import ./boards
import ./collective {
  Cast, appoint, borrow, cancel_own, heron_with_line, last_deeds, member, offer_for, retire,
  wait_until,
}
import ./handover { holding, mail, receive }
import ./loans
import ./main { play }
import ./missing { told }
import ./stuck { stuck_list }

pub fn say_back_as(sender: TestClient, board_id: Str) {
  sender.send(Server.returns.say_back(board_id))
}

// If there's no question, this makes one up, as a caller could.
fn question_seen_by(client: TestClient, board_id: Str) -> Seen<Question> {
  made_up = Question { loan_id: "", sender: "Ann", recipient: "Bo", sent_on: march(1) }
  Seen.of(client.send(Server.boards.one(board_id)).question else made_up)
}

pub fn decline_as(client: TestClient, board_id: Str) {
  client.send(Server.returns.decline(board_id, question_seen_by(client, board_id)))
}

// Ann mails Heron to Bo on 1 March, and it's now the 15th.
fn heron_in_the_mail() -> Cast {
  cast = heron_with_line()
  mail(cast.ann, cast.heron, tracking: "RR123")
  wait_until(15, time: 9h)
  cast
}

const asked = "Ann says that it's back with them, or never left. Please agree or decline."
const no_question = "Nobody is waiting for an answer about this board."

test "a sender says that a parcel is back, and it stays in the mail until someone answers"
    with scenarios, test_tabs {
  play(() => {
    (Cast { heron, ann, bo, di, sam, .. }, since) = (heron_in_the_mail(), checkpoint())
    for other in [bo, di, sam] {
      expect say_back_as(other, heron) fails e and e.kind is :forbidden
    }

    say_back_as(ann, heron)
    expect told(asked, since) == ["Bo"]
    expect di.send(Server.boards.one(heron)).status is :late_in_transit
    expect stuck_list(sam)[..3] == ["Heron", "12 days late", "Awaits an answer about a return"]
  })
}

test "a parcel that never left is on the stewards' list at once" with scenarios, test_tabs {
  play(() => {
    Cast { heron, ann, sam, .. } = heron_with_line()
    mail(ann, heron)
    say_back_as(ann, heron)
    expect stuck_list(sam)[..2] == ["Heron", "Awaits an answer about a return"]
  })
}

test "only its recipient, or a steward who isn't its sender, answers" with scenarios {
  play(() => {
    Cast { heron, ann, di, sam, .. } = heron_in_the_mail()
    expect decline_as(sam, heron) fails e and e.message == no_question
    say_back_as(ann, heron)
    if each(false, true) { appoint("Ann") }
    for other in [ann, di] {
      expect decline_as(other, heron) fails e and e.kind is :forbidden
    }
  })
}

test "after a decline it's still in the mail, and its sender may say so again" with scenarios {
  play(() => {
    (Cast { heron, ann, bo, sam, .. }, since) = (heron_in_the_mail(), checkpoint())
    for (client, name) in [(bo, "Bo"), (sam, "Sam")] {
      say_back_as(ann, heron)
      decline_as(client, heron)
      deed = "{name} declined its return to Ann"
      expect told("{deed}, so it still counts as in the mail.", since)
        == ["Ann", "Bo"].filter(it => it != name).map(it => Text(it))
      expect last_deeds(heron, 2) == ["Ann said that it's back with them", deed]
      expect ann.send(Server.boards.one(heron)).status is :late_in_transit
    }
  })
}

test "marking a parcel received drops the question" with scenarios {
  play(() => {
    Cast { heron, ann, bo, sam, .. } = heron_in_the_mail()
    say_back_as(ann, heron)
    receive(bo, heron)
    expect holding(bo, heron).last_day == march(22)
    expect decline_as(sam, heron) fails e and e.message == no_question
  })
}

test "a sender can't both be in line and await an answer" with scenarios {
  play(() => {
    Cast { heron, ann, .. } = heron_with_line()
    mail(ann, heron)
    offer = offer_for(ann, heron, 2)
    borrow(ann, heron, 2)
    expect say_back_as(ann, heron) fails e and e.message.contains("cancel that loan first")
    cancel_own(ann, heron)
    say_back_as(ann, heron)
    expect say_back_as(ann, heron) fails e and e.message.contains("already said so")

    refusal = "You've said that it's back with you, so please wait for an answer."
    expect ann.send(Server.loans.quote(heron, offer.wish)).answer == :refused(refusal)
    expect ann.send(Server.loans.book(heron, Seen.of(offer), "")) fails e and e.message == refusal
    borrow(member("Ed", "Europe"), heron, 2)
  })
}

test "retiring a board drops the question, and it can't be asked until it's brought back"
    with scenarios {
  play(() => {
    Cast { heron, ann, bo, sam, .. } = heron_in_the_mail()
    say_back_as(ann, heron)
    retire(sam, heron)
    expect say_back_as(ann, heron) fails e and e.message == "This board has been retired."
    sam.send(Server.boards.restore(heron))
    expect decline_as(bo, heron) fails e and e.message == no_question
    say_back_as(ann, heron)
  })
}
