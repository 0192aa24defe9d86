// A holder who adds days.
import test_tabs
import server/scenarios { checkpoint, wait }
import ./boards
import ./helpers/collective {
  Cast, edit_profile, heron_with_ann, heron_with_bo, heron_with_line, member,
}
import ./helpers/dates { april, march, wait_until }
import ./helpers/deeds { agree_as, book, borrow, extend_by, mail, receive, say_back_as }
import ./helpers/inboxes { all_mail, chases }
import ./helpers/shown { end_and_count, holding, last_deeds, stuck_list }
import ./loans { Wish }
import ./main { play }

test "a holder adds days, up to the board's longest loan" with scenarios, test_tabs {
  play(() => {
    tab = heron_with_bo().1.open_tab("/")
    tab.click("Ask for more days")
    tab.type("Extra working days", "11")
    tab.click("Add days")
    expect tab.is_visible("You can have up to 15 working days ahead of you.")
    tab.type("Extra working days", "10")
    tab.click("Add days")
    expect tab.is_visible("Your last working day is Mon, Mar 22.")
  })
}

test "days that are added to an idle board start tomorrow" with scenarios {
  play(() => {
    (heron, ann) = heron_with_ann()
    wait(24h * 14)
    extend_by(ann, heron, 2)
    current = ann.send(Server.boards.one(heron)).current
    expect current.days == 2 and current.last_day == march(17)
  })
}

test "a holder can't keep someone waiting by adding days again and again" with scenarios {
  play(() => {
    ((heron, bo), cy) = (heron_with_bo(), member("Cy", "Europe"))
    borrow(cy, heron, 5)
    expect extend_by(cy, heron, 1) fails e and e.kind is :forbidden
    for _ in 0..2 {
      extend_by(bo, heron, 10)
      wait(24h * 14)
    }

    expect extend_by(bo, heron, 5) fails e
      and e.message == "Cy would be pushed back by over 30 days in all."
      and e.field == "days"
  })
}

test "a holder can't add days while the board is overdue, and is still chased"
    with scenarios, test_tabs {
  play(() => {
    Cast { heron, ann, bo, sam, .. } = heron_with_line()
    for (day, behind) in [(2, "1 day"), (13, "12 days")] {
      wait_until(day, time: 9h)
      wait(1m)
      since = checkpoint()
      expect extend_by(ann, heron, 1) fails e
        and e.message == "This board is {behind} overdue, so you can't add days. Please mail it."
      expect all_mail(since).is_empty() and last_deeds(heron, 1) == ["Di asked for 3 working days"]
      tab = ann.open_tab("/")
      expect tab.is_visible("I'm mailing it") and not tab.is_visible("Ask for more days")
      tab.close()
    }

    expect stuck_list(sam)[..2] == ["Heron", "12 days overdue"]
    expect end_and_count(bo, heron) == (march(22), 0)
    later = checkpoint()
    wait_until(18)
    for name in ["Ann", "Sam"] {
      expect chases(name, later) == ["Ann has yet to mark it sent, and it's 17 days overdue."]
    }
  })
}

test "a holder can add days on the mailing day itself, even after a return"
    with scenarios, test_tabs {
  play(() => {
    Cast { heron, ann, bo, .. } = heron_with_line()
    tab = ann.open_tab("/")
    tab.click("Ask for more days")
    tab.type("Extra working days", "1")
    tab.click("Add days")
    expect end_and_count(bo, heron) == (march(12), 2)
    tab.click("I'm done")
    tab.click("End my loan")
    expect end_and_count(bo, heron) == (march(10), 0)
    tab.close()

    mail(ann, heron)
    wait_until(15)
    say_back_as(ann, heron)
    agree_as(bo, heron)
    if each(false, true) {
      wait_until(16)
      expect extend_by(ann, heron, 1) fails e and e.message.contains("1 day overdue")
    } else {
      extend_by(ann, heron, 1)
      expect holding(ann, heron).mail_on == march(17)
    }
  })
}

test "a holder who is a day overdue can add days from a zone where it's still the mailing day"
    with scenarios {
  play(() => {
    Cast { heron, ann, bo, cy, di, .. } = heron_with_line()
    wait_until(2, time: 9h + 10m)
    expect extend_by(ann, heron, 1) fails e and e.message.contains("1 day overdue")
    edit_profile(ann, it => { it.time_zone = "Pacific/Honolulu" })
    extend_by(ann, heron, 1)
    expect holding(ann, heron).mail_on == march(3)
    expect [bo, di, cy].map(client => end_and_count(client, heron))
      == [(march(12), 2), (march(18), 1), (april(5), 10)]
  })
}

test "a holder's extra days go by the working week of their loan" with scenarios {
  play(() => {
    ((heron, ann), bo) = (heron_with_ann(), member("Bo", "Europe"))
    book(bo, heron, Wish { days: 2, week: :sunday_to_thursday })
    expect end_and_count(bo, heron).0 == march(7)
    mail(ann, heron)
    wait_until(3)
    receive(bo, heron)
    expect holding(bo, heron).last_day == march(7)
    extend_by(bo, heron, 5)
    expect holding(bo, heron).last_day == march(14)
  })
}
