import test_tabs
import server/scenarios
import ./boards
import ./helpers/accounts { set_disabled }
import ./helpers/collective { Cast, heron_with_line, list_board, member }
import ./helpers/dates { wait_until }
import ./helpers/deeds { borrow, cancel_own, lose, mail, retire }
import ./helpers/shown { stuck_list }
import ./main { play }

test "a board is on a steward's desk from its third day overdue" with scenarios, test_tabs {
  play(() => {
    sam = heron_with_line().sam
    wait_until(3, time: 23h)
    expect stuck_list(sam).is_empty() and sam.open_tab("/").is_visible("No board needs a steward.")
    wait_until(4, time: 1m)
    expect stuck_list(sam) == ["Heron", "3 days overdue", "Holder: Ann, Ann@example.com"]
  })
}

test "a board that's held up is listed at once, with every reason" with scenarios, test_tabs {
  play(() => {
    Cast { heron, sam, .. } = heron_with_line()
    set_disabled("Ann", true)
    rest: List<Text> = ["Held up, since Ann is disabled", "Holder: Ann, Ann@example.com"]
    expect stuck_list(sam) == ["Heron"] + rest
    wait_until(2)
    expect stuck_list(sam) == ["Heron", "1 day overdue"] + rest
    lose(sam, heron)
    expect stuck_list(sam) == ["Heron", "1 day overdue", "Missing"] + rest
  })
}

test "the list has the most days first and ties by name, and is only for stewards"
    with scenarios, test_tabs {
  play(() => {
    Cast { heron, ann, bo, cy, di, sam } = heron_with_line()
    _ = member("Ed", "Europe")
    for borrower in [bo, di, cy] { cancel_own(borrower, heron) }
    [wren, kite, avocet] = ["Wren", "Kite", each("Avocet", "avocet")].map(
      name => list_board(sam, name, "Ann")
    ) else never
    lose(sam, list_board(sam, "Tern", "Ed"))

    borrow(bo, wren, 5)
    mail(ann, wren, tracking: "RR123")
    wait_until(6)
    borrow(bo, avocet, 5)
    mail(ann, avocet, tracking: "RR123")
    wait_until(8)
    borrow(bo, heron, 5)
    wait_until(10)
    borrow(bo, kite, 5)

    wait_until(12)
    parcel: List<Text> = ["Sender: Ann, Ann@example.com", "Recipient: Bo, Bo@example.com"]
    others = [sam.send(Server.boards.one(avocet)).listing.name, "4 days late"]
      + parcel
      + ["Heron", "4 days overdue", "Holder: Ann, Ann@example.com"]
      + ["Tern", "Missing", "Holder: Ed, Ed@example.com"]
    expect stuck_list(sam) == ["Wren", "9 days late"] + parcel + others
    retire(sam, wren)
    expect stuck_list(sam) == others

    expect not di.open_tab("/").is_visible("Stuck boards")
    expect di.send(Server.stuck.list()) fails e and e.kind is :forbidden
  })
}
