import calls { Seen }
import test_tabs
import server/scenarios { TestClient, checkpoint, wait }
import ./amendments
import ./boards
import ./handover
import ./helpers/accounts { signed_in }
import ./helpers/collective { Cast, heron_with_ann, heron_with_line, list_board, member }
import ./helpers/deeds { borrow, change_to, mail, receive }
import ./helpers/shown { days_seen_by, holding, line_of }
import ./loans { Wish }
import ./logbook
import ./main { play }
import ./returns

// All that a member can do to a board and that leaves a trace, apart from answering about a return.
// That lets its sender say so again without limit, since it takes two people.
type Deed = ask | cancel | change_days | add_days | finish | send | receive | say_back

fn attempt(client: TestClient, board_id: Str, deed: Deed) {
  shown = client.send(Server.boards.one(board_id))
  seen = days_seen_by(client, board_id)
  reply = match deed {
    :ask => {
      quote = client.send(Server.loans.quote(board_id, Wish { days: 1, week: :every_day }))
      :offered(offer) = quote.answer else return
      client.post_call(Server.loans.book(board_id, Seen.of(offer), ""))
    }
    :cancel => {
      stop = shown.line.first_where(it => it.is_mine) else return
      client.post_call(Server.amendments.cancel(board_id, stop.id))
    }
    :change_days => {
      stop = shown.line.first_where(it => it.is_mine) else return
      days = if stop.days == 1 { 2 } else { 1 }
      client.post_call(Server.amendments.change_days(board_id, stop.id, Seen.of(stop.saves), days))
    }
    :add_days => client.post_call(Server.amendments.extend(board_id, seen, 1))
    :finish => client.post_call(Server.handover.finish(board_id, seen))
    :send => {
      if not shown.current.is_mine or shown.current.mailed_on is not none { return }
      label = holding(client, board_id).label else return
      client.post_call(Server.handover.mark_sent(board_id, Seen.of(label), ""))
    }
    :receive => client.post_call(Server.handover.mark_received(board_id, ""))
    :say_back => client.post_call(Server.returns.say_back(board_id))
  }

  expect reply.status() < 500
}

test "however two members repeat themselves in a day, the logbook and the mail soon stop" (
  round: List<Deed>,
) with scenarios {
  set_time_limit(5m)
  play(() => {
    ((heron, ann), bo) = (heron_with_ann(), member("Bo", "Europe"))
    for _ in 0..50 {
      (written, since) = (ann.send(Server.logbook.newest(heron, none)), checkpoint())
      for deed in round[..min(round.size, 4)] {
        for client in [ann, bo] { attempt(client, heron, deed) }
      }

      wait(10s)
      is_quiet =
        ["Ann", "Bo"].all(name => since.outgoing_calls("MAIL {name}@example.com").is_empty())
      if is_quiet and ann.send(Server.logbook.newest(heron, none)) == written { return }
    }

    panic("they could go on forever")
  })
}

test "the limit is one member's for one board, and ends after a day" with scenarios, test_tabs {
  play(() => {
    (heron, _) = heron_with_ann()
    (bo, wren) = (member("Bo", "Europe"), list_board(signed_in("admin"), "Wren", "Ann"))
    for _ in 0..20 {
      for deed in [Deed.ask, :cancel] { attempt(bo, heron, deed) }
    }

    wait(23h)
    tab = bo.open_tab("/boards/{heron}")
    tab.click("Book this loan")
    expect tab.is_visible(
      "That's too many requests for this board in one day. Please try again tomorrow."
    )

    tab.close()
    borrow(bo, wren, 5)
    borrow(member("Cy", "Europe"), heron, 5)
    wait(1h)
    borrow(bo, heron, 5)
    expect line_of(heron) == ["Cy", "Bo"]
  })
}

test "a member who has reached the limit can still report on the board" with scenarios {
  play(() => {
    ((heron, ann), bo) = (heron_with_ann(), member("Bo", "Europe"))
    for _ in 0..19 {
      for deed in [Deed.ask, :cancel] { attempt(bo, heron, deed) }
    }

    borrow(bo, heron, 5)
    mail(ann, heron)
    receive(bo, heron)
    seen = days_seen_by(bo, heron)
    expect bo.send(Server.amendments.extend(heron, seen, 1)) fails e
      and e.message.contains("too many requests")

    borrow(ann, heron, 5)
    bo.send(Server.handover.finish(heron, seen))
    mail(bo, heron)
  })
}

test "more days for a waiting loan are a request, and fewer or the same aren't" with scenarios {
  play(() => {
    Cast { heron, cy, .. } = heron_with_line()
    for _ in 0..19 {
      for days in [6, 6, 5] { change_to(cy, heron, days) }
    }

    expect change_to(cy, heron, 6) fails e and e.message.contains("too many requests")
    expect cy.send(Server.boards.one(heron)).line[2].days == 5
    for days in [5, 4] { change_to(cy, heron, days) }
  })
}
