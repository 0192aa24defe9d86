// The rules that every change to the tables has to keep, by subject. README.md names the function
// for each thing that it calls proved. The longer conditions are in board_rules.stet and
// delay_rules.stet.
//
// Each rule is checked as a change is saved, and the `proved require` after it proves that no call
// or job can break it. Where one of those is left out, a comment says why.
import server/saved_state { Tx }
import ./board { Board }
import ./board_rules
import ./delay_rules
import ./requests
import ./roles { Role }
import ./state { State, is_disabled }

pub fn who_may_change_what(before: State, after: State, edit tx: Tx) {
  only_stewards_set_shipping = tx.keeps_rule(
    "only a steward changes regions and shipping days",
    after.regions.all_changes(before.regions, (_, _, _) => is_steward(tx)),
  )
  proved require only_stewards_set_shipping

  only_stewards_list_boards = tx.keeps_rule(
    "only a steward lists, edits or retires a board",
    after.boards.all_changes(before.boards, (_, was, now) => {
      is_steward(tx) or (was?.listing == now?.listing and was?.is_retired == now?.is_retired)
    }),
  )
  proved require only_stewards_list_boards

  only_i_set_my_home = tx.keeps_rule(
    "only a member says where they live",
    after.homes.all_changes(before.homes, (id, _, _) => id == tx.user_id)
      and after.addresses.all_changes(before.addresses, (id, _, _) => id == tx.user_id),
  )
  proved require only_i_set_my_home

  only_i_set_my_name = tx.keeps_rule(
    "only a steward can set someone else's name",
    after.names.all_changes(before.names, (id, _, _) => id == tx.user_id) or is_steward(tx),
  )
  proved require only_i_set_my_name
}

pub fn who_has_a_board(before: State, after: State, edit tx: Tx) {
  new_boards_are_idle = tx.keeps_rule(
    "a new board has a holder, and nobody in line",
    after.boards.all_changes(before.boards, (_, was, now) => {
      was is not none or board_rules.starts_idle(now else return true)
    }),
  )
  proved require new_boards_are_idle

  handovers_are_proper = tx.keeps_rule(
    "only its holder sends a board, only its recipient receives it, and a return takes two",
    each_board_edit(before, after, (was, now) => {
      board_rules.is_proper_handover(was, now, tx.user_id, is_steward(tx))
    }),
  )
  proved require handovers_are_proper

  boards_are_sent_when_due = tx.keeps_rule(
    "a board isn't sent before it's time to pack it",
    each_board_edit(before, after, (was, now) => {
      board_rules.is_sent_when_due(was, now, before.today_for(was, tx.now))
    }),
  )
  proved require boards_are_sent_when_due
}

pub fn returns(before: State, after: State, edit tx: Tx) {
  returns_are_properly_asked = tx.keeps_rule(
    "only its sender says that a parcel is back, and someone else answers",
    each_board_edit(before, after, (was, now) => {
      board_rules.is_properly_asked(was, now, tx.user_id, is_steward(tx))
    }),
  )
  proved require returns_are_properly_asked

  returns_are_fair = tx.keeps_rule(
    "a return costs nobody a day or a place",
    each_board_edit(before, after, (was, now) => {
      not board_rules.is_return(was, now)
        or board_rules.is_fair_return(
          was,
          now,
          before.today_for(now, tx.now),
          is_disabled(tx.members, was.reporter_id()),
        )
    }),
  )
  proved require returns_are_fair
}

pub fn your_days(before: State, after: State, edit tx: Tx) {
  i_get_every_day = tx.keeps_rule(
    "days in transit never count toward a loan",
    each_board_edit(before, after, (was, now) => {
      board_rules.gives_every_day(was, now, before.today_for(was, tx.now))
    }),
  )
  proved require i_get_every_day

  only_i_change_my_stay = tx.keeps_rule(
    "nobody else shortens a holder's days",
    each_board_edit(before, after, (was, now) => {
      board_rules.leaves_stay_alone(was, now, tx.user_id)
    }),
  )
  proved require only_i_change_my_stay

  boards_stay_as_overdue = tx.keeps_rule(
    "no change to a holder's days makes a board less overdue",
    each_board_edit(before, after, (was, now) => {
      board_rules.stays_as_overdue(was, now, before.today_for(was, tx.now))
    }),
  )
  proved require boards_stay_as_overdue

  waiting_loans_are_kept = tx.keeps_rule(
    "a waiting loan keeps its terms, unless its borrower changes its days or they or a steward cancel it",
    each_board_edit(before, after, (was, now) => {
      board_rules.keeps_loans(was, now, tx.user_id, is_steward(tx))
    }),
  )
  proved require waiting_loans_are_kept
}

pub fn held_up_boards(before: State, after: State, edit tx: Tx) {
  held_up_lines_dont_grow = tx.keeps_rule(
    "nobody joins a held-up board's line, or adds days in it",
    each_board_edit(before, after, (was, now) => {
      not (was.is_missing or is_disabled(tx.members, was.reporter_id()))
        or board_rules.is_return(was, now)
        or now.line.all(loan => board_rules.is_in_line_as_long(loan, was))
    }),
  )
  proved require held_up_lines_dont_grow

  missing_is_properly_marked = tx.keeps_rule(
    "a board is missing from when a steward says so until it's found",
    each_board_edit(before, after, (was, now) => {
      board_rules.is_properly_marked(was, now, is_steward(tx))
    }),
  )
  proved require missing_is_properly_marked

  missing_changes_no_days = tx.keeps_rule(
    "a missing board costs nobody a day or a place, and adds none",
    each_board_edit(before, after, board_rules.keeps_days_while_missing),
  )
  proved require missing_changes_no_days
}

pub fn your_place_in_line(before: State, after: State, edit tx: Tx) {
  only_i_put_myself_in_line = tx.keeps_rule(
    "a member only puts themselves in line",
    each_board_edit(before, after, (was, now) => {
      board_rules.adds_only_own_loan(was, now, tx.user_id)
    }),
  )
  proved require only_i_put_myself_in_line

  // This knows a loan by its borrower, so it's only proved of a valid State.
  lines_keep_their_order =
    each_board_edit(before, after, (was, now) => board_rules.keeps_order(was.line, now.line))
  tx.guard_rule("loans in line keep their order", lines_keep_their_order)
  if not tx.skips_proof {
    proved require if before.is_valid() { lines_keep_their_order }
  }

  addressees_stay_first = tx.keeps_rule(
    "no new loan goes ahead of a parcel that's being addressed",
    each_board_edit(before, after, (was, now) => {
      board_rules.keeps_addressee(was, now, before.today_for(was, tx.now))
    }),
  )
  proved require addressees_stay_first

  // Editing a board could break this, and so could a member's move.
  journeys_keep_to_homes = tx.keeps_rule(
    "a journey is planned from where its people live",
    after.boards.all_changes(before.boards, (id, _, _) => keeps_to_homes(before, after, id))
      and (after.homes.all_changes(before.homes, (_, _, _) => false)
        or after.boards.all().keys().all(id => keeps_to_homes(before, after, id))),
  )
  proved require journeys_keep_to_homes

  // This one is proved and not checked, since that would double the work of booking.
  if not tx.skips_proof {
    proved require books_least_travel(before, after, tx.now)
  }
}

pub fn delays(before: State, after: State, edit tx: Tx) {
  // This knows a loan by its borrower, so it's only proved of a valid State.
  delays_are_fair = each_board_edit(before, after, (was, now) => {
    if delay_rules.is_request(was, now) {
      delay_rules.pushes_fairly(before.plan_for(was, tx.now), before.plan_for(now, tx.now))
    } else if delay_rules.frees_days(was, now) {
      delay_rules.gives_days_back(before.plan_for(was, tx.now), before.plan_for(now, tx.now))
    } else {
      board_rules.is_return(was, now) or delay_rules.keeps_counts(was, now)
    }
  })

  tx.guard_rule("delays are counted, kept within limits, and given back", delays_are_fair)
  if not tx.skips_proof {
    proved require if before.is_valid() { delays_are_fair }
  }
}

pub fn records(before: State, after: State, edit tx: Tx) {
  logbook_is_fixed = tx.keeps_rule(
    "the logbook is never changed",
    after.logbook.all_old_rows(before.logbook, _ => false),
  )
  proved require logbook_is_fixed

  logbook_is_signed = tx.keeps_rule(
    "a line of the logbook says who wrote it, and when",
    after.logbook.all_changes(before.logbook, (_, _, line) => {
      line is some(entry)
        and entry.at == tx.now
        and entry.author_id == tx.user_id
        and entry.author_name == before.names.get(tx.user_id)
    }),
  )
  proved require logbook_is_signed

  warnings_are_kept = tx.keeps_rule(
    "a warning that a loan is late is never forgotten",
    after.warnings.all_old_rows(before.warnings, _ => false),
  )
  proved require warnings_are_kept

  chases_are_kept = tx.keeps_rule(
    "a chase is never forgotten",
    after.chases.all_changes(before.chases, (_, was, now) => {
      last = was else return true
      now is some(day) and day >= last
    }),
  )
  proved require chases_are_kept
}

// An honest request can break this, and is refused by it, so there's nothing to prove.
pub fn requests_in_a_day(before: State, after: State, edit tx: Tx) {
  tx.guard_rule(
    "a member makes only so many requests for a board in a day",
    after.tallies.all_new_values(before.tallies, it => it.count, it => it <= requests.max_per_day),
    message: "That's too many requests for this board in one day. Please try again tomorrow.",
  )
}

// ## What the rules share

fn is_steward(tx: Tx) -> Bool { tx.role >= Role.steward.rank() }

// Tests each board that was edited, as it was and as it is now. No board may be removed.
fn each_board_edit(before: State, after: State, is_proper: fn(Board, Board) -> Bool) -> Bool {
  after.boards.all_changes(before.boards, (_, old_board, new_board) => {
    was = old_board else return true
    new_board is some(now) and is_proper(was, now)
  })
}

spec fn books_least_travel(before: State, after: State, at: Moment) -> Bool {
  every id: Text {
    if before.boards.row(id) is some(was)
        and after.boards.row(id) is some(now)
        and before.plan_for(was, at) returns plan {
      board_rules.adds_least_travel(was, now, plan)
    }
  }
}

// The first release could save a board with a wrong region, and that mustn't block its reports.
fn keeps_to_homes(before: State, after: State, board_id: Str) -> Bool {
  now = after.boards.get(board_id) else return true
  was_wrong = before.boards.get(board_id) is some(was) and not is_planned_from_homes(before, was)
  was_wrong or is_planned_from_homes(after, now)
}

// Someone whose parcel is lost and retired may move, so that one stop isn't held to this.
fn is_planned_from_homes(db: State, board: Board) -> Bool {
  is_current_right = match board.custody {
    :held(stay) => lives_in(db, stay.holder_id, stay.region_id)
    :shipped(sent) => board.is_retired or lives_in(db, sent.loan.borrower_id, sent.loan.region_id)
  }

  is_current_right and board.line.all(loan => lives_in(db, loan.borrower_id, loan.region_id))
}

fn lives_in(db: State, user_id: Str, region_id: Str) -> Bool {
  db.homes.get(user_id)?.region_id == region_id
}
