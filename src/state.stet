// What the server saves, and the rules that it follows. Rows are held in memory, and each change is
// synced to a log on disk before the reply is sent.
import tzdata
import server/members { Members }
import server/private_rows { Private }
import server/saved_state
import server/store
import ../share/calendar { Day }
import ./board { Board }
import ./board_rules
import ./delay_rules
import ./loan { Loan }
import ./notices { Outbox }
import ./planner { Plan }
import ./requests { Tally }
import ./roles { Role }
import ./shipping { Region, Shipping }

// A form shows the message that follows each `where`.
pub type UserName = Text
  where not it.is_blank() and it.char_count() <= 100, "Enter a name of up to 100 characters."

// Where a member lives. Their time zone says which day it is for them.
pub data Home { region_id: Text, time_zone: Text }

pub type AddressLines = Text
  where not it.is_blank() and it.char_count() <= 500, "Enter an address of up to 500 characters."

pub data Address { lines: AddressLines }

// A line of a board's logbook. `deed` follows its author's name, as in "received it". That's the
// name that they had then, since they can change it. The first release didn't save it.
pub data Entry {
  at: Moment,
  author_id: Text,
  deed: Text,
  remark: Text = "",
  author_name: UserName? = none,
}

// What a holder was last reminded of, so that they aren't told the same thing twice.
pub data Reminder { loan_id: Text, mail_on: Day }

pub type State {
  // By user id. Show these to others, and not email addresses.
  pub names: store.Table<Text, UserName> = store.Table(),
  pub homes: store.Table<Text, Home> = store.Table(),  // by user id
  pub addresses: store.Table<Text, Private<Address>> = store.Table(),  // by user id
  pub regions: store.Table<Text, Region> = store.Table(),  // by id
  pub boards: store.Table<Text, Board> = store.Table(),  // by id
  pub logbook: store.Table<(Text, Text), Entry> = store.Table(),  // by board, and then in order
  pub reminders: store.Table<Text, Reminder> = store.Table(),  // by board
  pub tallies: store.Table<(Text, Text), Tally> = store.Table(),  // by board and member

  // By loan id, when its borrower was told that they'd miss their date to finish by.
  pub warnings: store.Table<Text, Moment> = store.Table(),

  // By board and the day that it was due, the last of days 3, 10 and so on that it was chased for.
  // Cancellations can move that day and move it back, so earlier ones are kept too.
  pub chases: store.Table<(Text, Day), Int> = store.Table(),

  pub outbox: Outbox = store.Table(),

  // The reminders and warnings that are still owed, since their members were disabled before they
  // had gone. Each has the key that `notices.tell_once` was given, and when it was withheld.
  pub withheld: store.Table<Text, Moment> = store.Table(),
}

pub State is store.Tables

pub const database = saved_state.Database<State>.new()

// Users sign in with an email address that they've shown is theirs. Their session is in a cookie.
pub const store_options: saved_state.Options = saved_state.Options {
  members: members.Options {
    token_transport: :cookie,
    names: :confirmed_emails,
    // So that an admin who leaves can be removed by another. Any admin can then demote or disable
    // the rest, so say that in your README.
    top_role: Role.admin.rank(),
  },
}

pub State is saved_state.Stored {
  keeps_members = true
  keeps_jobs = true
  staff_role = Role.steward.rank()  // The lowest rank for an export that takes `Staff`.

  // Requests are counted here, so that no mutation can forget to.
  fn add_to_change(before: State, edit after: State, edit tx: saved_state.Tx) {
    var asked_for = List<Text>()
    _ = after.boards.all_changes(before.boards, (id, old_board, new_board) => {
      if old_board is some(was) and new_board is some(now) and delay_rules.is_request(was, now) {
        asked_for.push(id)
      }

      true
    })

    for id in asked_for {
      key = (id, copy tx.user_id)
      after.tallies.put(key, requests.with_one_more(after.tallies.get(key), tx.now))
    }
  }

  // This runs after every change, whichever mutation, job or sign-up made it. If a rule is broken,
  // nothing is saved.
  fn rules(before: State, after: State, edit tx: saved_state.Tx) {
    State {
      names,
      homes,
      addresses,
      regions,
      boards,
      logbook,
      reminders: _,
      tallies,
      warnings,
      chases,
      outbox: _,
      withheld: _,
    } = after

    is_steward = tx.role >= Role.steward.rank()

    only_own_name = names.all_changes(before.names, (member_id, _, _) => member_id == tx.user_id)
    tx.guard_rule("only a steward can set someone else's name", only_own_name or is_steward)

    only_own_details = homes.all_changes(before.homes, (id, _, _) => id == tx.user_id)
      and addresses.all_changes(before.addresses, (id, _, _) => id == tx.user_id)
    kept_own_details = tx.keeps_rule("only a member says where they live", only_own_details)
    proved require kept_own_details

    by_steward = regions.all_changes(before.regions, (_, _, _) => is_steward)
    kept_by_steward = tx.keeps_rule("only a steward changes regions and shipping days", by_steward)
    proved require kept_by_steward

    listed_by_steward = boards.all_changes(before.boards, (_, was, now) => {
      is_steward or (was?.listing == now?.listing and was?.is_retired == now?.is_retired)
    })

    kept_listed_by_steward =
      tx.keeps_rule("only a steward lists, edits or retires a board", listed_by_steward)
    proved require kept_listed_by_steward

    handovers = each_board_edit(
      before,
      after,
      (was, now) => board_rules.is_proper_handover(was, now, tx.user_id, is_steward),
    )
    kept_handovers = tx.keeps_rule(
      "only its holder sends a board, only its recipient receives it, and a return takes two",
      handovers,
    )
    proved require kept_handovers

    questions = each_board_edit(before, after, (was, now) => {
      board_rules.is_properly_asked(was, now, tx.user_id, is_steward)
    })

    kept_questions = tx.keeps_rule(
      "only its sender says that a parcel is back, and someone else answers",
      questions,
    )
    proved require kept_questions

    fair_returns = each_board_edit(before, after, (was, now) => {
      not board_rules.is_return(was, now)
        or board_rules.is_fair_return(
          was,
          now,
          before.today_for(now, tx.now),
          is_disabled(tx.members, was.reporter_id()),
        )
    })

    kept_fair_returns = tx.keeps_rule("a return costs nobody a day or a place", fair_returns)
    proved require kept_fair_returns

    when_due = each_board_edit(before, after, (was, now) => {
      board_rules.is_sent_when_due(was, now, before.today_for(was, tx.now))
    })

    kept_when_due = tx.keeps_rule("a board isn't sent before it's time to pack it", when_due)
    proved require kept_when_due

    full_loans = each_board_edit(before, after, (was, now) => {
      board_rules.gives_every_day(was, now, before.today_for(was, tx.now))
    })

    kept_full_loans = tx.keeps_rule("days in transit never count toward a loan", full_loans)
    proved require kept_full_loans

    stays = each_board_edit(
      before,
      after,
      (was, now) => board_rules.leaves_stay_alone(was, now, tx.user_id),
    )
    kept_stays = tx.keeps_rule("nobody else shortens a holder's days", stays)
    proved require kept_stays

    overdue_days = each_board_edit(before, after, (was, now) => {
      board_rules.stays_as_overdue(was, now, before.today_for(was, tx.now))
    })

    kept_overdue_days =
      tx.keeps_rule("no change to a holder's days makes a board less overdue", overdue_days)
    proved require kept_overdue_days

    loans = each_board_edit(
      before,
      after,
      (was, now) => board_rules.keeps_loans(was, now, tx.user_id, is_steward),
    )
    kept_loans = tx.keeps_rule("a new loan never shortens or removes one that's waiting", loans)
    proved require kept_loans

    own_loans = each_board_edit(before, after, (was, now) => {
      board_rules.adds_only_own_loan(was, now, tx.user_id)
    })

    kept_own_loans = tx.keeps_rule("a member only puts themselves in line", own_loans)
    proved require kept_own_loans

    can_move = each_board_edit(before, after, (was, now) => {
      not is_held_up(was, tx.members)
        or board_rules.is_return(was, now)
        or now.line.all(loan => board_rules.is_in_line_as_long(loan, was))
    })

    kept_can_move =
      tx.keeps_rule("nobody joins a held-up board's line, or adds days in it", can_move)
    proved require kept_can_move

    missing_marks = each_board_edit(
      before,
      after,
      (was, now) => board_rules.is_properly_marked(was, now, is_steward),
    )
    kept_missing_marks = tx.keeps_rule(
      "a board is missing from when a steward says so until it's found",
      missing_marks,
    )
    proved require kept_missing_marks

    missing_days = each_board_edit(before, after, board_rules.keeps_days_while_missing)
    kept_missing_days =
      tx.keeps_rule("a missing board costs nobody a day or a place, and adds none", missing_days)
    proved require kept_missing_days

    new_boards = boards.all_changes(before.boards, (_, was, now) => {
      was is not none or board_rules.starts_idle(now else return true)
    })

    kept_new_boards = tx.keeps_rule("a new board has a holder, and nobody in line", new_boards)
    proved require kept_new_boards

    in_order =
      each_board_edit(before, after, (was, now) => board_rules.keeps_order(was.line, now.line))

    tx.guard_rule("loans in line keep their order", in_order)

    fair_delays = each_board_edit(before, after, (was, now) => {
      if delay_rules.is_request(was, now) {
        delay_rules.pushes_fairly(before.plan_for(was, tx.now), before.plan_for(now, tx.now))
      } else if delay_rules.frees_days(was, now) {
        delay_rules.gives_days_back(before.plan_for(was, tx.now), before.plan_for(now, tx.now))
      } else {
        board_rules.is_return(was, now) or delay_rules.keeps_counts(was, now)
      }
    })

    tx.guard_rule("delays are counted, kept within limits, and given back", fair_delays)

    addressees = each_board_edit(before, after, (was, now) => {
      board_rules.keeps_addressee(was, now, before.today_for(was, tx.now))
    })

    kept_addressees =
      tx.keeps_rule("no new loan goes ahead of a parcel that's being addressed", addressees)
    proved require kept_addressees

    // Editing a board could break this, and so could a member's move.
    at_home = boards.all_changes(before.boards, (id, _, _) => keeps_to_homes(before, after, id))
      and (homes.all_changes(before.homes, (_, _, _) => false)
        or boards.all().keys().all(id => keeps_to_homes(before, after, id)))
    kept_at_home = tx.keeps_rule("a journey is planned from where its people live", at_home)
    proved require kept_at_home

    logbook_is_fixed = logbook.all_old_rows(before.logbook, _ => false)
    kept_logbook_is_fixed = tx.keeps_rule("the logbook is never changed", logbook_is_fixed)
    proved require kept_logbook_is_fixed

    is_signed = logbook.all_changes(before.logbook, (_, _, line) => {
      line is some(entry)
        and entry.at == tx.now
        and entry.author_id == tx.user_id
        and entry.author_name == before.names.get(tx.user_id)
    })

    kept_signed = tx.keeps_rule("a line of the logbook says who wrote it, and when", is_signed)
    proved require kept_signed

    stays_warned = warnings.all_old_rows(before.warnings, _ => false)
    tx.guard_rule("a warning that a loan is late is never forgotten", stays_warned)

    stays_chased = chases.all_changes(before.chases, (_, was, now) => {
      last = was else return true
      now is some(day) and day >= last
    })

    tx.guard_rule("a chase is never forgotten", stays_chased)

    tx.guard_rule(
      "a member makes only so many requests for a board in a day",
      tallies.all_new_values(before.tallies, it => it.count, it => it <= requests.max_per_day),
      message: "That's too many requests for this board in one day. Please try again tomorrow.",
    )

    if not tx.skips_proof {
      proved require if before.is_valid() { after.is_valid() }
      proved require if before.is_valid() { in_order }
      proved require if before.is_valid() { fair_delays }
      proved require books_least_travel(before, after, tx.now)
    }
  }

  fn invariants(before: State, after: State, edit checks: saved_state.Checks) {
    is_complete =
      after.regions.all_changes(before.regions, (_, _, _) => false) or after.has_all_shipping_days()
    checks.guard_rule("there are shipping days between any two regions", is_complete)

    one_loan_each = after.boards.all_changes(before.boards, (_, _, new_board) => {
      board_rules.has_one_loan_each(new_board else return true)
    })

    checks.guard_rule("a member has one loan of a board at a time", one_loan_each)
    proved require if before.is_valid() and checks.have_passed() { after.is_valid() }
  }
}

// A release doesn't start on rows that aren't valid, and every change keeps them so.
pub spec fn State.is_valid(self) -> Bool {
  every id: Text {
    if @boards.row(id) is some(board) { board_rules.has_one_loan_each(board) }
  }
}

pub proof fn new_state_is_valid() { claim State {}.is_valid() }

spec fn books_least_travel(before: State, after: State, at: Moment) -> Bool {
  every id: Text {
    if before.boards.row(id) is some(was)
        and after.boards.row(id) is some(now)
        and before.plan_for(was, at) returns plan {
      board_rules.adds_least_travel(was, now, plan)
    }
  }
}

// Only its holder or its recipient can move a board on, and they can't while they're disabled.
pub fn is_held_up(board: Board, accounts: Members) -> Bool {
  board.is_missing or is_disabled(accounts, board.reporter_id())
}

pub fn is_disabled(accounts: Members, user_id: Str) -> Bool {
  accounts.get(user_id)?.disabled == true
}

// Tests each board that was edited, as it was and as it is now. No board may be removed.
fn each_board_edit(before: State, after: State, is_proper: fn(Board, Board) -> Bool) -> Bool {
  after.boards.all_changes(before.boards, (_, old_board, new_board) => {
    was = old_board else return true
    new_board is some(now) and is_proper(was, now)
  })
}

// The first release could save a board with a wrong region, and that mustn't block its reports.
fn keeps_to_homes(before: State, after: State, board_id: Str) -> Bool {
  now = after.boards.get(board_id) else return true
  was_wrong = before.boards.get(board_id) is some(was) and not before.is_planned_from_homes(was)
  was_wrong or after.is_planned_from_homes(now)
}

// Someone whose parcel is lost and retired may move, so that one stop isn't held to this.
fn State.is_planned_from_homes(self, board: Board) -> Bool {
  is_current_right = match board.custody {
    :held(stay) => @lives_in(stay.holder_id, stay.region_id)
    :shipped(sent) => board.is_retired or @lives_in(sent.loan.borrower_id, sent.loan.region_id)
  }

  is_current_right and board.line.all(loan => @lives_in(loan.borrower_id, loan.region_id))
}

fn State.lives_in(self, user_id: Str, region_id: Str) -> Bool {
  @homes.get(user_id)?.region_id == region_id
}

fn State.has_all_shipping_days(self) -> Bool {
  ids = @regions.all().keys()
  @regions.all().values().all(region => ids.all(id => region.days_to.has(id)))
}

pub fn State.shipping(self) -> Shipping { Shipping { regions: @regions.all().to_map() } }

// A board goes by the calendar of its holder, or of the person that it's on its way to.
pub fn State.today_for(self, board: Board, now: Moment) -> Day {
  @today_at_home(board.reporter_id(), now)
}

pub fn State.today_at_home(self, user_id: Str, now: Moment) -> Day {
  day_in(@homes.get(user_id)?.time_zone else "UTC", now)
}

fn day_in(time_zone: Str, now: Moment) -> Day {
  zone = tzdata.load(time_zone) else panic("a time zone is checked before it's saved")
  zone.to_local(now).date.day_number()
}

pub fn State.region_name(self, id: Str) -> Text {
  @regions.get(id)?.name else panic("no region is ever removed")
}

pub fn State.plan_for(self, board: Board, now: Moment) -> Plan {
  board.plan(@today_for(board, now), @shipping())
}

// `freed` is `was` with a loan canceled or shortened, or with its holder done. Returns it with the
// days that each loan gains taken off its count of delays.
pub fn State.with_days_given_back(self, was: Board, freed: Board, now: Moment) -> Board {
  claim identical(result, Board { ..freed, line: result.line })
  claim result.line.size == freed.line.size and every i, loan in freed.line {
    result.line[i] == Loan { ..loan, pushed_back: result.line[i].pushed_back }
  }

  claim if board_rules.has_no_repeats(freed.line)
      and board_rules.keeps_order(was.line, freed.line) {
    board_rules.has_no_repeats(result.line) and board_rules.keeps_order(was.line, result.line)
  }

  claim if board_rules.has_no_repeats(was.line) {
    delay_rules.is_repaid(@plan_for(was, now), @plan_for(result, now))
  }

  (plan, sooner) = (@plan_for(was, now), @plan_for(freed, now))
  gains = sooner.gains_since(plan)
  var board = copy freed
  board.give_back(gains)
  proof delay_rules.freeing_repays(plan, sooner, gains, @plan_for(board, now))
  board
}

pub fn State.region_of(self, borrower_id: Str) -> Text {
  @homes.get(borrower_id)?.region_id else panic("nobody may borrow without an address")
}
