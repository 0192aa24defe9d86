// What the server saves, and the rules that it follows. Rows are held in memory, and each change is
// synced to a log on disk before the reply is sent.
import tzdata
import server/members { Members }
import server/private_rows { Private }
import server/saved_state
import server/store
import ../share/calendar { Day }
import ../share/holdup { Holdup }
import ./board { Board }
import ./board_rules
import ./delay_rules
import ./loan { Loan }
import ./notices { Outbox }
import ./planner { Plan }
import ./requests { Tally }
import ./roles { Role }
import ./shipping { Region, Shipping }
import ./state_rules

// A form shows the message that follows each `where`.
pub type UserName = Text
  where not it.is_blank() and it.char_count() <= 100, "Enter a name of up to 100 characters."

// Where a member lives. Their time zone says which day it is for them.
pub data Home { region_id: Text, time_zone: Text }

pub type AddressLines = Text
  where not it.is_blank() and it.char_count() <= 500, "Enter an address of up to 500 characters."

pub data Address { lines: AddressLines }

// A line of a board's logbook. `deed` follows its author's name, as in "received it". That's the
// name that they had then, since they can change it. The first release didn't save it.
pub data Entry {
  at: Moment,
  author_id: Text,
  deed: Text,
  remark: Text = "",
  author_name: UserName? = none,
}

// What a holder was last reminded of, so that they aren't told the same thing twice.
pub data Reminder { loan_id: Text, mail_on: Day }

pub type State {
  // By user id. Show these to others, and not email addresses.
  pub names: store.Table<Text, UserName> = store.Table(),
  pub homes: store.Table<Text, Home> = store.Table(),  // by user id
  pub addresses: store.Table<Text, Private<Address>> = store.Table(),  // by user id
  pub regions: store.Table<Text, Region> = store.Table(),  // by id
  pub boards: store.Table<Text, Board> = store.Table(),  // by id
  pub logbook: store.Table<(Text, Text), Entry> = store.Table(),  // by board, and then in order
  pub reminders: store.Table<Text, Reminder> = store.Table(),  // by board, for told_once.stet
  pub tallies: store.Table<(Text, Text), Tally> = store.Table(),  // by board and member

  // For told_once.stet: by loan id, when its borrower was told that they'd miss their date.
  pub warnings: store.Table<Text, Moment> = store.Table(),

  // By board and the day that it was due, the last of days 3, 10 and so on that it was chased for.
  // Cancellations can move that day and move it back, so earlier ones are kept too.
  pub chases: store.Table<(Text, Day), Int> = store.Table(),

  pub outbox: Outbox = store.Table(),

  // For told_once.stet: the reminders and warnings that are still owed, since their members were
  // disabled before they had gone. Each has its topic's key, and when it was withheld.
  pub withheld: store.Table<Text, Moment> = store.Table(),
}

pub State is store.Tables

pub const database = saved_state.Database<State>.new()

// Users sign in with an email address that they've shown is theirs. Their session is in a cookie.
pub const store_options: saved_state.Options = saved_state.Options {
  members: members.Options {
    token_transport: :cookie,
    names: :confirmed_emails,
    // Any admin can demote or disable another, so that one who leaves can be removed.
    top_role: Role.admin.rank(),
  },
}

pub State is saved_state.Stored {
  keeps_members = true
  keeps_jobs = true
  staff_role = Role.steward.rank()  // The lowest rank for an export that takes `Staff`.

  // Requests are counted here, so that no mutation can forget to.
  fn add_to_change(before: State, edit after: State, edit tx: saved_state.Tx) {
    var asked_for = List<Text>()
    _ = after.boards.all_changes(before.boards, (id, old_board, new_board) => {
      if old_board is some(was) and new_board is some(now) and delay_rules.is_request(was, now) {
        asked_for.push(id)
      }

      true
    })

    for id in asked_for {
      key = (id, copy tx.user_id)
      after.tallies.put(key, requests.with_one_more(after.tallies.get(key), tx.now))
    }
  }

  // This runs after every change, whichever mutation, job or sign-up made it. If a rule is broken,
  // nothing is saved.
  fn rules(before: State, after: State, edit tx: saved_state.Tx) {
    // A new table won't compile until it's listed here, so that someone thinks about its rules.
    State {
      names: _,
      homes: _,
      addresses: _,
      regions: _,
      boards: _,
      logbook: _,
      reminders: _,
      tallies: _,
      warnings: _,
      chases: _,
      outbox: _,
      withheld: _,
    } = after

    state_rules.who_may_change_what(before, after, edit tx)
    state_rules.who_has_a_board(before, after, edit tx)
    state_rules.returns(before, after, edit tx)
    state_rules.your_days(before, after, edit tx)
    state_rules.held_up_boards(before, after, edit tx)
    state_rules.your_place_in_line(before, after, edit tx)
    state_rules.delays(before, after, edit tx)
    state_rules.records(before, after, edit tx)
    state_rules.requests_in_a_day(before, after, edit tx)
    if not tx.skips_proof {
      proved require if before.is_valid() { after.is_valid() }
    }
  }

  fn invariants(before: State, after: State, edit checks: saved_state.Checks) {
    // This is only checked. A proof would need `is_valid` to say it of the regions that a change
    // leaves alone. No other proof rests on it, since `Shipping.days` panics at a gap.
    is_complete =
      after.regions.all_changes(before.regions, (_, _, _) => false) or after.has_all_shipping_days()
    checks.guard_rule("there are shipping days between any two regions", is_complete)

    // This is `is_valid`, which `rules` proves of every change.
    one_loan_each = after.boards.all_changes(before.boards, (_, _, new_board) => {
      board_rules.has_one_loan_each(new_board else return true)
    })

    checks.guard_rule("a member has one loan of a board at a time", one_loan_each)
    proved require if before.is_valid() and checks.have_passed() { after.is_valid() }
  }
}

// A release doesn't start on rows that aren't valid, and every change keeps them so.
pub spec fn State.is_valid(self) -> Bool {
  every id: Text {
    if @boards.row(id) is some(board) { board_rules.has_one_loan_each(board) }
  }
}

pub proof fn new_state_is_valid() { claim State {}.is_valid() }

// Only its holder or its recipient can move a board on, and they can't while they're disabled.
pub fn holdup_of(board: Board, accounts: Members) -> Holdup? {
  holdup.reason(board.is_missing, is_disabled(accounts, board.reporter_id()))
}

pub fn is_disabled(accounts: Members, user_id: Str) -> Bool {
  accounts.get(user_id)?.disabled == true
}

fn State.has_all_shipping_days(self) -> Bool {
  ids = @regions.all().keys()
  @regions.all().values().all(region => ids.all(id => region.days_to.has(id)))
}

pub fn State.shipping(self) -> Shipping { Shipping { regions: @regions.all().to_map() } }

// A board goes by the calendar of its holder, or of the person that it's on its way to.
pub fn State.today_for(self, board: Board, now: Moment) -> Day {
  @today_at_home(board.reporter_id(), now)
}

pub fn State.today_at_home(self, user_id: Str, now: Moment) -> Day {
  day_in(@homes.get(user_id)?.time_zone else "UTC", now)
}

fn day_in(time_zone: Str, now: Moment) -> Day {
  zone = tzdata.load(time_zone) else panic("a time zone is checked before it's saved")
  zone.to_local(now).date.day_number()
}

pub fn State.region_name(self, id: Str) -> Text {
  @regions.get(id)?.name else panic("no region is ever removed")
}

pub fn State.plan_for(self, board: Board, now: Moment) -> Plan {
  board.plan(@today_for(board, now), @shipping())
}

// `freed` is `was` with a loan canceled or shortened, or with its holder done. Returns it with the
// days that each loan gains taken off its count of delays.
pub fn State.with_days_given_back(self, was: Board, freed: Board, now: Moment) -> Board {
  claim identical(result, Board { ..freed, line: result.line })
  claim result.line.size == freed.line.size and every i, loan in freed.line {
    result.line[i] == Loan { ..loan, pushed_back: result.line[i].pushed_back }
  }

  claim if board_rules.has_no_repeats(freed.line)
      and board_rules.keeps_order(was.line, freed.line) {
    board_rules.has_no_repeats(result.line) and board_rules.keeps_order(was.line, result.line)
  }

  claim if board_rules.has_no_repeats(was.line) {
    delay_rules.is_repaid(@plan_for(was, now), @plan_for(result, now))
  }

  (plan, sooner) = (@plan_for(was, now), @plan_for(freed, now))
  gains = sooner.gains_since(plan)
  var board = copy freed
  board.give_back(gains)
  proof delay_rules.freeing_repays(plan, sooner, gains, @plan_for(board, now))
  board
}

pub fn State.region_of(self, borrower_id: Str) -> Text {
  @homes.get(borrower_id)?.region_id else panic("nobody may borrow without an address")
}
