// These tests break each rule on purpose. The mutations never do, so nothing else would notice if a
// rule were weakened or removed. They go by the subjects of state_rules.stet.
import ./board { Custody, Listing, Shipment, Stay }
import ./loan { LoanDays }

// It's day 0. Ann holds one board until tomorrow, with Bo and Cy in line, and has mailed Bo
// another.
fn sample_state() -> State {
  var sample = State {}
  sample.regions.insert("eu", europe(2))
  for id in ["ann", "bo", "cy", "di", "ed", "sam"] { sample.homes.put(id, home_in("eu")) }
  listing = Listing { name: "Radio", description: "" }
  sample.boards.insert("held", Board {
    listing,
    custody: held_by("ann", 1),
    line: [loan_for("bo"), loan_for("cy")],
  })

  sample.boards.insert("mailed", Board { listing, custody: shipped("ann", "bo") })
  sample.logbook.insert(("held", "1"), Entry {
    at: Moment.epoch(),
    author_id: "sam",
    deed: "listed it",
  })

  sample
}

fn home_in(region_id: Str) -> Home { Home { region_id, time_zone: "UTC" } }

fn loan_for(name: Str) -> Loan {
  Loan { id: name, borrower_id: name, region_id: "eu", days: 5, week: :every_day, asked_on: -9 }
}

fn held_by(holder_id: Str, last_day: Day) -> Custody {
  :held(Stay { holder_id, region_id: "eu", since: -3, last_day, week: :every_day })
}

fn shipped(sender_id: Str, recipient_id: Str) -> Custody {
  :shipped(Shipment {
    sender_id,
    loan: loan_for(recipient_id),
    sent_on: -5,
    due_on: -3,
    tracking: "",
  })
}

// Puts a loan between Bo's and Cy's. With its trip, that delays Cy by 3 days more than its own.
fn pass_cy(edit board: Board, name: Str, days: LoanDays, counted: Int) {
  board.line[1].pushed_back = counted
  board.line.insert(1, Loan { ..loan_for(name), days })
}

fn europe(days: shipping.ShippingDays) -> Region {
  var region = Region { name: "Europe", days_to: Map() }
  region.days_to["eu"] = days
  region
}

// Returns the first rule that the edit breaks. Sam is the only steward.
fn broken_rule(before: State, user_id: Str, make_edit: fn(edit State)) -> Text? {
  role = if user_id == "sam" { Role.steward } else { Role.member }
  var after = copy before, tx = saved_state.fake_tx(user_id, Moment.epoch(), role.rank())
  make_edit(edit after)
  saved_state.run_rules(before, after, edit tx)
  tx.broken_rule.map(rule => "{rule.text()}")
}

fn is_allowed(user_id: Str, make_edit: fn(edit State)) -> Bool {
  broken_rule(sample_state(), user_id, make_edit) is none
}

// One board of the sample, to try edits on.
type Trial { db: State, board_id: Text }

fn held() -> Trial { Trial { db: sample_state(), board_id: "held" } }
fn mailed() -> Trial { Trial { db: sample_state(), board_id: "mailed" } }

// Alters the board beforehand, where no rule sees it.
fn Trial.given(self, alter: fn(edit Board)) -> Trial {
  var altered = copy self
  _ = altered.db.boards.update(@board_id, alter)
  altered
}

// Some rules overlap, so their tests say which one has to refuse an edit.
fn Trial.rule_against(self, user_id: Str, make_edit: fn(edit Board)) -> Text? {
  broken_rule(@db, user_id, db => { _ = db.boards.update(@board_id, make_edit) })
}

fn Trial.allows(self, user_id: Str, make_edit: fn(edit Board)) -> Bool {
  @rule_against(user_id, make_edit) is none
}

// Mails the board, and takes its recipient out of the line.
fn send(edit board: Board, sender_id: Str, recipient_id: Str) {
  board.custody = shipped(sender_id, recipient_id)
  board.line.retain(loan => loan.borrower_id != recipient_id)
}

// ## Who may change what

test "only a steward changes regions and shipping days" {
  expect is_allowed("sam", db => db.regions.put("eu", europe(3)))
  expect not is_allowed("ann", db => db.regions.put("eu", europe(3)))
}

test "there are shipping days between any two regions" {
  expect not is_allowed("sam", db => db.regions.put("asia", europe(3)))
}

test "only a steward lists, edits or retires a board, and nobody removes one" {
  user_id = each("ann", "sam")
  new = Board { listing: Listing { name: "New", description: "" }, custody: held_by("ann", 0) }
  expect is_allowed(user_id, db => db.boards.put("new", new)) == (user_id == "sam")
  expect held().allows(user_id, it => { it.listing.longest_loan = 60 }) == (user_id == "sam")
  expect mailed().allows(user_id, it => { it.is_retired = true }) == (user_id == "sam")
  expect not is_allowed(user_id, db => db.boards.remove("held"))
}

test "only a member says where they live" {
  (home, address) = (home_in("asia"), Address { lines: "Here" })
  user_id = each("di", "bo", "sam")
  expect is_allowed(user_id, db => db.homes.put("di", home)) == (user_id == "di")
  expect is_allowed(user_id, db => db.addresses.put("di", Private("di", address)))
    == (user_id == "di")
}

test "only a steward can set someone else's name" {
  expect is_allowed(each("ann", "sam"), db => db.names.put("ann", "Ann"))
  expect not is_allowed("bo", db => db.names.put("ann", "Ann"))
}

// ## Who has a board

test "a new board has a holder, and nobody in line" {
  busy = sample_state().boards.get(each("held", "mailed")) else never
  expect not is_allowed("sam", db => db.boards.put("new", busy))
}

test "only its holder sends a board, and only to whoever is next" {
  expect held().allows("ann", it => send(edit it, "ann", "bo"))
  expect not held().allows("ann", it => send(edit it, "ann", "cy"))
  expect not held().allows("ann", it => send(edit it, "cy", "bo"))
  expect not held().allows("ann", it => { it.custody = held_by(each("bo", "di"), 5) })
  other = each("bo", "sam")
  expect not held().allows(other, it => send(edit it, each("ann", other), "bo"))
}

test "only its recipient receives a board, and nobody redirects it" {
  expect mailed().allows("bo", it => { it.custody = held_by("bo", 5) })
  other = each("ann", "sam")
  expect not mailed().allows(other, it => { it.custody = held_by(each("bo", other), 5) })
  expect not mailed().allows(other, it => { it.custody = shipped("ann", "cy") })
}

test "only its sender edits a shipment, and only its tracking number" {
  user_id = each("ann", "bo", "sam")
  :shipped(sent) = shipped("ann", "bo") else never
  (tracked, redated) = (Shipment { ..sent, tracking: "X1" }, Shipment { ..sent, due_on: 99 })
  expect mailed().allows(user_id, it => { it.custody = :shipped(tracked) }) == (user_id == "ann")
  expect not mailed().allows(user_id, it => { it.custody = :shipped(redated) })
}

test "a board isn't sent before it's time to pack it" {
  early = held().given(it => { it.custody = held_by("ann", 2) })
  expect early.rule_against("ann", it => send(edit it, "ann", "bo"))
    == "a board isn't sent before it's time to pack it"
}

// ## Returns

fn say_back(edit board: Board, is_said_back: Bool) {
  if edit board.custody is :shipped(sent) { sent.is_said_back = is_said_back }
}

// The sender has said that Bo's parcel is back. Cy is in line, and has been pushed back by 7 days.
fn said_back_by(sender_id: Str) -> Trial {
  mailed().given(it => {
    (it.custody, it.line) = (shipped(sender_id, "bo"), [Loan { ..loan_for("cy"), pushed_back: 7 }])
    say_back(edit it, true)
  })
}

test "only its sender says that a parcel is back, and someone else answers" {
  user_id = each("ann", "bo", "di", "sam")
  expect mailed().allows(user_id, it => say_back(edit it, true)) == (user_id == "ann")
  expect said_back_by("ann").allows(user_id, it => say_back(edit it, false))
    == (user_id is "bo" | "sam")
  expect not said_back_by("sam").allows("sam", it => say_back(edit it, false))
}

// Puts Bo's loan back, and leaves the board with `holder_id`, who has no days.
fn take_back(edit board: Board, holder_id: Str) {
  board.custody = :held(Stay.idle(holder_id, "eu", 0))
  board.line.insert(0, loan_for("bo"))
}

test "a parcel returns only to its sender, once they've said so and a second person agrees" {
  (sender_id, user_id) = (each("ann", "sam"), each("ann", "bo", "cy", "sam"))
  expect said_back_by(sender_id).allows(user_id, it => take_back(edit it, sender_id))
    == (user_id is "bo" | "sam" and user_id != sender_id)
  expect not said_back_by(sender_id).allows(user_id, it => take_back(edit it, "di"))
  expect not mailed().allows(user_id, it => take_back(edit it, "ann"))
}

test "a return costs nobody a day or a place" {
  slip = each(0..7)
  returning = said_back_by("ann").rule_against(each("bo", "sam"), it => {
    take_back(edit it, "ann")
    match slip {
      0 => { _ = it.line.remove(0) }
      1 => it.line.truncate(1)
      2 => it.line.swap(0, 1)
      3 => it = it.with_days_saved(0, 4)
      4 => it.line[1].pushed_back = 0
      5 => it.line.push(loan_for("sam"))
      else => it.custody = :held(Stay { ..Stay.idle("ann", "eu", 0), last_day: 1 })
    }
  })

  expect returning == "a return costs nobody a day or a place"
}

test "retiring a board drops the question about its return" {
  is_said_back = each(false, true)
  retiring = said_back_by("ann").rule_against("sam", it => {
    (it.is_retired, it.line) = (true, [])
    say_back(edit it, is_said_back)
  })

  expect (retiring is none) == not is_said_back
}

test "a sender who awaits an answer isn't in line" {
  expect said_back_by("ann").allows("di", it => it.line.push(loan_for("di")))
  expect said_back_by("ann").rule_against("ann", it => it.line.push(loan_for("ann")))
    == "a member has one loan of a board at a time"
}

// ## Your days

test "days in transit never count toward a loan" {
  expect not mailed().allows("bo", it => { it.custody = held_by("bo", 4) })
}

test "a recipient takes no more days than their loan has" {
  expect not mailed().allows("bo", it => { it.custody = held_by("bo", 6) })
  on_weekends = Stay { holder_id: "bo", region_id: "eu", since: 0, last_day: 16, week: :weekends }
  expect not mailed().allows("bo", it => { it.custody = :held(on_weekends) })
}

test "nobody else shortens a holder's days" {
  expect held().allows("ann", it => { it.custody = held_by("ann", 0) })
  expect not held().allows(each("bo", "sam"), it => { it.custody = held_by("ann", 0) })
}

test "no change to a holder's days makes a board less overdue" {
  // With a last day of -1 it's due in the mail today, and with -4 it's 3 days overdue.
  ((was, now), is_wanted) =
    (each((-4, -3), (-4, -1), (-4, 1), (-2, -1), (-1, 1)), each(true, false))
  trial = held().given(it => {
    it.custody = held_by("ann", was)
    if not is_wanted { it.line.clear() }
  })

  adding = trial.rule_against("ann", it => {
    it.custody = held_by("ann", now)
    it.push_back(it.line.map(_ => max(0, now + 1)))
  })

  expect if is_wanted and was < -1 {
    adding == "no change to a holder's days makes a board less overdue"
  } else {
    adding is none
  }
}

const keeps_terms = "a waiting loan keeps its terms, unless its borrower changes its days or they or a steward cancel it"

test "a new loan never shortens or removes one that's waiting" {
  user_id = each("di", "sam")
  expect held().allows(user_id, it => pass_cy(edit it, user_id, 5, 8))
  expect not held().allows(user_id, it => { it.line[1] = loan_for(user_id) })
  expect not held().allows(user_id, it => { it = it.with_days_saved(1, 4) })
}

test "only its borrower changes a waiting loan's days" {
  (user_id, days) = (each("ann", "bo", "cy", "sam"), each(4, 6))
  expect held().allows(user_id, it => { it = it.with_days_saved(1, days) }) == (user_id == "cy")
}

test "a change of days is counted as one save, and only its borrower's saves count" {
  (user_id, days, saves) = (each("cy", "sam"), each(4, 5), each(-1, 0, 1, 2))
  saving = held().allows(user_id, it => { it.line[1] = Loan { ..it.line[1], days, saves } })
  expect saving == ((user_id, saves) == ("cy", 1) or (days, saves) == (5, 0))
}

test "changing one's own days is no cover for any other change" {
  slip = each(0..7)
  expect held().rule_against("cy", it => {
    it = it.with_days_saved(1, 4)
    match slip {
      0 => it.line.swap(0, 1)
      1 => it = it.with_days_saved(0, 4)
      2 => { _ = it.line.remove(0) }
      3 => it.line[1].week = :weekends
      4 => it.line[1].finish_by = 99
      5 => it.line[1].id = "another"
      else => it.line.push(loan_for("di"))
    }
  }) == keeps_terms
}

test "only its borrower or a steward cancels a loan" {
  expect held().allows(each("cy", "sam"), it => it.line.truncate(1))
  expect not held().allows(each("ann", "bo"), it => it.line.truncate(1))
}

test "canceling one loan is no cover for changing or replacing another" {
  rule = keeps_terms
  expect held().allows("sam", it => it.line.clear())
  expect held().rule_against("sam", it => { it.line = [Loan { ..loan_for("cy"), days: 1 }] })
    == rule
  expect held().rule_against("sam", it => { it.line = [loan_for("sam")] }) == rule
}

// ## Held-up boards

fn lose(edit board: Board) { board.is_missing = true }

const held_up = "nobody joins a held-up board's line, or adds days in it"
const missing_marks = "a board is missing from when a steward says so until it's found"

test "nobody joins the line for a board that's held up" {
  var before = sample_state(), tx = saved_state.fake_tx("di", Moment.epoch())
  ann = members.add_account(edit tx, "ann", members.no_password(), database).to_member()
  is_disabled = each(false, true)
  if is_disabled {
    members.disable(edit tx, ann.id, members.allowed_by_app(), database)
  }

  _ = before.boards.update("held", it => { it.custody = held_by(ann.id, 1) })

  var after = copy before
  _ = after.boards.update("held", it => it.line.push(loan_for("di")))
  saved_state.run_rules(before, after, edit tx)
  expect (tx.broken_rule is not none) == is_disabled
}

test "only a steward marks a board missing or found, and not a retired one" {
  (user_id, trial) = (each("ann", "bo", "sam"), each(held(), mailed()))
  expect trial.allows(user_id, lose) == (user_id == "sam")
  finding = trial.given(lose).rule_against(user_id, it => { it.is_missing = false })
  expect if user_id == "sam" { finding is none } else { finding == missing_marks }
  expect not trial.allows("sam", it => { (it.is_missing, it.is_retired) = (true, true) })
}

test "a board isn't missing once it's received or retired" {
  (is_missing, lost) = (each(false, true), mailed().given(lose))
  receiving =
    lost.rule_against("bo", it => { (it.custody, it.is_missing) = (held_by("bo", 5), is_missing) })

  retiring = lost.rule_against("sam", it => { (it.is_retired, it.is_missing) = (true, is_missing) })
  for broken in [receiving, retiring] {
    expect if is_missing { broken == missing_marks } else { broken is none }
  }
}

test "a missing board costs nobody a day or a place, and adds none" {
  rule = "a missing board costs nobody a day or a place, and adds none"
  lost = held().given(lose)
  expect held().rule_against("sam", it => { (it.is_missing, it.line) = (true, [loan_for("bo")]) })
    == rule
  expect lost.rule_against("sam", it => { (it.is_missing, it.line) = (false, []) }) == rule
  expect lost.rule_against("ann", it => {
    it.custody = held_by("ann", 2)
    it.push_back([1, 1])
  }) == rule

  expect lost.rule_against("di", it => it.line.push(loan_for("di"))) == held_up
  expect lost.rule_against("cy", it => { it = it.with_days_saved(1, 6) }) == held_up
  expect lost.allows("cy", it => { it = it.with_days_saved(1, 4) })
}

// ## Your place in line

test "a member has one loan of a board at a time" {
  rule = "a member has one loan of a board at a time"
  user_id = each("ann", "cy")
  second = Loan { ..loan_for(user_id), id: "second" }
  expect held().rule_against(user_id, it => it.line.push(second)) == rule
  expect not held().allows("bo", it => it.line.push(Loan { ..loan_for("bo"), id: "second" }))
  expect held().rule_against("ann", it => { it.custody = shipped("ann", "bo") }) == rule
  expect not mailed().allows("bo", it => it.line.push(loan_for("bo")))
  expect mailed().allows("ann", it => it.line.push(loan_for("ann")))
}

test "a member only puts themselves in line" {
  (rule, user_id) = ("a member only puts themselves in line", each("di", "sam"))
  expect held().allows(user_id, it => it.line.push(loan_for(user_id)))
  expect held().rule_against(user_id, it => it.line.push(loan_for("ed"))) == rule
  delayed = Loan { ..loan_for(user_id), pushed_back: 30 }
  expect held().rule_against(user_id, it => it.line.push(delayed)) == rule
}

test "loans in line keep their order" {
  (rule, user_id) = ("loans in line keep their order", each("ann", "cy", "di", "sam"))
  expect held().rule_against(user_id, it => it.line.swap(0, 1)) == rule
  expect held().rule_against("di", it => { it.line = ["cy", "di", "bo"].map(loan_for) }) == rule
}

test "no new loan goes ahead of a parcel that's being addressed" {
  expect not held().allows("di", it => it.line.insert(0, loan_for("di")))
  expect held().rule_against("di", it => {
    it.push_back([8, 8])
    it.line.insert(0, loan_for("di"))
  }) == "no new loan goes ahead of a parcel that's being addressed"
}

test "a journey is planned from where its people live" {
  rule = "a journey is planned from where its people live"
  abroad = Stay { holder_id: "ann", region_id: "asia", since: -3, last_day: 1, week: :every_day }
  expect held().rule_against("ann", it => { it.custody = :held(abroad) }) == rule

  user_id = each("ann", "bo", "cy")
  moving = broken_rule(sample_state(), user_id, db => db.homes.put(user_id, home_in("asia")))
  expect moving == rule

  var trial = held()
  trial.db.homes.put("di", home_in("asia"))
  asking = trial.rule_against("di", it => it.line.push(loan_for("di")))
  expect asking == rule
}

test "a parcel's region only changes as it's brought back, and only to its recipient's" {
  var trial = mailed().given(it => { it.is_retired = true })
  trial.db.homes.put("bo", home_in("asia"))
  (region_id, is_retired) = (each("eu", "asia", "us"), each(false, true))
  editing = trial.rule_against("sam", it => {
    if edit it.custody is :shipped(sent) { sent.loan.region_id = region_id }
    it.is_retired = is_retired
  })

  expect (editing is none) == (region_id == if is_retired { "eu" } else { "asia" })
}

// ## Delays

const fair_delays = "delays are counted, kept within limits, and given back"

test "a new loan's delay is counted exactly, and is at most 30 days" {
  expect held().allows("di", it => pass_cy(edit it, "di", 27, 30))
  (days, counted) = each((28, 31), (28, 30), (60, 63), (60, 0), (5, 0), (5, 7), (5, 9))
  expect held().rule_against("di", it => pass_cy(edit it, "di", days, counted)) == fair_delays
}

test "a request goes by earlier delays, and by each borrower's date" {
  // Cy's last day moves from day 17 to day 25.
  (so_far, finish_by) = (each(22, 23), each(-5, 24, 25))
  trial = held().given(it => {
    it.line[1] = Loan { ..loan_for("cy"), pushed_back: so_far, finish_by }
  })

  passing = trial.rule_against("di", it => pass_cy(edit it, "di", 5, so_far + 8))
  expect if so_far == 22 and finish_by == 25 { passing is none } else { passing == fair_delays }
  expect trial.allows("di", it => it.line.push(loan_for("di")))
}

test "a holder's extra days count as a request" {
  (days, counted, is_fair) = each((30, 30, true), (31, 31, false), (31, 30, false), (1, 0, false))
  expect is_fair == held().allows("ann", it => {
    it.custody = held_by("ann", 1 + days)
    it.push_back([counted, counted])
  })
}

test "a waiting loan's extra days count as a delay to those behind, and not to itself" {
  (days, own, counted) = (each(30, 31), each(0, 30), each(0, 30, 31))
  adding = held().rule_against("bo", it => {
    it = it.with_days_saved(0, 5 + days)
    it.push_back([own, counted])
  })

  expect if (days, own, counted) == (30, 0, 30) { adding is none } else { adding == fair_delays }
}

test "a waiting loan's extra days go by its own date, and by those behind" {
  // Bo's last day moves from day 9 to day 10, and Cy's from 17 to 18.
  (place, finish_by, is_fair) = each((0, 9, false), (0, 10, true), (1, 17, false), (1, 18, true))
  trial = held().given(it => { it.line[place].finish_by = finish_by })
  adding = trial.rule_against("bo", it => {
    it = it.with_days_saved(0, 6)
    it.line[1].pushed_back = 1
  })

  expect if is_fair { adding is none } else { adding == fair_delays }
}

fn with_cy_pushed_back(days: Int) -> Trial {
  held().given(it => { it.line[1].pushed_back = days })
}

test "a cancellation gives back just the days that a loan gains, down to zero" {
  // Without Bo, Cy ends 8 days sooner.
  ((was, right), error) = (each((20, 12), (8, 0), (3, 0)), each(0, -1, 1, -5, 8))
  canceling = with_cy_pushed_back(was).rule_against(each("bo", "sam"), it => {
    it.line = [Loan { ..it.line[1], pushed_back: right + error }]
  })

  expect if error == 0 { canceling is none } else { canceling == fair_delays }
}

test "a holder who is done early gives back just the days that a loan gains" {
  counted = each(17, 18, 19, 20)
  finishing = with_cy_pushed_back(20).rule_against("ann", it => {
    (it.custody, it.line[1].pushed_back) = (held_by("ann", -1), counted)
  })

  expect if counted == 18 { finishing is none } else { finishing == fair_delays }
}

test "fewer days are given back to the loans behind, and not to their own borrower" {
  ((user_id, place, right), counted) = (each(("bo", 0, 18), ("cy", 1, 20)), each(17, 18, 19, 20))
  shortening = with_cy_pushed_back(20).rule_against(user_id, it => {
    it = it.with_days_saved(place, 3)
    it.line[1].pushed_back = counted
  })

  expect if counted == right { shortening is none } else { shortening == fair_delays }
}

test "mailing a board early gives no days back" {
  counted = each(13, 20)
  sending = with_cy_pushed_back(20).rule_against("ann", it => {
    send(edit it, "ann", "bo")
    it.line[0].pushed_back = counted
  })

  expect if counted == 20 { sending is none } else { sending == fair_delays }
}

test "nothing else changes the count of a loan's delays" {
  (user_id, counted) = (each("cy", "di", "sam"), each(-1, 1, 99))
  expect held().rule_against(user_id, it => { it.line[1].pushed_back = counted }) == fair_delays
}

// ## Records

test "the logbook is never changed" {
  expect not is_allowed("sam", db => db.logbook.remove(("held", "1")))
}

test "a line of the logbook says who wrote it, and when" {
  var before = sample_state()
  before.names.put("bo", "Bo")
  signed = Entry { at: Moment.epoch(), author_id: "bo", author_name: "Bo", deed: "received it" }
  entry = each(
    signed,
    Entry { ..signed, at: Moment.epoch() - 24h },
    Entry { ..signed, author_id: "cy" },
    Entry { ..signed, author_name: "Cy" },
    Entry { ..signed, author_name: none },
  )

  writing = broken_rule(before, "bo", db => db.logbook.insert(("held", "2"), entry))
  expect (writing is none) == (entry == signed)
}

test "a warning that a loan is late is never forgotten" {
  var before = sample_state()
  before.warnings.put("bo", Moment.epoch())
  expect broken_rule(before, "", db => db.warnings.put("cy", Moment.epoch())) is none
  expect broken_rule(before, "", db => db.warnings.remove("bo")) is not none
}

test "a chase is never forgotten" {
  var before = sample_state()
  before.chases.put(("held", 2), 10)
  expect broken_rule(before, "", db => db.chases.put(("held", 2), 17)) is none
  expect broken_rule(before, "", db => db.chases.put(("held", 2), 3)) is not none
  expect broken_rule(before, "", db => db.chases.remove(("held", 2))) is not none
}

// ## Requests in a day

test "a member makes only so many requests for a board in a day" {
  (count, hours_ago) = (each(19, 20), each(23, 24))
  var trial = held()
  trial.db.tallies.put(("held", "di"), Tally { since: Moment.epoch() - 1h * hours_ago, count })
  asking = trial.rule_against("di", it => it.line.push(loan_for("di")))
  expect (asking is none) == (count == 19 or hours_ago == 24)
}
