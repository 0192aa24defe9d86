// A board, with where it is and who is waiting for it.
import ../share/calendar { Day, Week, last_working_day }
import ../share/lateness { Lateness }
import ./board_rules { has_no_repeats, is_in_line, keeps_order }
import ./journey { Departure, Visit }
import ./loan { Loan, LoanDays, Remark }
import ./planner { Plan, Slot }
import ./shipping { Shipping }

pub type BoardName = Text
  where not it.is_blank() and it.char_count() <= 60, "Enter a name of up to 60 characters."

pub type Description = Text where it.char_count() <= 1_000, "Keep this to 1,000 characters."

// What a steward says about a board.
pub data Listing { name: BoardName, description: Description, longest_loan: LoanDays = 15 }

// A board's time with one holder. Their working days come after `since`, and end with `last_day`.
// After that they look after it until someone is next. `saves` counts their changes to those days.
pub data Stay {
  holder_id: Text,
  region_id: Text,
  since: Day,
  last_day: Day,
  week: Week,
  saves: Int = 0,
}

// What a page has to have heard of before it can change a holder's days.
pub data Revision { last_day: Day, saves: Int }

// A board on its way to the borrower of `loan`. `is_said_back` is true from when its sender says
// that it's back with them, until someone answers.
pub data Shipment {
  sender_id: Text,
  loan: Loan,
  sent_on: Day,
  due_on: Day,
  tracking: Remark,
  is_said_back: Bool = false,
}

// A board has exactly one of these, so it can't be in two places, or in none.
pub type Custody = held(Stay) | shipped(Shipment)

// `line` has the loans that the board hasn't yet been mailed to, in order.
pub data Board {
  listing: Listing,
  custody: Custody,
  line: List<Loan> = [],
  is_retired: Bool = false,
  is_missing: Bool = false,
}

// A holder gets the next address this many days before the board is due in the mail.
const packing_days = 2

// The holder has no working days, so the board is free at once.
pub fn Stay.idle(holder_id: Str, region_id: Str, today: Day) -> Stay {
  Stay { holder_id, region_id, since: today, last_day: today - 1, week: :monday_to_friday }
}

pub fn Stay.revision(self) -> Revision { Revision { last_day: @last_day, saves: @saves } }
pub fn Stay.mail_on(self) -> Day { @last_day + 1 }
pub fn Stay.packing_from(self) -> Day { @mail_on() - packing_days }

// A board that lay idle wasn't due in the mail until someone asked for it.
pub fn Stay.mail_on_for(self, next: Loan) -> Day { max(@mail_on(), next.asked_on) }

// Adds working days to a loan that's running, or else starts one from tomorrow.
pub fn Stay.extended(self, days: LoanDays, today: Day) -> Stay {
  since = if @last_day < today { today } else { @since }
  Stay { ..@with_last_day_saved(@week.last_of(days, max(@last_day, today))), since }
}

// Gives up the rest of the holder's days, so that the board is free to mail today.
pub fn Stay.finished(self, today: Day) -> Stay { @with_last_day_saved(today - 1) }

// Each change to a holder's days goes through here, so that it's counted.
fn Stay.with_last_day_saved(self, last_day: Day) -> Stay {
  Stay { ..self, last_day, saves: @saves + 1 }
}

// Returns the holder, or else the recipient. That's who reports on the board next.
pub fn Board.reporter_id(self) -> Text {
  match @custody {
    :held(stay) => stay.holder_id
    :shipped(shipment) => shipment.loan.borrower_id
  }
}

// Returns the parties to its custody: the holder, or else the sender and the recipient.
pub fn Board.party_ids(self) -> List<Text> {
  match @custody {
    :held(stay) => [stay.holder_id]
    :shipped(shipment) => [shipment.sender_id, shipment.loan.borrower_id]
  }
}

pub fn Board.loan_of(self, borrower_id: Str) -> Loan? {
  @line.first_where(loan => loan.borrower_id == borrower_id)
}

pub fn Board.is_coming_to(self, user_id: Str) -> Bool {
  is_in_mail = @custody is :shipped(shipment) and shipment.loan.borrower_id == user_id
  (is_in_mail and not @is_retired) or @line.any(loan => loan.borrower_id == user_id)
}

pub fn Board.without_question(self) -> Board {
  :shipped(shipment) = @custody else return self
  Board { ..self, custody: :shipped(Shipment { ..shipment, is_said_back: false }) }
}

// Whether the holder should be getting the board ready for the first person in line.
pub fn Board.is_being_packed(self, today: Day) -> Bool {
  // It's due in the mail on the day after the holder's last, and packing begins two days before.
  claim result == (@custody is :held(held) and @line.size > 0 and today + 2 >= held.last_day + 1)

  @custody is :held(stay) and not @line.is_empty() and today >= stay.packing_from()
}

// Returns none unless the day to mail it, or the day that it's expected, has passed.
pub fn Board.lateness(self, today: Day) -> Lateness? {
  // A holder isn't behind while nobody is waiting, nor before their own days are over.
  claim if result is some(behind) and @custody is :held(held) {
    @line.size > 0 and 0 < behind.days < today - held.last_day
  }

  if @is_retired { return none }
  due_on = match @custody {
    :held(stay) => stay.mail_on_for(try @line.first())
    :shipped(shipment) => shipment.due_on
  }

  if today <= due_on { return none }
  Lateness { due_on, days: today - due_on, is_in_mail: @custody is :shipped(_) }
}

// A parcel that's late is expected today, so the delay moves its loan and doesn't eat into it.
pub fn Shipment.visit(self, today: Day) -> Visit {
  journey.visit(@loan, @sent_on, max(@due_on, today))
}

pub fn Board.departure(self, today: Day) -> Departure {
  // Nothing is planned for the past, or for a day that's promised to the holder.
  claim result.day >= today
  claim if @custody is :held(held) { result.day > held.last_day }

  // It leaves its holder or its recipient as soon as that allows.
  claim (result.region_id, result.day) == match @custody {
    :held(held) => (held.region_id, max(held.last_day + 1, today))
    :shipped(sent) => (
      sent.loan.region_id,
      last_working_day(sent.loan.week, sent.loan.days, max(sent.due_on, today)) + 1,
    )
  }

  match @custody {
    :held(stay) => Departure { region_id: stay.region_id, day: max(stay.mail_on(), today) }
    :shipped(shipment) => {
      Departure { region_id: shipment.loan.region_id, day: shipment.visit(today).last_day + 1 }
    }
  }
}

pub fn Board.plan(self, today: Day, take shipping: Shipping) -> Plan {
  claim result.start == @departure(today) and result.is_first_fixed == @is_being_packed(today)
  claim result.line == @line and identical(result.shipping, old shipping)

  Plan { start: @departure(today), line: @line, is_first_fixed: @is_being_packed(today), shipping }
}

// ## Editing the line
// The proofs of `State.rules` see only the claims of these methods, so those say all that they do.

pub fn Board.add_loan(edit self, take loan: Loan, slot: Slot) {
  require slot.delays.size == @line.size and slot.place <= @line.size
  claim identical(self, Board { ..old self, line: @line })
  claim @line.size == old @line.size + 1 and @line[slot.place] == old loan
  claim every i, was in old @line {
    is_pushed_back(was, @line[if i < slot.place { i } else { i + 1 }], slot.delays[i])
  }

  claim every id: Text {
    if is_in_line(id, self) { is_in_line(id, old self) or id == old loan.borrower_id }
  }

  claim if has_no_repeats(old @line) and not is_in_line(old loan.borrower_id, old self) {
    has_no_repeats(@line) and keeps_order(old @line, @line)
  }

  @push_back(slot.delays)
  @line.insert(slot.place, loan)
}

pub fn Board.push_back(edit self, delays: [Int]) {
  require delays.size == @line.size
  claim identical(self, Board { ..old self, line: @line }) and @line.size == old @line.size
  claim every i, was in old @line { is_pushed_back(was, @line[i], delays[i]) }
  claim if has_no_repeats(old @line) { has_no_repeats(@line) and keeps_order(old @line, @line) }

  for i in 0..@line.size { @line[i].pushed_back += delays[i] }
}

pub spec fn is_pushed_back(was: Loan, now: Loan, days: Int) -> Bool {
  now == Loan { ..was, pushed_back: now.pushed_back } and now.pushed_back == was.pushed_back + days
}

// Takes `days` off each loan's count of delays, as far as zero.
pub fn Board.give_back(edit self, days: [Int]) {
  require days.size == @line.size
  claim identical(self, Board { ..old self, line: @line }) and @line.size == old @line.size
  claim every i, was in old @line { is_given_back(was, @line[i], days[i]) }
  claim if has_no_repeats(old @line) { has_no_repeats(@line) and keeps_order(old @line, @line) }

  for i in 0..@line.size {
    @line[i].pushed_back = max(0, @line[i].pushed_back - days[i])
  }
}

pub spec fn is_given_back(was: Loan, now: Loan, days: Int) -> Bool {
  now == Loan { ..was, pushed_back: now.pushed_back }
    and now.pushed_back == max(0, was.pushed_back - days)
}

pub fn Board.without(self, loan: Loan) -> Board {
  claim identical(result, Board { ..self, line: result.line })
  claim result.line == @line.filter(other => other != loan)
  claim if has_no_repeats(@line) {
    has_no_repeats(result.line) and keeps_order(@line, result.line)
  }

  Board { ..self, line: @line.filter(other => other != loan) }
}

// Sets the days of the loan at `place`, and counts that as a save even if they're the same.
pub fn Board.with_days_saved(self, place: Size, days: LoanDays) -> Board {
  require place < @line.size
  claim identical(result, Board { ..self, line: result.line }) and result.line.size == @line.size
  claim every i, was in @line {
    saves = result.line[i].saves
    if i == place {
      result.line[i] == Loan { ..was, days, saves } and saves == was.saves + 1
    } else {
      result.line[i] == was
    }
  }

  claim if has_no_repeats(@line) {
    has_no_repeats(result.line) and keeps_order(@line, result.line)
  }

  var board = copy self
  board.line[place].days = days
  board.line[place].saves += 1
  board
}

// Mails the board to the first person in line.
pub fn Board.send(edit self, stay: Stay, today: Day, shipping: Shipping, tracking: Remark) {
  require not @line.is_empty()
  claim identical(self, Board { ..old self, custody: @custody, line: @line, is_missing: false })
  claim @custody is :shipped(sent)
    and sent.sender_id == stay.holder_id
    and sent.loan == (old @line)[0]
    and sent.sent_on == today
    and sent.due_on == today + shipping.listed_days(stay.region_id, sent.loan.region_id)
    and sent.tracking == tracking
    and not sent.is_said_back
  claim @line == (old @line)[1..]
  claim if has_no_repeats(old @line) { has_no_repeats(@line) and keeps_order(old @line, @line) }

  @is_missing = false
  loan = @line.remove(0)
  due_on = today + shipping.days(stay.region_id, loan.region_id)
  @custody =
    :shipped(Shipment { sender_id: stay.holder_id, loan, sent_on: today, due_on, tracking })
}

// Gives a parcel back to its sender. Its loan goes to the head of the line, unless that has ended.
pub fn Board.taken_back(self, stay: Stay, loan: Loan?) -> Board {
  claim identical(result, Board {
    ..self,
    custody: :held(stay),
    line: result.line,
    is_missing: false,
  })

  claim if loan is some(first) { result.line == [first] + @line } else { result.line == @line }
  claim @line.all(other => result.line.has(other))
  claim if has_no_repeats(@line)
      and not (loan is some(first) and is_in_line(first.borrower_id, self)) {
    has_no_repeats(result.line) and keeps_order(@line, result.line)
  }

  var line = copy @line
  if loan is some(first) { line.insert(0, first) }
  Board { ..self, custody: :held(stay), line, is_missing: false }
}

// A loan's days are counted from its arrival, however long the mail took.
pub fn Shipment.arrive(self, today: Day, region_id: Str) -> Stay {
  Loan { borrower_id, days, week, .. } = @loan
  Stay {
    holder_id: borrower_id,
    region_id,
    since: today,
    last_day: week.last_of(days, today),
    week,
  }
}
