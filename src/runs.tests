// Four members and a steward take drawn steps with one board. A small model says which of those
// have to succeed, since the rules' proofs would also pass a server that refused them all.
import calls { CallError, Seen }
import server/scenarios { TestClient, wait }
import ../share/calendar { Day, Week }
import ./amendments
import ./boards
import ./handover
import ./helpers/accounts { set_disabled, signed_in }
import ./helpers/collective { edit_profile, list_board, member, region_id, set_up }
import ./helpers/deeds { agree_as, decline_as, finish_as, lose, say_back_as }
import ./helpers/shown { end_and_count, holding }
import ./itinerary { Itinerary }
import ./loans { Wish }
import ./logbook { Line }
import ./main { play }
import ./missing
import ./profile

type Who = Int where 0 <= it <= 3
type Where = Int where 0 <= it <= 2
type FewDays = Int where 1 <= it <= 3

type Step =
  | ask(Who, FewDays, Week)
  | cancel(Who)
  | change_days(Who, FewDays)
  | add_days(FewDays)
  | finish
  | send
  | receive
  | next_day
  | move(Who, Where)
  | rename(Who, Who)
  | disable_for_a_while(Who)
  | retire
  | restore
  | lose
  | find
  | say_back
  | answer(Who, is_agreed: Bool)
  | send_and_take_back  // since those three steps are seldom drawn in order

const names: List<Text> = ["Ann", "Bo", "Cy", "Di"]
const region_names: List<Text> = ["Europe", "America", "Asia"]

type Run {
  steward: TestClient,
  members: List<TestClient>,
  board_id: Text,
  reporter: Who = 0,  // the holder, or the recipient
  is_in_mail: Bool = false,
  is_retired: Bool = false,
  is_missing: Bool = false,
  sender: Who = 0,
  awaits_answer: Bool = false,
  promised: List<Int> = [0, 0, 0, 0],  // the days of each member's loan that hasn't begun
  requests_today: List<Int> = [0, 0, 0, 0],
  waiting: List<(Day, Int)?> = [none, none, none, none],  // each last day, and count of delays
}

test "any run of steps is accepted just when it's fair, and keeps each promise" (steps: List<Step>)
    with scenarios {
  set_time_limit(5m)
  play(() => {
    steward = set_up()
    members = List.filled_by(4, who => member(names[who], region_names[who % 3]))
    var run = Run { board_id: list_board(steward, "Heron", "Ann"), steward, members }

    // A session lasts 30 days, and a step takes at most one.
    for step in steps[..min(steps.size, 29)] {
      written = run.logbook()
      run.take_step(step)
      run.check_journey()
      run.check_counts(step)

      // Whatever a member has once read in the logbook stays there, word for word.
      expect run.logbook().reversed()[..written.size] == written.reversed()
    }
  })
}

fn Run.seen_by(self, who: Who) -> Itinerary { @members[who].send(Server.boards.one(@board_id)) }

fn Run.logbook(self, before: Text? = none) -> List<Line> {
  page = @members[0].send(Server.logbook.newest(@board_id, before))
  if page.next is none { page.lines } else { page.lines + @logbook(before: page.next) }
}

fn Run.is_in_line(self, who: Who) -> Bool { who != @reporter and @promised[who] > 0 }

fn Run.may_ask(self, who: Who) -> Bool {
  if @is_retired or @is_missing or (@awaits_answer and who == @sender) { return false }
  who != @reporter and not @is_in_line(who)
}

fn Run.take_step(edit self, step: Step) {
  match step {
    :ask(who, days, week) => @ask(who, days, week)
    :cancel(who) => @cancel(who)
    :change_days(who, days) => @change_days(who, days)
    :add_days(days) => @add_days(days)
    :finish => @finish()
    :send => @send()
    :receive => @receive()
    :next_day => {
      wait(24h)
      @requests_today.fill(0)
    }
    :move(who, place) => @move(who, region_names[place])
    :rename(who, namesake) => edit_profile(@members[who], it => { it.name = names[namesake] })
    :disable_for_a_while(who) => @disable_for_a_while(who)
    :retire => @retire()
    :restore => {
      @steward.send(Server.boards.restore(@board_id))
      @is_retired = false
    }
    :lose => {
      expect is_accepted(() => lose(@steward, @board_id)) == not (@is_retired or @is_missing)
      @is_missing = not @is_retired
    }
    :find => {
      @steward.send(Server.missing.mark_found(@board_id))
      @is_missing = false
    }
    :say_back => @say_back()
    :answer(who, is_agreed) => @answer(who, is_agreed)
    :send_and_take_back => {
      @send()
      @say_back()
      @answer(@reporter, true)
    }
  }
}

fn Run.check_journey(self) {
  for who in 0..4 {
    shown = @seen_by(who)
    expect shown.current.is_mine == (who == @reporter)
    expect (shown.current.mailed_on is not none) == @is_in_mail
    expect (shown.status is :missing) == @is_missing
    expect (shown.question is not none) == @awaits_answer
    waiting_days = shown.line.filter(stop => stop.is_mine).map(stop => stop.days)
    expect waiting_days == [@promised[who]].filter(_ => @is_in_line(who))
  }
}

// Another's request adds the days that a loan loses. A cancellation, another's fewer days or a
// finish takes off those it gains.
fn Run.check_counts(edit self, step: Step) {
  for who in 0..4 {
    if not @is_in_line(who) {
      // A loan that's in the mail may come back, with its count.
      if @promised[who] == 0 { @waiting[who] = none }
      continue
    }

    (ends_on, count) = end_and_count(@members[who], @board_id)
    (ended_on, counted) = @waiting[who] else (ends_on, 0)
    expect count <= 30
      and count == match step {
        :change_days(changer, _) if changer != who => max(0, counted + (ends_on - ended_on))
        :ask(_, _, _) | :add_days(_) if ends_on > ended_on => counted + (ends_on - ended_on)
        :cancel(_) | :disable_for_a_while(_) | :finish if ends_on < ended_on =>
          max(0, counted - (ended_on - ends_on))
        else => counted
      }

    @waiting[who] = some((ends_on, count))
  }
}

fn Run.ask(edit self, who: Who, days: FewDays, week: Week) {
  answer = @members[who].send(Server.loans.quote(@board_id, Wish { days, week })).answer
  expect (answer is :offered(_)) == @may_ask(who)
  :offered(offer) = answer else return
  reply = @members[who].post_call(Server.loans.book(@board_id, Seen.of(offer), ""))
  expect (reply.status() == 200) == (@requests_today[who] < 20)
  if reply.status() != 200 { return }
  @requests_today[who] += 1
  expect @seen_by(who).line.any(stop => stop.is_mine and stop.last_day == offer.visit.last_day)
  @promised[who] = days
}

fn Run.cancel(edit self, who: Who) {
  stop = @seen_by(who).line.first_where(it => it.is_mine) else return
  @members[who].send(Server.amendments.cancel(@board_id, stop.id))
  @promised[who] = 0
}

// With someone behind, more days may go past their 30, which waiting_days.tests covers.
fn Run.change_days(edit self, who: Who, days: FewDays) {
  line = @seen_by(who).line
  stop = line.first_where(it => it.is_mine) else return
  changing = Server.amendments.change_days(@board_id, stop.id, Seen.of(stop.saves), days)
  (reply, is_more) = (@members[who].post_call(changing), days > @promised[who])
  expect @seen_by(who).line.map(it => it.id) == line.map(it => it.id)
  if reply.contains("pushed back by over 30 days") and is_more and line.last() != stop { return }
  expect (reply.status() == 200) == (not is_more or (not @is_missing and @requests_today[who] < 20))
  if reply.status() != 200 { return }
  if is_more { @requests_today[who] += 1 }
  @promised[who] = days
}

// With someone in line this may go past their 30 days, which holder_days.tests covers.
fn Run.add_days(edit self, days: FewDays) {
  if @is_in_mail or @is_retired { return }
  holder = @members[@reporter]
  was = holding(holder, @board_id)
  reply = holder.post_call(Server.amendments.extend(@board_id, Seen.of(was.revision), days))
  if reply.contains("pushed back by over 30 days") and was.next is not none { return }
  is_overdue = was.next is not none and was.mail_on < @seen_by(@reporter).today
  is_within_limits = was.days_left + days <= 15 and @requests_today[@reporter] < 20
  expect (reply.status() == 200) == (not @is_missing and not is_overdue and is_within_limits)
  if reply.status() == 200 { @requests_today[@reporter] += 1 }
  expect holding(holder, @board_id).days_left
    == was.days_left + if reply.status() == 200 { Int(days) } else { 0 }
}

fn Run.finish(self) {
  shown = @seen_by(@reporter)
  if @is_in_mail or shown.current.last_day < shown.today { return }
  finish_as(@members[@reporter], @board_id)
  expect holding(@members[@reporter], @board_id).days_left == 0
}

fn Run.send(edit self) {
  if @is_in_mail { return }
  shown = @seen_by(@reporter)
  label = holding(@members[@reporter], @board_id).label
  expect (label is not none)
    == (not shown.line.is_empty() and shown.current.last_day - shown.today <= 1)

  shown_label = label else return
  next = names.find_where(name => shown_label.address == "1 {name} Street") else never
  expect @seen_by(next).line[0].is_mine
  @members[@reporter].send(Server.handover.mark_sent(@board_id, Seen.of(shown_label), ""))
  (@sender, @reporter, @is_in_mail, @is_missing) = (@reporter, next, true, false)
}

fn Run.receive(edit self) {
  if not @is_in_mail { return }
  @members[@reporter].send(Server.handover.mark_received(@board_id, ""))
  expect holding(@members[@reporter], @board_id).days_left == @promised[@reporter]
  (@is_in_mail, @promised[@reporter]) = (false, 0)
  (@is_missing, @awaits_answer) = (false, false)
}

// A broken rule would also stop a call, but not with one of these refusals.
fn is_accepted(call: fn() fails CallError) -> Bool {
  call() catch e {
    expect e.kind is :invalid | :forbidden
    return false
  }

  true
}

fn Run.say_back(edit self) {
  is_fair = @is_in_mail and not (@is_retired or @is_in_line(@sender) or @awaits_answer)
  expect is_accepted(() => say_back_as(@members[@sender], @board_id)) == is_fair
  if is_fair { @awaits_answer = true }
}

fn Run.answer(edit self, who: Who, is_agreed: Bool) {
  (was, client) = (@seen_by(who), copy @members[who])
  is_fair = @awaits_answer and who == @reporter
  expect is_fair == is_accepted(() => {
    if is_agreed { agree_as(client, @board_id) } else { decline_as(client, @board_id) }
  })

  if not is_fair { return }
  @awaits_answer = false
  if not is_agreed { return }

  (@reporter, @is_in_mail, @is_missing) = (@sender, false, false)
  expect @seen_by(who).line.map(stop => stop.id) == ([was.current] + was.line).map(stop => stop.id)
  stay = holding(@members[@sender], @board_id)
  expect stay.days_left == 0 and stay.mail_on == was.today
}

fn Run.move(self, who: Who, region: Str) {
  id = region_id(@steward, region)
  is_moving = @members[who].send(Server.profile.mine())?.region_id != id
  if is_moving and @promised[who] > 0 and not @is_retired {
    expect edit_profile(@members[who], it => { it.region_id = id }) fails e and e.kind is :invalid
  } else {
    edit_profile(@members[who], it => { it.region_id = id })
  }
}

// Meanwhile the others are only quoted dates if the board can still move.
fn Run.disable_for_a_while(edit self, who: Who) {
  set_disabled(names[who], true)
  if @is_in_line(who) { @promised[who] = 0 }
  for other in 0..4 {
    if other == who { continue }
    answer =
      @members[other].send(Server.loans.quote(@board_id, Wish { days: 1, week: :every_day })).answer
    expect (answer is :refused(_)) == (who == @reporter or not @may_ask(other))
  }

  set_disabled(names[who], false)
  @members[who] = signed_in(names[who])
}

fn Run.retire(edit self) {
  loan_ids = @seen_by(0).line.map(stop => stop.id)
  @steward.send(Server.boards.retire(@board_id, Seen.of(loan_ids)))
  for who in 0..4 {
    if @is_in_line(who) { @promised[who] = 0 }
  }

  (@is_retired, @is_missing, @awaits_answer) = (true, false, false)
}
