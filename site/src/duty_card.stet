// A member's part in one board's journey, and what they can do about it.
import icons { Icon }
import ../../share/calendar { Day, days_text, working_days_text }
import ../../share/holdup
import ../../src/desk { Duty, Holding, Parcel, Waiting }
import ./amendment_forms { CancelButton, ChangeDaysButton, ExtendButton }
import ./handover_forms { FinishButton, ReceiveButton, SendButton, TrackingButton }
import ./mailing_label { MailingLabel }
import ./return_forms { ReturnQuestion, SayBackButton }
import ./words { day_text }

// `held_up` has the ids of the boards that are held up, for either reason.
pub view Duties(duties: List<Duty>, held_up: List<Text>) {
  for duty in duties key (duty.board_id, duty.part is :waiting(_)) {
    <article class="card duty" aria-label={duty.board_name}>
      match duty.part {
        :holding(holding) => <HoldingPart duty={duty} holding={holding}/>
        :expecting(parcel) => <ExpectingPart duty={duty} parcel={parcel}/>
        :mailed(parcel) => <MailedPart duty={duty} parcel={parcel}/>
        :waiting(waiting) => <WaitingPart
          duty={duty}
          waiting={waiting}
          is_held_up={held_up.has(duty.board_id)}
        />
      }
    </article>
  }
}

// Every card says if its board is missing. Only those in line are told of another holdup.
view Summary(duty: Duty, headline: Str, is_held_up: Bool = false, children: view()) {
  <div class="summary">
    <a class="board" href="/boards/{duty.board_id}">{duty.board_name}</a>
    <h2>{headline}</h2>
    if holdup.reason(duty.is_missing, is_held_up) is some(reason) {
      <p class="danger">{reason.sentence}</p>
    }
    children()
  </div>
}

view HoldingPart(duty: Duty, holding: Holding) {
  <span class="emblem"><Icon name={icons.cpu}/></span>
  <Summary duty={duty} headline={headline_for(holding, duty.today)}>
    if holding.last_day > duty.today {
      <p>"Your last working day is {day_text(holding.last_day)}."</p>
    }
    if holding.next is some(next) {
      <p>
        "{next.person} in {next.region} is next. It's due in the mail on {day_text(holding.mail_on)}."
      </p>
      if holding.label is none {
        <p class="muted">
          "You'll get their address on {day_text(holding.packing_from)}, or as soon as you're done."
        </p>
      }
    } else if duty.is_missing {
      <p>"If you have it, please let a steward know."</p>
    } else {
      <p>"Nobody is in line, so keep it safe until someone asks."</p>
    }
    <div class="row buttons">
      if holding.label is some(label) {
        <SendButton duty={duty} holding={holding} label={label}/>
      }
      if not duty.is_retired and not duty.is_missing and not holding.is_overdue {
        <ExtendButton duty={duty} holding={holding}/>
      }
      if holding.last_day >= duty.today { <FinishButton duty={duty} holding={holding}/> }
    </div>
  </Summary>
  if holding.label is some(label) { <MailingLabel label={label}/> }
}

fn headline_for(holding: Holding, today: Day) -> Text {
  if holding.days_left > 0 {
    return "{working_days_text(holding.days_left)} left after today"
  }

  if holding.last_day == today { return "Today is your last working day" }
  if holding.next is none { return "You're looking after it" }
  if holding.mail_on == today { "Mail it today" } else { "Mail it as soon as you can" }
}

view ExpectingPart(duty: Duty, parcel: Parcel) {
  <span class="emblem mail"><Icon name={icons.package}/></span>
  <Summary duty={duty} headline="On its way to you">
    <p>"{parcel.sender} mailed it on {day_text(parcel.sent_on)}. {due_text(parcel, duty.today)}"</p>
    <Tracking parcel={parcel}/>
    <p class="muted">"You get {working_days_text(parcel.days)} after the day that it arrives."</p>
    if parcel.question is some(question) {
      <ReturnQuestion board_id={duty.board_id} question={question} may_answer={true}/>
    }
    <div class="row buttons"><ReceiveButton duty={duty}/></div>
  </Summary>
}

view MailedPart(duty: Duty, parcel: Parcel) {
  <span class="emblem mail"><Icon name={icons.plane}/></span>
  <Summary duty={duty} headline="In the mail from you">
    <p>"You mailed it on {day_text(parcel.sent_on)}. {due_text(parcel, duty.today)}"</p>
    <Tracking parcel={parcel}/>
    if parcel.question is not none {
      <p>"You've said that it's back with you, and that awaits an answer."</p>
    }
    <div class="row buttons">
      <TrackingButton duty={duty} parcel={parcel}/>
      if parcel.question is none and not duty.is_retired { <SayBackButton duty={duty}/> }
    </div>
  </Summary>
  if parcel.label is some(label) { <MailingLabel label={label}/> }
}

view Tracking(parcel: Parcel) {
  if not parcel.tracking.is_blank() { <p>"Tracking: " <code>{parcel.tracking}</code></p> }
}

fn due_text(parcel: Parcel, today: Day) -> Text {
  if today > parcel.due_on { return "It's {days_text(today - parcel.due_on)} late." }
  "It's expected on {day_text(parcel.due_on)}."
}

view WaitingPart(duty: Duty, waiting: Waiting, is_held_up: Bool) {
  stop = waiting.stop
  headline = if waiting.ahead == 0 { "You're next" } else { "{waiting.ahead} ahead of you in line" }

  <span class="emblem quiet"><Icon name={icons.hourglass}/></span>
  <Summary duty={duty} headline={headline} is_held_up={is_held_up}>
    if is_held_up {
      <p>"You keep your place, and your {working_days_text(stop.days)}."</p>
    } else {
      <p>
        "It should reach you on {day_text(stop.arrives_on)}, for {working_days_text(stop.days)} through {day_text(stop.last_day)}."
      </p>
    }
    if waiting.lateness is some(lateness) {
      <p class="danger">"The board is {lateness.text()}."</p>
    }
    if stop.finish_by is some(limit) and stop.last_day > limit {
      <p class="danger">"It's running late, so you may not finish by {day_text(limit)}."</p>
    }
    <div class="row buttons">
      <ChangeDaysButton duty={duty} stop={stop}/>
      <CancelButton board_id={duty.board_id} stop={stop}/>
    </div>
  </Summary>
}
