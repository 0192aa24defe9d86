// A board's journey as a list, with each trip between two stops.
import avatar { Avatar }
import icons { Icon }
import ../../share/calendar { Day, days_text, working_days_text }
import ../../src/itinerary { Itinerary, Stop }
import ./amendment_forms { CancelButton }
import ./words { day_text }

pub view Stops(board: Itinerary) {
  <ol class="stops">
    <StopItem board_id={board.id} stop={board.current} is_current={true}/>
    for stop in board.line {
      <StopItem board_id={board.id} stop={stop} is_current={false}/>
    }
  </ol>
  if board.line.is_empty() {
    <p class="muted">"Nobody is in line, so it stays with {board.current.person}."</p>
  }
}

view StopItem(board_id: Text, stop: Stop, is_current: Bool) {
  <li>
    if stop.mailed_on is some(day) {
      <Trip mailed_on={day} arrives_on={stop.arrives_on} has_left={is_current}/>
    }
    <div class="stop">
      <Avatar name={stop.person}/>
      <div class="about">
        <p class="row">
          <strong>{stop.person}</strong>
          <span class="muted">{stop.region}</span>
          if stop.is_mine { <span class="badge primary">"You"</span> }
          if stop.mailed_on is none { <span class="badge">"Has it now"</span> }
        </p>
        <p class="dates">
          if stop.days == 0 {
            "Looking after it"
          } else {
            "{working_days_text(stop.days)}, through {day_text(stop.last_day)}"
          }
        </p>
        if stop.days > 0 {
          <small class="muted">
            {stop.week.label}
            if stop.finish_by is some(day) { " · Must finish by {day_text(day)}" }
            if not stop.purpose.is_blank() { " · {stop.purpose}" }
          </small>
        }
      </div>
      // A member's own loan has its button on the card above.
      if stop.may_cancel and not stop.is_mine {
        <CancelButton board_id={board_id} stop={stop} class="ghost small"/>
      }
    </div>
  </li>
}

view Trip(mailed_on: Day, arrives_on: Day, has_left: Bool) {
  verb = if has_left { "Left" } else { "Leaves" }

  <p class="trip">
    <Icon name={icons.plane}/>
    "{verb} {day_text(mailed_on)} · {days_text(arrives_on - mailed_on)} in the mail · Expected {day_text(arrives_on)}"
  </p>
}
