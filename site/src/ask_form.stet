// Asking for a board. The quote follows what's typed, and nothing is saved until it's accepted.
import calls
import widgets/toasts
import ../../share/calendar { Week, days_text }
import ../../src/itinerary { Itinerary }
import ../../src/loan { LoanDays }
import ../../src/loans { Offer, Weighed, Wish }
import ./date_field { DateField, TypedDate }
import ./layout { Field }
import ./words { day_text }

pub view AskForm(board: Itinerary) {
  var days: Int? = min(5, board.listing.longest_loan)
  var week = Week.monday_to_friday
  var finish_by = TypedDate {}
  var purpose = ""

  <div class="pair">
    <Field
      label="Working days"
      type="number"
      min="1"
      max="{board.listing.longest_loan}"
      value={edit @days}
    />
    <label>
      "I work on it"
      <select value={edit @week}>
        for choice in Week.all { <option value={choice.name}>{choice.label}</option> }
      </select>
    </label>
  </div>
  <DateField label="Must finish by (optional)" typed={edit @finish_by}/>
  <Field label="What for (optional)" maxlength="300" value={edit @purpose}/>
  if LoanDays.of(@days else 0) is some(count) {
    if @finish_by.entry() is :given(date) {
      <Quoted
        board_id={board.id}
        wish={Wish { days: count, week: @week, finish_by: date }}
        purpose={@purpose}
      />
    }
  } else {
    <p class="alert warning">"Enter from 1 to {board.listing.longest_loan} working days."</p>
  }
}

view Quoted(board_id: Text, wish: Wish, purpose: Text) {
  live quote = Server.loans.quote(board_id, wish)

  if @quote is some(quote) {
    match quote.answer {
      :offered(offer) => <Offered board_id={board_id} offer={offer} purpose={purpose}/>
      :refused(reason) => <p class="alert warning" role="status">{reason}</p>
    }
    if quote.weighed.size > 1 { <Reasons weighed={quote.weighed}/> }
  } else {
    <div class="skeleton pending" aria-label="Finding a place"></div>
  }
}

view Offered(board_id: Text, offer: Offer, purpose: Text) {
  live decision = calls.deciding_on(offer)

  <div class="offer stack" role="status">
    <p class="headline">"After {offer.after}, {travel_text(offer.added_travel)}"</p>
    <dl>
      <div><dt>"Should reach you"</dt><dd>{day_text(offer.visit.arrives_on)}</dd></div>
      <div><dt>"Your last working day"</dt><dd>{day_text(offer.visit.last_day)}</dd></div>
      for i, delay in offer.delays key i {
        <div><dt>"{delay.person} moves back"</dt><dd>{days_text(delay.days)}</dd></div>
      }
    </dl>
  </div>
  <button
    class="primary"
    on.click={
      await Server.loans.book(board_id, @decision.seen, purpose)
      toasts.show("You're in line.", kind: :success)
    }
  >
    "Book this loan"
  </button>
  <small class="muted">
    "Dates can move with the mail and with other requests. Only you can change your number of days."
  </small>
}

view Reasons(weighed: List<Weighed>) {
  <details>
    <summary>"Every place we considered"</summary>
    <ol class="list weighed">
      for i, place in weighed key i {
        <li>
          <div>
            <span>"After {place.after}, {travel_text(place.added_travel)}"</span>
            <small>{place.verdict}</small>
          </div>
        </li>
      }
    </ol>
  </details>
}

// A stop can save travel, where two short trips are quicker than one that's held up at customs.
fn travel_text(days: Int) -> Text {
  if days == 0 { return "adding no travel" }
  "{if days > 0 { "adding" } else { "saving" }} {days_text(days.abs())} of travel"
}
