// Canceling a loan, and changing its length.
import calls
import widgets/dialog
import ../../src/amendments
import ../../src/desk { Duty, Holding }
import ../../src/itinerary { Stop }
import ./layout { Field, FormButtons, FormDialog }

pub view CancelButton(board_id: Text, stop: Stop, ...button) {
  live whose = if stop.is_mine { "my" } else { "{stop.person}'s" }

  <button
    aria-label="Cancel {@whose} loan"
    on.click={
      question = if stop.is_mine {
        "Give up your place in line?"
      } else {
        "Take {stop.person} out of the line?"
      }
      if await dialog.confirm(
        question,
        accept: "Cancel the loan",
        decline: "Keep it",
        is_destructive: true,
      ) {
        await Server.amendments.cancel(board_id, stop.id)
      }
    }
    ...
  >
    if stop.is_mine { "Cancel my loan" } else { "Cancel" }
  </button>
}

// This doesn't use `deciding_on`, which would stop even the number that's already saved.
pub view ChangeDaysButton(duty: Duty, stop: Stop) {
  var is_open = false

  <button on.click={@is_open = true}>"Change my days"</button>
  if @is_open {
    <FormDialog title="Your days with {duty.board_name}" on.close={@is_open = false}>
      <form
        on.submit={
          await Server.amendments.change_days(
            duty.board_id,
            stop.id,
            // allow(unchecked-edit): only they can change it, and what they type replaces it
            calls.Seen.of(stop.saves),
            form,
          )
          @is_open = false
        }
      >
        <Field
          label="Working days"
          hint="You keep your place. You can always take fewer, but more have to fit the journey."
          name="days"
          type="number"
          value="{stop.days}"
          required
        />
        <FormButtons accept="Save" on.cancel={@is_open = false}/>
      </form>
    </FormDialog>
  }
}

pub view ExtendButton(duty: Duty, holding: Holding) {
  live decision = calls.deciding_on(holding.revision)
  var is_open = false

  <button on.click={@is_open = true}>"Ask for more days"</button>
  if @is_open {
    <FormDialog title="More days with {duty.board_name}" on.close={@is_open = false}>
      <form
        on.submit={
          await Server.amendments.extend(duty.board_id, @decision.seen, form)
          @is_open = false
        }
      >
        <Field
          label="Extra working days"
          hint="You get them at once, unless someone in line can't wait that long."
          name="days"
          type="number"
          value="2"
          required
        />
        <FormButtons accept="Add days" on.cancel={@is_open = false}/>
      </form>
    </FormDialog>
  }
}
