// The buttons with which borrowers report on a board, and the dialogs that they open.
import calls
import editing { Draft }
import icons { Icon }
import widgets/dialog
import widgets/toasts
import ../../share/calendar { working_days_text }
import ../../src/desk { Duty, Holding, Parcel }
import ../../src/handover { Label }
import ./layout { Field, FormButtons, FormDialog }
import ./mailing_label { MailingLabel }

pub view SendButton(duty: Duty, holding: Holding, label: Label) {
  live decision = calls.deciding_on(label)
  var is_open = false

  <button class="primary" on.click={@is_open = true}>
    <Icon name={icons.send}/>"I'm mailing it"
  </button>
  if @is_open {
    <FormDialog title="Mail {duty.board_name}" on.close={@is_open = false}>
      <form
        on.submit={
          await Server.handover.mark_sent(duty.board_id, @decision.seen, form)
          toasts.show("It's marked as sent. Thank you!", kind: :success)
        }
      >
        <MailingLabel label={label}/>
        <Field
          label="Carrier and tracking number (optional)"
          hint="You can add this later."
          name="tracking"
        />
        if holding.days_left > 0 {
          <p class="alert warning">"You'd be giving up {working_days_text(holding.days_left)}."</p>
        }
        <p class="muted">"Do this just as you hand the parcel over. You can't undo it alone."</p>
        <FormButtons accept="Mark as sent" on.cancel={@is_open = false}/>
      </form>
    </FormDialog>
  }
}

pub view ReceiveButton(duty: Duty) {
  var is_open = false

  <button class="primary" on.click={@is_open = true}>
    <Icon name={icons.package_open}/>"It has arrived"
  </button>
  if @is_open {
    <FormDialog title="Receive {duty.board_name}" on.close={@is_open = false}>
      <form
        on.submit={
          await Server.handover.mark_received(duty.board_id, form)
          toasts.show("It's marked as received. Enjoy!", kind: :success)
        }
      >
        <Field
          label="Anything damaged or missing? (optional)"
          hint="This goes in the board's logbook."
          name="condition"
        />
        <FormButtons accept="Mark as received" on.cancel={@is_open = false}/>
      </form>
    </FormDialog>
  }
}

pub view FinishButton(duty: Duty, holding: Holding) {
  live decision = calls.deciding_on(holding.revision)

  <button
    on.click={
      detail = "You give up the rest of your days, and it can move on today."
      if await dialog.confirm(
        "Done with {duty.board_name}?",
        detail: detail,
        accept: "End my loan",
      ) {
        await Server.handover.finish(duty.board_id, @decision.seen)
      }
    }
  >
    "I'm done"
  </button>
}

pub view TrackingButton(duty: Duty, parcel: Parcel) {
  var is_open = false

  <button on.click={@is_open = true}>"Edit tracking"</button>
  if @is_open {
    <TrackingEditor board_id={duty.board_id} parcel={parcel} on.close={@is_open = false}/>
  }
}

view TrackingEditor(board_id: Text, parcel: Parcel, on.close) {
  var draft = Draft.of(parcel.tracking)

  <FormDialog title="Tracking" on.close={on.close()}>
    <form
      edits={edit @draft}
      key={board_id}
      on.submit={
        await Server.handover.set_tracking(board_id, form)
        on.close()
      }
    >
      <Field label="Carrier and tracking number" value={edit @draft}/>
      <FormButtons accept="Save" on.cancel={on.close()}/>
    </form>
  </FormDialog>
}
