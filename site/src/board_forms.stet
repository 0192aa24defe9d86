// The stewards' forms for boards.
import calls
import editing { Draft }
import router
import widgets/dialog
import ../../src/boards
import ../../src/itinerary { Itinerary }
import ../../src/missing { Whereabouts }
import ./layout { Field, FormButtons, FormDialog }

pub view NewBoard(on.close) {
  live keepers = Server.boards.keepers()

  <FormDialog title="New board" on.close={on.close()}>
    <form
      on.submit={
        id = await Server.boards.add(form)
        router.push("/boards/{id}")
      }
    >
      <Field label="Name" name="name" placeholder="Heron radio, rev B, no. 2" required autofocus/>
      <label>
        "What it is, and what's in the box" <textarea name="description" rows="3"></textarea>
      </label>
      <Field
        label="Longest loan, in working days"
        name="longest_loan"
        type="number"
        value="15"
        required
      />
      <div>
        <label>
          "Who has it now"
          <select name="holder_id" required>
            <option value="">"Choose…"</option>
            for keeper in @keepers else [] {
              <option value={keeper.id}>"{keeper.name} ({keeper.region}), {keeper.email}"</option>
            }
          </select>
        </label>
        <small class="hint">"People are listed here once they've saved their address."</small>
      </div>
      <FormButtons accept="List it" on.cancel={on.close()}/>
    </form>
  </FormDialog>
}

pub view BoardEditor(board: Itinerary, on.close) {
  var draft = Draft.of(board.listing)

  <FormDialog title="Edit this board" on.close={on.close()}>
    <form
      edits={edit @draft}
      key={board.id}
      on.submit={
        await Server.boards.update(board.id, form)
        on.close()
      }
    >
      <Field label="Name" value={edit @draft.name} required/>
      <label>
        "What it is, and what's in the box"
        <textarea value={edit @draft.description} rows="3"></textarea>
      </label>
      <Field
        label="Longest loan, in working days"
        hint="Loans that are already promised keep their days."
        type="number"
        value={edit @draft.longest_loan}
        required
      />
      <FormButtons accept="Save" on.cancel={on.close()}/>
    </form>
  </FormDialog>
}

pub view MissingButton(board: Itinerary) {
  var is_open = false

  if board.status is :missing {
    <button on.click={await Server.missing.mark_found(board.id)}>"Mark found"</button>
  } else {
    <button on.click={@is_open = true}>"Mark missing"</button>
  }
  if @is_open { <MissingForm board={board} on.close={@is_open = false}/> }
}

view MissingForm(board: Itinerary, on.close) {
  live decision = calls.deciding_on(Whereabouts {
    person: board.current.person,
    is_in_mail: board.current.mailed_on is not none,
  })

  <FormDialog title="Mark {board.listing.name} missing" on.close={on.close()}>
    <form
      on.submit={
        await Server.missing.mark_missing(board.id, @decision.seen, form)
        on.close()
      }
    >
      <Field
        label="Remark"
        hint="Every member can read this in the logbook, so leave out addresses and tracking numbers."
        name="remark"
        autofocus
      />
      <p class="muted">
        "Everyone in line keeps their place, and nobody can ask for it until it's found."
      </p>
      <FormButtons accept="Mark as missing" on.cancel={on.close()}/>
    </form>
  </FormDialog>
}

pub view RetireButton(board: Itinerary) {
  live decision = calls.deciding_on(board.line.map(stop => stop.id))

  if board.status is :retired {
    <button on.click={await Server.boards.restore(board.id)}>"Bring it back"</button>
  } else {
    <button
      on.click={
        detail = "This cancels {board.line.size.with_noun("waiting loan", "waiting loans")}, and nobody can ask for it."
        if await dialog.confirm(
          "Retire this board?",
          detail: detail,
          accept: "Retire it",
          is_destructive: true,
        ) {
          await Server.boards.retire(board.id, @decision.seen)
        }
      }
    >
      "Retire"
    </button>
  }
}
