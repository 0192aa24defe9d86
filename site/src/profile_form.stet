// Where a member lives, and where their parcels go.
import editing { Draft }
import locale
import widgets/toasts
import ../../src/profile { Profile }
import ../../src/regions { ListedRegion }
import ./layout { Field }

pub view ProfileForm(saved: Profile?, name: Text, listed: List<ListedRegion>, zones: List<Text>) {
  var draft = Draft.of(saved).preset((edit new) => if saved is none {
    new.name.set(name)
    new.time_zone.set(locale.zone_name() else "UTC")
  })

  <form
    class="card"
    edits={edit @draft}
    key={1}
    on.submit={
      await Server.profile.save(form)
      toasts.show("Your details are saved.", kind: :success)
    }
  >
    <h2>"Your details"</h2>
    <Field label="Name" value={edit @draft.name} required autocomplete="name"/>
    <div>
      <label>
        "Region"
        <select value={edit @draft.region_id} required>
          <option value="">"Choose…"</option>
          for region in listed { <option value={region.id}>{region.details.name}</option> }
        </select>
      </label>
      <small class="hint">"If yours isn't listed, ask a steward to add it."</small>
    </div>
    <div>
      <label>
        "Time zone"
        <select value={edit @draft.time_zone} required>
          for zone in zones { <option value={zone}>{zone}</option> }
        </select>
      </label>
      <small class="hint">"Your working days are counted by your own calendar."</small>
    </div>
    <div>
      <label>
        "Postal address"
        <textarea value={edit @draft.address} rows="4" required data-never-store=""></textarea>
      </label>
      <small class="hint">
        "Include your country. Only someone who is mailing you a board sees this."
      </small>
    </div>
    <footer><button class="primary">"Save details"</button></footer>
  </form>
}
