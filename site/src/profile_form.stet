// Where a member lives, and where their parcels go.
import editing { Draft }
import locale
import text_search
import widgets/combobox
import widgets/toasts
import ../../src/profile { Profile }
import ../../src/regions { ListedRegion }
import ./layout { Field }

pub view ProfileForm(saved: Profile?, name: Text, listed: List<ListedRegion>, zones: List<Text>) {
  var draft = Draft.of(saved).preset((edit new) => if saved is none {
    new.name.set(name)
    new.time_zone.set(locale.zone_name() else "UTC")
  })

  <form
    class="card"
    edits={edit @draft}
    key={1}
    on.submit={
      await Server.profile.save(form)
      toasts.show("Your details are saved.", kind: :success)
    }
  >
    <h2>"Your details"</h2>
    <Field label="Name" value={edit @draft.name} required autocomplete="name"/>
    <div>
      <label>
        "Region"
        <select value={edit @draft.region_id} required>
          <option value="">"Choose…"</option>
          for region in listed { <option value={region.id}>{region.details.name}</option> }
        </select>
      </label>
      <small class="hint">"If yours isn't listed, ask a steward to add it."</small>
    </div>
    <ZoneField zone={edit @draft.time_zone} zones={zones}/>
    <div>
      <label>
        "Postal address"
        <textarea value={edit @draft.address} rows="4" required data-never-store=""></textarea>
      </label>
      <small class="hint">
        "Include your country. Only someone who is mailing you a board sees this."
      </small>
    </div>
    <footer><button class="primary">"Save details"</button></footer>
  </form>
}

view ZoneField(edit zone: Draft<Text>, zones: List<Text>) {
  live matches = zones.filter(name => text_search.contains(name, @zone.text().replace(" ", "_")))

  <div>
    <label>
      "Time zone"
      <combobox.Combobox
        text={@zone.text()}
        options={@matches}
        mode={:auto_highlight}
        no_options="Try a large city near you."
        form-part={edit @zone}
        on.input={@zone.set(value)}
        on.pick={@zone.set(value)}
      >
        view row(name) { {name} }
      </combobox.Combobox>
    </label>
    <small class="hint">"Your working days are counted by your own calendar."</small>
  </div>
}
