// The stewards' forms for regions.
import editing { Draft }
import ../../src/regions { ListedRegion }
import ./layout { Field, FormButtons, FormDialog }

pub view NewRegion(on.close) {
  <FormDialog title="New region" on.close={on.close()}>
    <form
      on.submit={
        _ = await Server.regions.add(form)
        on.close()
      }
    >
      <Field label="Name" name="name" required autofocus/>
      <Field label="Days within it" name="days_within" type="number" value="3" required/>
      <Field
        label="Days to and from other regions"
        hint="This is a starting figure. You can then edit each direction."
        name="days_abroad"
        type="number"
        value="10"
        required
      />
      <FormButtons accept="Add region" on.cancel={on.close()}/>
    </form>
  </FormDialog>
}

pub view RegionEditor(region: ListedRegion, listed: List<ListedRegion>, on.close) {
  var draft = Draft.of(region.details)

  <FormDialog title="Mail for {region.details.name}" on.close={on.close()}>
    <form
      edits={edit @draft}
      key={region.id}
      on.submit={
        await Server.regions.update(region.id, form)
        on.close()
      }
    >
      <div class="pair">
        <Field label="Name" value={edit @draft.name} required/>
        <Field label="Days within it" type="number" value={edit @draft.days_within} required/>
      </div>
      for i, lane in @draft.lanes {
        other = listed.first_where(it => it.id == lane.region_id.value())?.details.name else ""
        <div class="pair">
          <Field
            label="Days to {other}"
            type="number"
            value={edit @draft.lanes[i].days_there}
            required
          />
          <Field
            label="Days from {other}"
            type="number"
            value={edit @draft.lanes[i].days_back}
            required
          />
        </div>
      }
      <p class="muted">
        "Expected dates will follow the new figures. Nobody's place in line changes."
      </p>
      <FormButtons accept="Save" on.cancel={on.close()}/>
    </form>
  </FormDialog>
}
