// The stewards' forms for regions.
import ../../src/regions
import ./layout { Field, FormButtons, FormDialog }

pub view NewRegion(on.close) {
  <FormDialog title="New region" on.close={on.close()}>
    <form
      on.submit={
        _ = await Server.regions.add(form)
        on.close()
      }
    >
      <Field label="Name" name="name" required autofocus/>
      <Field label="Days within it" name="days_within" type="number" value="3" required/>
      <Field
        label="Days to and from other regions"
        hint="This is a starting figure. You can then edit each direction."
        name="days_abroad"
        type="number"
        value="10"
        required
      />
      <FormButtons accept="Add region" on.cancel={on.close()}/>
    </form>
  </FormDialog>
}
