// The shipping days between regions, which stewards keep up to date.
import fields
import icons { Icon }
import extra/data_table
import ../../src/account
import ../../src/regions { ListedRegion }
import ./layout { Shell }
import ./region_forms { NewRegion, RegionEditor }

view ShippingScreen() at "/shipping" in Shell {
  live listed = await Server.regions.list()
  live is_steward = await Server.account.is_steward()
  var is_adding = false
  var editing_id: Text? = none

  <title>"Shipping days"</title>
  <header>
    <hgroup>
      <h1>"Shipping days"</h1>
      <p>"Calendar days from door to door. Every journey is planned from these."</p>
    </hgroup>
    if @is_steward {
      <button class="primary" on.click={@is_adding = true}>
        <Icon name={icons.plus}/>"Add a region"
      </button>
    }
  </header>
  <div class="card">
    <DaysTable listed={@listed} may_edit={@is_steward} on.choose={@editing_id = value}/>
  </div>
  if @listed.first_where(it => it.id == @editing_id) is some(region) {
    <RegionEditor region={region} listed={@listed} on.close={@editing_id = none}/>
  }
  if @is_adding { <NewRegion on.close={@is_adding = false}/> }
}

data Origin { id: Text, name: Text }

Origin is fields.Fields

view DaysTable(listed: List<ListedRegion>, may_edit: Bool, on.choose: Text) {
  live origins = listed.map(region => Origin { id: region.id, name: region.details.name })
  live columns = [data_table.column("name", "From", sortable: false)] + listed.map(region => {
    data_table.column(region.id, "To {region.details.name}", numeric: true, has_data: false)
  })

  live table = data_table.table(@origins, origin => origin.id, @columns)

  <data_table.Table
    table={@table}
    label="Shipping days"
    empty="There are no regions yet."
    class="pin-first"
  >
    view cell(origin, field) {
      if field == "name" {
        <span class="row">
          <strong>{origin.name}</strong>
          if may_edit {
            <button
              class="ghost icon small"
              aria-label="Edit {origin.name}"
              on.click={on.choose(origin.id)}
            >
              <Icon name={icons.pencil}/>
            </button>
          }
        </span>
      } else if days_between(listed, origin.id, field) is some(days) {
        <span class="days" class.slow={days > 7} class.slowest={days > 14}>"{days}"</span>
      }
    }
  </data_table.Table>
  if @table.page_count > 1 { <data_table.Footer table={@table}/> }
}

fn days_between(listed: [ListedRegion], from: Str, to: Str) -> Int? {
  details = (try listed.first_where(region => region.id == from)).details
  if from == to { return details.days_within }
  (try details.lanes.first_where(lane => lane.region_id == to)).days_there
}
