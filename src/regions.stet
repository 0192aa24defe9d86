// The regions where members live, and how many days a parcel takes between them.
import calls { Edit }
import unicode
import server/backend { Staff, Tx, User }
import ./shipping { Region, RegionName, ShippingDays }
import ./state { State }

// The mail between a region and one other.
pub data Lane { key region_id: Text, days_there: ShippingDays, days_back: ShippingDays }

pub data Details { name: RegionName, days_within: ShippingDays, lanes: List<Lane> }
pub data ListedRegion { key id: Text, details: Details }

export query list(_user: User, db: State) -> List<ListedRegion> {
  db.regions.all().keys().map(id => ListedRegion { id, details: details_of(db, id) })
}

fn find(db: State, id: Str) -> Region {
  db.regions.get(id) else fail calls.not_found("That region has been removed.")
}

fn details_of(db: State, id: Str) -> Details {
  (region, mail) = (find(db, id), db.shipping())
  lanes = db.regions.all().keys().filter(other => other != id).map(other => Lane {
    region_id: other,
    days_there: mail.days(id, other),
    days_back: mail.days(other, id),
  })

  Details { name: region.name, days_within: mail.days(id, id), lanes }
}

// Every lane of a new region starts at `days_abroad`, so the planner never meets a gap.
export mutation add(
  _: Staff,
  edit db: State,
  edit tx: Tx,
  name: RegionName,
  days_within: ShippingDays,
  days_abroad: ShippingDays,
) -> Text {
  id = tx.new_id()
  check_name_is_free(db, id, name)
  var region = Region { name, days_to: Map() }
  region.days_to[id] = days_within
  for other_id in db.regions.all().keys() {
    region.days_to[other_id] = days_abroad
    _ = db.regions.update(other_id, other => { other.days_to[id] = days_abroad })
  }

  db.regions.insert(id, region)
  id
}

// A lane that's left out keeps its days.
export mutation update(_: Staff, edit db: State, id: Text, change: Edit<Details>) -> Details {
  details = change.over(details_of(db, id))
  check_name_is_free(db, id, details.name)
  _ = db.regions.update(id, region => { region.name = details.name })
  for lane in details.lanes {
    set_days(edit db, id, lane.region_id, lane.days_there)
    set_days(edit db, lane.region_id, id, lane.days_back)
  }

  set_days(edit db, id, id, details.days_within)
  details_of(db, id)
}

fn set_days(edit db: State, from: Str, to: Str, days: ShippingDays) {
  var region = find(db, from)
  region.days_to[to] = days
  db.regions.put(from, region)
}

fn check_name_is_free(db: State, id: Str, name: Str) {
  for row in db.regions.all() {
    if row.key() != id and unicode.name_key(row.value().name) == unicode.name_key(name) {
      fail calls.invalid("There's already a region with that name.", field: "name")
    }
  }
}
