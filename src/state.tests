// These tests break each rule on purpose. The mutations never do, so nothing else would notice if a
// rule were weakened or removed.

fn sample_state() -> State {
  var sample = State {}
  sample.regions.insert("eu", europe(2))
  sample
}

fn europe(days: shipping.ShippingDays) -> Region {
  var region = Region { name: "Europe", days_to: Map() }
  region.days_to["eu"] = days
  region
}

// Sam is the only steward.
fn is_allowed(user_id: Str, make_edit: fn(edit State)) -> Bool {
  before = sample_state()
  role = if user_id == "sam" { Role.steward } else { Role.member }
  var after = copy before, tx = saved_state.fake_tx(user_id, Moment.epoch(), role.rank())
  make_edit(edit after)
  saved_state.run_rules(before, after, edit tx)
  tx.broken_rule is none
}

test "only a steward can set someone else's name" {
  expect is_allowed(each("ann", "sam"), db => db.names.put("ann", "Ann"))
  expect not is_allowed("bo", db => db.names.put("ann", "Ann"))
}

test "only a steward changes regions and shipping days" {
  expect is_allowed("sam", db => db.regions.put("eu", europe(3)))
  expect not is_allowed("ann", db => db.regions.put("eu", europe(3)))
}

test "there are shipping days between any two regions" {
  expect not is_allowed("sam", db => db.regions.put("asia", europe(3)))
}

test "only a member says where they live" {
  (home, address) = (Home { region_id: "eu", time_zone: "UTC" }, Address { lines: "Here" })
  user_id = each("di", "bo", "sam")
  expect is_allowed(user_id, db => db.homes.put("di", home)) == (user_id == "di")
  expect is_allowed(user_id, db => db.addresses.put("di", Private("di", address)))
    == (user_id == "di")
}
