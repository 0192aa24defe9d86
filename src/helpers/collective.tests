// A small collective, which most scenes start from.
import calls { Edit }
import server/scenarios { TestClient }
import ../../share/calendar { Day }
import ../account
import ../board { Listing }
import ../boards
import ../profile { Profile }
import ../regions { Details, Lane }
import ../shipping { ShippingDays }
import ./accounts { appoint, joined, signed_in }
import ./deeds { borrow, borrow_by, mail, receive }

// Adds three regions, and returns a steward. Mail takes 2 days within each region, 7 between Europe
// and America, and 10 to or from Asia.
pub fn set_up() -> TestClient {
  steward = signed_in("admin")
  _ = steward.send(Server.regions.add("Europe", 2, 1))
  _ = steward.send(Server.regions.add("America", 2, 7))
  _ = steward.send(Server.regions.add("Asia", 2, 10))
  steward
}

pub fn region_id(client: TestClient, name: Str) -> Text {
  listed = client.send(Server.regions.list())
  listed.first_where(region => region.details.name == name)?.id else panic("it isn't listed")
}

// Sets the shipping days between two regions, both ways.
pub fn set_trip(steward: TestClient, from: Str, to: Str, days: ShippingDays) {
  (id, to_id) = (region_id(steward, from), region_id(steward, to))
  saved = steward.send(Server.regions.list()).first_where(it => it.id == id)?.details else never
  lanes = [Lane { region_id: to_id, days_there: days, days_back: days }]
  _ = steward.send(Server.regions.update(id, Edit.of(saved, Details { ..saved, lanes })))
}

// Returns someone who has joined and saved their details.
pub fn member(name: Str, region: Str, time_zone: Str = "UTC") -> TestClient {
  client = joined(name)
  settle(client, region, time_zone)
  client
}

pub fn settle(client: TestClient, region: Str, time_zone: Str = "UTC") {
  name = client.send(Server.account.my_name())
  details = Profile {
    name,
    region_id: region_id(client, region),
    time_zone,
    address: "1 {name} Street",
  }

  _ = client.send(Server.profile.save(Edit.of(client.send(Server.profile.mine()), some(details))))
}

pub fn edit_profile(client: TestClient, make_edit: fn(edit Profile)) {
  saved = client.send(Server.profile.mine())
  var edited = copy saved else panic("they haven't saved their details")
  make_edit(edit edited)
  _ = client.send(Server.profile.save(Edit.of(saved, some(edited))))
}

// Returns the new board's id.
pub fn list_board(steward: TestClient, name: Str, holder: Str) -> Text {
  keepers = steward.send(Server.boards.keepers())
  holder_id = keepers.first_where(it => it.name == holder)?.id else panic("they aren't listed")
  steward.send(Server.boards.add(Listing { name, description: "" }, holder_id))
}

// Sets up the regions and one board, which Ann has in Europe. Returns its id, and Ann.
pub fn heron_with_ann() -> (Text, TestClient) {
  (steward, ann) = (set_up(), member("Ann", "Europe"))
  (list_board(steward, "Heron", "Ann"), ann)
}

// Ann lends Heron to Bo, who gets it at once. His five days run through Monday the 8th.
pub fn heron_with_bo() -> (Text, TestClient) {
  (heron, ann) = heron_with_ann()
  bo = member("Bo", "Europe")
  borrow(bo, heron, 5)
  mail(ann, heron)
  receive(bo, heron)
  (heron, bo)
}

// Sam is a steward who has saved no address.
pub data Cast {
  heron: Text,
  ann: TestClient,
  bo: TestClient,
  cy: TestClient,
  di: TestClient,
  sam: TestClient,
}

// Ann holds Heron, and is due to mail it today. Bo, Di and Cy are in line, ending on 10 March,
// 17 March and 2 April. Cy lives in Asia, and has been pushed back by 7 days.
pub fn heron_with_line(bo_finishes_by: Day? = none) -> Cast {
  ((heron, ann), sam) = (heron_with_ann(), joined("Sam"))
  appoint("Sam")
  (bo, cy, di) = (member("Bo", "Europe"), member("Cy", "Asia"), member("Di", "Europe"))
  if bo_finishes_by is some(day) { borrow_by(bo, heron, 5, day) } else { borrow(bo, heron, 5) }
  borrow(cy, heron, 5)
  borrow(di, heron, 3)
  Cast { heron, ann, bo, cy, di, sam }
}
