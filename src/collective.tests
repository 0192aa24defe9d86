// A small collective, which most scenes start from.
import calls { Edit, Seen }
import json { Json }
import server/scenarios { TestClient, stored_rows }
import ../share/calendar { Day, date_of }
import ./account
import ./amendments
import ./board { Listing }
import ./boards
import ./helpers/accounts { appoint, joined, signed_in }
import ./loans { Offer, Wish }
import ./logbook
import ./profile { Profile }
import ./regions { Details, Lane }
import ./shipping { ShippingDays }

// Adds three regions, and returns a steward. Mail takes 2 days within each region, 7 between Europe
// and America, and 10 to or from Asia.
pub fn set_up() -> TestClient {
  steward = signed_in("admin")
  _ = steward.send(Server.regions.add("Europe", 2, 1))
  _ = steward.send(Server.regions.add("America", 2, 7))
  _ = steward.send(Server.regions.add("Asia", 2, 10))
  steward
}

pub fn region_id(client: TestClient, name: Str) -> Text {
  listed = client.send(Server.regions.list())
  listed.first_where(region => region.details.name == name)?.id else panic("it isn't listed")
}

// Returns someone who has joined and saved their details.
pub fn member(name: Str, region: Str, time_zone: Str = "UTC") -> TestClient {
  client = joined(name)
  settle(client, region, time_zone)
  client
}

pub fn settle(client: TestClient, region: Str, time_zone: Str = "UTC") {
  name = client.send(Server.account.my_name())
  details = Profile {
    name,
    region_id: region_id(client, region),
    time_zone,
    address: "1 {name} Street",
  }

  _ = client.send(Server.profile.save(Edit.of(client.send(Server.profile.mine()), some(details))))
}

// Returns the new board's id.
pub fn list_board(steward: TestClient, name: Str, holder: Str) -> Text {
  keepers = steward.send(Server.boards.keepers())
  holder_id = keepers.first_where(it => it.name == holder)?.id else panic("they aren't listed")
  steward.send(Server.boards.add(Listing { name, description: "" }, holder_id))
}

// Sets up the regions and one board, which Ann has in Europe. Returns its id, and Ann.
pub fn heron_with_ann() -> (Text, TestClient) {
  (steward, ann) = (set_up(), member("Ann", "Europe"))
  (list_board(steward, "Heron", "Ann"), ann)
}

// Sam is a steward who has saved no address.
pub data Cast {
  heron: Text,
  ann: TestClient,
  bo: TestClient,
  cy: TestClient,
  di: TestClient,
  sam: TestClient,
}

// Ann holds Heron, and is due to mail it today. Bo, Di and Cy are in line, ending on 10 March,
// 17 March and 2 April. Cy lives in Asia, and has been pushed back by 7 days.
pub fn heron_with_line(bo_finishes_by: Day? = none) -> Cast {
  ((heron, ann), sam) = (heron_with_ann(), joined("Sam"))
  appoint("Sam")
  (bo, cy, di) = (member("Bo", "Europe"), member("Cy", "Asia"), member("Di", "Europe"))
  if bo_finishes_by is some(day) { borrow_by(bo, heron, 5, day) } else { borrow(bo, heron, 5) }
  borrow(cy, heron, 5)
  borrow(di, heron, 3)
  Cast { heron, ann, bo, cy, di, sam }
}

pub fn offer_for(client: TestClient, board_id: Str, days: Int) -> Offer {
  quote = client.send(Server.loans.quote(board_id, Wish { days, week: :monday_to_friday }))
  :offered(offer) = quote.answer else panic("nothing was offered")
  offer
}

// Books a loan whose working days are Monday to Friday.
pub fn borrow(client: TestClient, board_id: Str, days: Int, purpose: Str = "") {
  client.send(Server.loans.book(board_id, Seen.of(offer_for(client, board_id, days)), purpose))
}

pub fn borrow_by(client: TestClient, board_id: Str, days: Int, finish_by: Day) {
  wish = Wish { days, week: :monday_to_friday, finish_by: date_of(finish_by) }
  :offered(offer) =
    client.send(Server.loans.quote(board_id, wish)).answer else panic("it's too soon")
  client.send(Server.loans.book(board_id, Seen.of(offer), ""))
}

// Sets the shipping days between two regions, both ways.
pub fn set_trip(steward: TestClient, from: Str, to: Str, days: ShippingDays) {
  (id, to_id) = (region_id(steward, from), region_id(steward, to))
  saved = steward.send(Server.regions.list()).first_where(it => it.id == id)?.details else never
  lanes = [Lane { region_id: to_id, days_there: days, days_back: days }]
  _ = steward.send(Server.regions.update(id, Edit.of(saved, Details { ..saved, lanes })))
}

// Returns the names of the people in line.
pub fn line_of(board_id: Str) -> List<Text> {
  signed_in("admin").send(Server.boards.one(board_id)).line.map(stop => stop.person)
}

// The page isn't sent a loan's count of delays, so this reads it from the store.
data SavedBoard { line: List<SavedLoan> }
data SavedLoan { pushed_back: Int }

SavedBoard is Json
SavedLoan is Json

// Returns the last day of the client's waiting loan, and its count of delays.
pub fn end_and_count(client: TestClient, board_id: Str) -> (Day, Int) {
  line = client.send(Server.boards.one(board_id)).line
  place = line.find_where(stop => stop.is_mine) else panic("they aren't in line")
  row = stored_rows("boards").first_where(it => it.key == board_id) else panic("it isn't saved")
  (line[place].last_day, json.decode<SavedBoard>(row.value).line[place].pushed_back)
}

pub fn cancel_own(client: TestClient, board_id: Str) {
  stop = client.send(Server.boards.one(board_id)).line.first_where(it => it.is_mine)
  client.send(Server.amendments.cancel(board_id, stop?.id else panic("they aren't in line")))
}

pub fn retire(steward: TestClient, board_id: Str) {
  loan_ids = steward.send(Server.boards.one(board_id)).line.map(stop => stop.id)
  steward.send(Server.boards.retire(board_id, Seen.of(loan_ids)))
}

// Returns the newest lines of a board's logbook, oldest first.
pub fn last_deeds(board_id: Str, count: Size) -> List<Text> {
  lines = signed_in("admin").send(Server.logbook.newest(board_id, none)).lines
  lines[..count].reversed().map(line => line.text)
}
