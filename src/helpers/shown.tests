// What people are shown of a board.
import calls { Seen }
import json { Json }
import test_tabs { BrowserTab, css }
import server/scenarios { TestClient, stored_rows }
import ../../share/calendar { Day }
import ../board { Revision }
import ../boards
import ../desk { Holding }
import ../handover { Label }
import ../itinerary { Stop }
import ../loans { Offer, Wish }
import ../logbook
import ../returns { Question }
import ./accounts { signed_in }
import ./dates { march }

pub fn offer_for(client: TestClient, board_id: Str, days: Int) -> Offer {
  quote = client.send(Server.loans.quote(board_id, Wish { days, week: :monday_to_friday }))
  :offered(offer) = quote.answer else panic("nothing was offered")
  offer
}

// Returns the names of the people in line.
pub fn line_of(board_id: Str) -> List<Text> {
  signed_in("admin").send(Server.boards.one(board_id)).line.map(stop => stop.person)
}

// Returns the last days of Bo, Di and Cy, who have to be in that order.
pub fn last_days(board_id: Str) -> List<Day> {
  expect line_of(board_id) == ["Bo", "Di", "Cy"]
  signed_in("admin").send(Server.boards.one(board_id)).line.map(stop => stop.last_day)
}

// The page isn't sent a loan's count of delays, so `end_and_count` reads it from the store.
data SavedBoard is Json { line: List<SavedLoan> }
data SavedLoan is Json { pushed_back: Int }

// Returns the last day of the client's waiting loan, and its count of delays.
pub fn end_and_count(client: TestClient, board_id: Str) -> (Day, Int) {
  line = client.send(Server.boards.one(board_id)).line
  place = line.find_where(stop => stop.is_mine) else panic("they aren't in line")
  row = stored_rows("boards").first_where(it => it.key == board_id) else panic("it isn't saved")
  (line[place].last_day, json.decode<SavedBoard>(row.value).line[place].pushed_back)
}

// Returns the newest lines of a board's logbook, oldest first.
pub fn last_deeds(board_id: Str, count: Size) -> List<Text> {
  lines = signed_in("admin").send(Server.logbook.newest(board_id, none)).lines
  lines[..count].reversed().map(line => line.text)
}

pub fn holding(client: TestClient, board_id: Str) -> Holding {
  duty = client.send(Server.desk.mine()).first_where(it => it.board_id == board_id)
  some(:holding(found)) = duty?.part else panic("they don't hold it")
  found
}

// ## What a page sends back with a decision

pub fn label_seen_by(client: TestClient, board_id: Str) -> Seen<Label> {
  Seen.of(holding(client, board_id).label else panic("it isn't time to pack"))
}

pub fn days_seen_by(client: TestClient, board_id: Str) -> Seen<Revision> {
  Stop { last_day, saves, .. } = client.send(Server.boards.one(board_id)).current
  Seen.of(Revision { last_day, saves })
}

// If there's no question, this makes one up, as a caller could.
pub fn question_seen_by(client: TestClient, board_id: Str) -> Seen<Question> {
  made_up = Question { loan_id: "", sender: "Ann", recipient: "Bo", sent_on: march(1) }
  Seen.of(client.send(Server.boards.one(board_id)).question else made_up)
}

// ## On the page

pub fn sentences(tab: BrowserTab) -> List<Text> {
  tab.texts(css(".summary > h2, .summary > p, .duty .lines"))
}

pub fn desk_of(client: TestClient) -> List<Text> {
  tab = client.open_tab("/")
  shown = sentences(tab)
  tab.close()
  shown
}

// Returns a board's badges, which are the same on its page and in the list of boards.
pub fn badges(client: TestClient, board_id: Str) -> List<Text> {
  tab = client.open_tab("/boards/{board_id}")
  shown = tab.texts(css("hgroup .badge"))
  tab.visit("/boards")
  expect tab.texts(css(".board-card .badge")) == shown
  tab.close()
  shown
}

// Returns each board's name, and then its reasons and its people, as a steward's desk has them.
pub fn stuck_list(steward: TestClient) -> List<Text> {
  tab = steward.open_tab("/")
  shown = tab.texts(css(".stuck td a, .stuck td div > p"))
  expect not tab.screen().contains("Street") and not tab.screen().contains("RR123")
  tab.close()
  shown
}
