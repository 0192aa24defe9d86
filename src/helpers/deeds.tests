// What people do to a board, mostly by the calls that their pages would make.
import calls { Seen }
import test_tabs { BrowserTab }
import server/scenarios { Reply, TestClient }
import ../../share/calendar { Day, date_of }
import ../amendments
import ../boards
import ../handover
import ../itinerary { Stop }
import ../loan { LoanDays }
import ../loans { Wish }
import ../missing { Whereabouts }
import ../returns
import ./shown { days_seen_by, label_seen_by, offer_for, question_seen_by }

// Books a loan whose working days are Monday to Friday.
pub fn borrow(client: TestClient, board_id: Str, days: Int, purpose: Str = "") {
  client.send(Server.loans.book(board_id, Seen.of(offer_for(client, board_id, days)), purpose))
}

pub fn borrow_by(client: TestClient, board_id: Str, days: Int, finish_by: Day) {
  book(client, board_id, Wish { days, week: :monday_to_friday, finish_by: date_of(finish_by) })
}

pub fn book(client: TestClient, board_id: Str, wish: Wish) {
  quote = client.send(Server.loans.quote(board_id, wish))
  :offered(offer) = quote.answer else panic("nothing was offered")
  client.send(Server.loans.book(board_id, Seen.of(offer), ""))
}

pub fn cancel_own(client: TestClient, board_id: Str) {
  stop = client.send(Server.boards.one(board_id)).line.first_where(it => it.is_mine)
  client.send(Server.amendments.cancel(board_id, stop?.id else panic("they aren't in line")))
}

pub fn change_to(borrower: TestClient, board_id: Str, days: LoanDays) {
  stop = borrower.send(Server.boards.one(board_id)).line.first_where(it => it.is_mine)
    else panic("they aren't in line")
  borrower.send(Server.amendments.change_days(board_id, stop.id, Seen.of(stop.saves), days))
}

// `stop` is the loan as their page last heard of it.
pub fn post_change(borrower: TestClient, board_id: Str, stop: Stop, days: LoanDays) -> Reply {
  borrower.post_call(Server.amendments.change_days(board_id, stop.id, Seen.of(stop.saves), days))
}

pub fn save_days_by_form(tab: BrowserTab, days: Int) {
  tab.click("Change my days")
  tab.type("Working days", "{days}")
  tab.click("Save")
}

pub fn extend_by(holder: TestClient, board_id: Str, days: LoanDays) {
  holder.send(Server.amendments.extend(board_id, days_seen_by(holder, board_id), days))
}

pub fn finish_as(holder: TestClient, board_id: Str) {
  holder.send(Server.handover.finish(board_id, days_seen_by(holder, board_id)))
}

pub fn mail(holder: TestClient, board_id: Str, tracking: Str = "") {
  holder.send(Server.handover.mark_sent(board_id, label_seen_by(holder, board_id), tracking))
}

pub fn receive(recipient: TestClient, board_id: Str) {
  recipient.send(Server.handover.mark_received(board_id, ""))
}

pub fn say_back_as(sender: TestClient, board_id: Str) {
  sender.send(Server.returns.say_back(board_id))
}

pub fn decline_as(client: TestClient, board_id: Str) {
  client.send(Server.returns.decline(board_id, question_seen_by(client, board_id)))
}

pub fn agree_as(client: TestClient, board_id: Str) {
  client.send(Server.returns.agree(board_id, question_seen_by(client, board_id)))
}

pub fn lose(steward: TestClient, board_id: Str) {
  stop = steward.send(Server.boards.one(board_id)).current
  seen = Seen.of(Whereabouts { person: stop.person, is_in_mail: stop.mailed_on is not none })
  steward.send(Server.missing.mark_missing(board_id, seen, ""))
}

pub fn retire(steward: TestClient, board_id: Str) {
  loan_ids = steward.send(Server.boards.one(board_id)).line.map(stop => stop.id)
  steward.send(Server.boards.retire(board_id, Seen.of(loan_ids)))
}
