// Email about loans. Weeks can pass between one step of a journey and the next, so nobody can be
// expected to keep checking the page.
import error
import json { Json }
import smtp
import server/backend { Tx }
import server/jobs
import server/mail
import ../share/calendar { days_text }
import ./board { Board }
import ./mail_settings { Mailer }
import ./state { database }

data Notice { user_id: Text, board_id: Text, subject: Text, text: Text }

Notice is Json { is_saved = true }

data Notices {}

Notices is jobs.Queue {
  name = "notices"
  Value = Notice
}

// The mail is only sent if this change is saved. Keep postal addresses out of it.
pub fn tell(edit tx: Tx, user_id: Str, board_id: Str, subject: Str, text: Str) {
  Notices {}.add(edit tx, user_id, Notice { user_id, board_id, subject, text })
}

// Tells each of them once, apart from whoever is making this change.
pub fn tell_each(edit tx: Tx, user_ids: [Text], board_id: Str, subject: Str, text: Str) {
  for user_id in Set.of(user_ids) {
    if user_id != tx.user_id { tell(edit tx, user_id, board_id, subject, text) }
  }
}

// `delays` has a number of days for each loan in the board's line.
pub fn tell_delayed(edit tx: Tx, board_id: Str, board: Board, delays: [Int]) {
  for i, days in delays {
    if days == 0 { continue }
    text = "To fit in another request, your loan now ends {days_text(days)} later. You keep all of your working days."
    tell(
      edit tx,
      board.line[i].borrower_id,
      board_id,
      "{board.listing.name} will reach you later",
      text,
    )
  }
}

// Sends the queued mail until the server stops. account_mail logs what's wrong with the settings.
pub fn send_queued() {
  (mailer, site_url) = (mail_settings.mailer(), mail_settings.site_url()) catch _ { return }
  Notices {}.run_calls(database, :one_peer, job => send(mailer, site_url, job))
}

fn send(mailer: Mailer, site_url: Href, job: jobs.Job<Notice>) {
  Notice { user_id, board_id, subject, text } = job.value
  member = database.members().get(user_id) else return
  if member.disabled { return }

  address =
    smtp.Address.parse_international(member.name) else fail jobs.give_up(error.other("bad address"))
  link: Href = "{site_url}/boards/{board_id}"
  message = smtp.Mail {
    sender: smtp.Mailbox { name: "Prototype Post", address: mailer.sender },
    to: [smtp.Mailbox { name: "", address }],
    subject,
    text: "{text}\n\n{link}\n",
  }

  jobs.require_sent(mail.try_send_smtp(mailer.relay, job.idempotency_key, message))
}
