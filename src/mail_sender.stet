// Sends the email that notices.stet has queued.
import logging
import smtp
import server/backend { Tx }
import server/jobs { Queue }
import server/mail
import ./mail_settings { Mailer }
import ./notices { Notice, Notices }
import ./state { State, database }
import ./told_once

// Mail that can't be sent for this long is dropped, including the time that it waits for its turn.
const longest_wait = 72h

// A disabled member's mail is withheld.
type Outcome = sent | dropped | withheld

// Sends the queued mail until the server stops. account_mail logs what's wrong with the settings.
pub fn send_queued() {
  (mailer, site_url) = (mail_settings.mailer(), mail_settings.site_url()) catch _ { return }

  // Only a job that ends lets the next one begin, so it's `send` that gives up, and not the queue.
  options = jobs.Options { give_up: :not_ever }

  // allow(mass-assignment): only this server writes a job
  Notices {}.run(
    database,
    :one_peer,
    job => send(mailer, site_url, job),
    end_turn,
    options: options,
  )
}

fn end_turn(edit db: State, edit tx: Tx, ended: Notice, outcome: Outcome) {
  if outcome is :withheld { told_once.note_withheld(edit db, ended, tx.now) }
  notices.queue_next(edit db.outbox, edit tx, ended.user_id)
}

// If this fails, it's called again later.
fn send(mailer: Mailer, site_url: Href, job: jobs.Job<Notice>) -> Outcome {
  Notice { user_id, board_id, subject, text, told_at, .. } = job.value
  member = database.members().get(user_id) else return :dropped
  if member.disabled { return :withheld }
  if job.earlier_tries > 0 and Clock.now() - (told_at else job.added_at) >= longest_wait {
    return log_dropped(user_id, "it couldn't be sent for three days")
  }

  address =
    smtp.Address.parse_international(member.name) else return log_dropped(user_id, "bad address")
  link: Href = "{site_url}/boards/{board_id}"
  message = smtp.Mail {
    sender: smtp.Mailbox { name: "Prototype Post", address: mailer.sender },
    to: [smtp.Mailbox { name: "", address }],
    subject,
    text: "{text}\n\n{link}\n",
  }

  verdict = mail.try_send_smtp(mailer.relay, job.idempotency_key, message)
  if verdict is :give_up(refusal, _) { return log_dropped(user_id, "{refusal}") }
  jobs.require_sent(verdict)
  :sent
}

fn log_dropped(user_id: Str, reason: LogLine) -> Outcome {
  logging.error("an email to member {user_id} was dropped: {reason}")
  :dropped
}
