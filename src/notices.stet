// Email about loans. Weeks can pass between one step of a journey and the next, so nobody can be
// expected to keep checking the page.
import json { Json }
import logging
import smtp
import server/backend { Tx }
import server/jobs
import server/mail
import server/rules
import server/store
import ../share/calendar { days_text }
import ./board { Board }
import ./mail_settings { Mailer }
import ./state { State, database }

// Earlier releases saved no `told_at`. `once_key` is from `tell_once`.
pub data Notice {
  user_id: Text,
  board_id: Text,
  subject: Text,
  text: Text,
  told_at: Moment? = none,
  once_key: Text? = none,
}

pub Notice is Json { is_saved = true }

// A queue runs its jobs in any order, so it's given only one email at a time for each member. Their
// others wait here, by member and then in order.
pub type Outbox = store.Table<(Text, Text), Notice>

data Notices {}

Notices is jobs.Queue {
  name = "notices"
  Value = Notice
}

// The mail is only sent if this change is saved. Keep postal addresses out of it.
pub fn tell(
  edit outbox: Outbox,
  edit tx: Tx,
  user_id: Str,
  board_id: Str,
  subject: Str,
  text: Str,
) {
  line_up(edit outbox, edit tx, Notice { user_id, board_id, subject, text, told_at: tx.now })
}

// For an email that a member is only told once. If they're disabled before it has gone, `key` is
// put in `State.withheld`. Remove it from there when you tell them again.
pub fn tell_once(
  edit outbox: Outbox,
  edit tx: Tx,
  key: Str,
  user_id: Str,
  board_id: Str,
  subject: Str,
  text: Str,
) {
  notice = Notice { user_id, board_id, subject, text, told_at: tx.now, once_key: key }
  line_up(edit outbox, edit tx, notice)
}

fn line_up(edit outbox: Outbox, edit tx: Tx, notice: Notice) {
  if Notices {}.count_for(tx, notice.user_id) == 0 {
    Notices {}.add(edit tx, notice.user_id, notice)
  } else {
    outbox.insert((notice.user_id, tx.new_id()), notice)
  }
}

// Tells each of them once, apart from whoever is making this change.
pub fn tell_each(
  edit outbox: Outbox,
  edit tx: Tx,
  user_ids: [Text],
  board_id: Str,
  subject: Str,
  text: Str,
) {
  for user_id in Set.of(user_ids) {
    if user_id != tx.user_id { tell(edit outbox, edit tx, user_id, board_id, subject, text) }
  }
}

// `delays` has a number of days for each loan in the board's line.
pub fn tell_delayed(edit outbox: Outbox, edit tx: Tx, board_id: Str, board: Board, delays: [Int]) {
  for i, days in delays {
    if days == 0 { continue }
    text = "To fit in another request, your loan now ends {days_text(days)} later. You keep all of your working days."
    tell(
      edit outbox,
      edit tx,
      board.line[i].borrower_id,
      board_id,
      "{board.listing.name} will reach you later",
      text,
    )
  }
}

// ## Sending

// Mail that can't be sent for this long is dropped, including the time that it waits for its turn.
const longest_wait = 72h

// A disabled member's mail is withheld.
type Outcome = sent | dropped | withheld

// Sends the queued mail until the server stops. account_mail logs what's wrong with the settings.
pub fn send_queued() {
  (mailer, site_url) = (mail_settings.mailer(), mail_settings.site_url()) catch _ { return }

  // Only a job that ends lets the next one begin, so it's `send` that gives up, and not the queue.
  options = jobs.Options { give_up: :not_ever }

  // allow(mass-assignment): only this server writes a job
  Notices {}.run(
    database,
    :one_peer,
    job => send(mailer, site_url, job),
    end_turn,
    options: options,
  )
}

fn end_turn(edit db: State, edit tx: Tx, ended: Notice, outcome: Outcome) {
  if outcome is :withheld and ended.once_key is some(key) { db.withheld.put(key, tx.now) }
  for (place, next) in db.outbox.all().under(ended.user_id).limit(1).to_list() {
    db.outbox.remove(place)
    Notices {}.add(edit tx, next.user_id, next)
  }
}

// If this fails, it's called again later.
fn send(mailer: Mailer, site_url: Href, job: jobs.Job<Notice>) -> Outcome {
  Notice { user_id, board_id, subject, text, told_at, .. } = job.value
  member = database.members().get(user_id) else return :dropped
  if member.disabled { return :withheld }
  if job.earlier_tries > 0 and Clock.now() - (told_at else job.added_at) >= longest_wait {
    return log_dropped(user_id, "it couldn't be sent for three days")
  }

  address =
    smtp.Address.parse_international(member.name) else return log_dropped(user_id, "bad address")
  link: Href = "{site_url}/boards/{board_id}"
  message = smtp.Mail {
    sender: smtp.Mailbox { name: "Prototype Post", address: mailer.sender },
    to: [smtp.Mailbox { name: "", address }],
    subject,
    text: "{text}\n\n{link}\n",
  }

  verdict = mail.try_send_smtp(mailer.relay, job.idempotency_key, message)
  if verdict is :give_up(refusal, _) { return log_dropped(user_id, "{refusal}") }
  jobs.require_sent(verdict)
  :sent
}

fn log_dropped(user_id: Str, reason: LogLine) -> Outcome {
  logging.error("an email to member {user_id} was dropped: {reason}")
  :dropped
}

// ## Mail from earlier releases

// Those queued all of a member's mail at once. Call this before any more is added.
pub fn line_up_old_mail() {
  database.change(rules.no_caller(), (db, tx) => {
    for member in tx.members.list().items { line_up_queued(edit db.outbox, edit tx, member.id) }
  })
}

fn line_up_queued(edit outbox: Outbox, edit tx: Tx, user_id: Str) {
  if Notices {}.count_for(tx, user_id) < 2 { return }
  var queued = List<jobs.Job<Notice>>()

  // allow(mass-assignment): only this server writes a job
  while Notices {}.first_for(tx, user_id) is some(job) {
    Notices {}.cancel(edit tx, job)
    queued.push(job)
  }

  for job in queued.sorted_by(it => it.added_at) {
    line_up(edit outbox, edit tx, Notice { ..job.value, told_at: job.added_at })
  }
}
