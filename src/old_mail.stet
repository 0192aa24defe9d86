// An upgrade. Earlier releases queued all of a member's mail at once, so it could go in any order.
import server/backend { Tx }
import server/jobs { Queue }
import server/rules
import ./notices { Notice, Notices, Outbox }
import ./state { database }

// Call this before any more mail is added.
pub fn line_up() {
  database.change(rules.no_caller(), (db, tx) => {
    for member in tx.members.list().items { line_up_queued(edit db.outbox, edit tx, member.id) }
  })
}

fn line_up_queued(edit outbox: Outbox, edit tx: Tx, user_id: Str) {
  if Notices {}.count_for(tx, user_id) < 2 { return }
  var queued = List<jobs.Job<Notice>>()

  // allow(mass-assignment): only this server writes a job
  while Notices {}.first_for(tx, user_id) is some(job) {
    Notices {}.cancel(edit tx, job)
    queued.push(job)
  }

  for job in queued.sorted_by(it => it.added_at) {
    notices.line_up(edit outbox, edit tx, Notice { ..job.value, told_at: job.added_at })
  }
}
