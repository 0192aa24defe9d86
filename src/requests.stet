// Limits how often a member can ask for a board, or for more days with it. Each request is written
// in the logbook for good and can send mail, and anyone may join. Canceling, taking fewer days and
// reporting have no limit, since each takes a request first, or for a return, a second person's
// answer.
pub const max_per_day = 20

// One member's requests for one board, in the 24 hours that began with the first of them.
pub data Tally { since: Moment, count: Int }

pub fn with_one_more(tally: Tally?, now: Moment) -> Tally {
  if tally is some(Tally { since, count }) and now < since + 24h {
    return Tally { since, count: count + 1 }
  }

  Tally { since: now, count: 1 }
}
