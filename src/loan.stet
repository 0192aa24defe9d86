// A loan is a promise of some working days with a board. Its dates aren't saved, since they move
// with the mail. journey.stet works them out.
import ../share/calendar { Day, Week }

pub type LoanDays = Int where 1 <= it <= 60, "Enter from 1 to 60 working days."
pub type Remark = Text where it.char_count() <= 300, "Keep this to 300 characters."

pub data Loan {
  id: Text,
  borrower_id: Text,
  region_id: Text,
  days: LoanDays,
  week: Week,
  asked_on: Day,
  finish_by: Day? = none,
  purpose: Remark = "",
  // The days by which others' requests have delayed it, less those given back.
  pushed_back: Int = 0,
  // How often its borrower has saved its days. The days can go back to an earlier number, so only
  // this shows whether a page has heard of the latest save.
  saves: Int = 0,
}
