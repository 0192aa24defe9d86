// How far behind a board is, and how the page and the mail say so.
import ./calendar { Day, days_text }

// A board is overdue with its holder, or late in the mail. It's `days` past `due_on`.
pub data Lateness { due_on: Day, days: Int, is_in_mail: Bool }

pub fn Lateness.text(self) -> Text {
  "{days_text(@days)} {if @is_in_mail { "late" } else { "overdue" }}"
}
