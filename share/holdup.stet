// A board is *held up* while it can't move. These are the reasons, and what's said of each.
pub table Holdup    | sentence: Str                                 | adjective: Str {
  missing           | "This board is missing."                      | "missing"
  reporter_disabled | "This board is held up, and needs a steward." | "held up"
}

// Where both apply, people are told that it's missing.
pub fn reason(is_missing: Bool, is_reporter_disabled: Bool) -> Holdup? {
  if is_missing { return :missing }
  if is_reporter_disabled { return :reporter_disabled }
  none
}
