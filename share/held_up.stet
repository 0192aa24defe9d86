// What the server and the page both say of a board whose holder or recipient has been disabled.
pub const held_up_text = "This board is held up, and needs a steward."

// And of one that's held up because a steward has marked it missing.
pub const missing_text = "This board is missing."
