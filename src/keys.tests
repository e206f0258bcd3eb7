// The bytes that a terminal sends for each key that the tests press.
pub const up = "\x1b[A"
pub const down = "\x1b[B"
pub const end_key = "\x1b[F"
pub const backspace = "\x7f"
pub const ctrl_c = "\x03"
pub const ctrl_p = "\x10"
pub const ctrl_q = "\x11"
pub const ctrl_r = "\x12"
pub const ctrl_s = "\x13"

// A key that comes straight after this one is read as Alt and that key.
pub const escape = "\x1b"

// Esc as newer terminals send it, which another key can follow at once.
pub const coded_escape = "\x1b[27u"
