// What tests type.
pub const backspace = "\x7f"
pub const escape = "\x1b"
pub const ctrl_c = "\x03"
pub const ctrl_u = "\x15"
pub const up = "\x1b[A"
pub const down = "\x1b[B"

// This fortune is false of everyone.
pub const never_true = "s an n s"
