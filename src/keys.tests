// What a terminal sends for each key that isn't a character.
pub const up = "\x1b[A"
pub const down = "\x1b[B"
pub const right = "\x1b[C"
pub const left = "\x1b[D"
pub const home = "\x1b[H"
pub const enter = "\r"
pub const escape = "\x1b"
pub const backspace = "\x7f"
