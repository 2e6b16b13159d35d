// What a terminal sends for each key that isn't a character, for the other tests.
pub const escape = "\x1b"
pub const up = "\x1b[A"
pub const down = "\x1b[B"
pub const right = "\x1b[C"
pub const shift_down = "\x1b[1;2B"
pub const page_up = "\x1b[5~"
pub const page_down = "\x1b[6~"
pub const home = "\x1b[H"
pub const end = "\x1b[F"
