// The bytes that a terminal sends for keys that aren't letters, and keys that several tests type.

pub const up = "\x1b[A"
pub const down = "\x1b[B"
pub const right = "\x1b[C"
pub const left = "\x1b[D"
pub const escape = "\x1b"

// The keys with which a student changes their picture.
pub const building_keys: List<Str> = ["\r", left, right, up, down, " ", "n", "x"]

// In an empty room, the teacher stamps a table, and then a black cat on it.
pub const stamp_cat_on_table = " w{down.repeat(7)}\rc{up} "

// She also picks "El gato está encima de la mesa.", and stays in the sentences.
pub const pick_cat_on_table = "{stamp_cat_on_table}\t "
