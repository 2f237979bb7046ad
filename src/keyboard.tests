// The bytes that a terminal sends for each key that isn't a plain character. Enter is "\r".

pub const escape = "\x1b"
pub const up = "\x1b[A"
pub const down = "\x1b[B"
pub const right = "\x1b[C"
pub const left = "\x1b[D"
pub const home = "\x1b[H"
pub const end = "\x1b[F"
pub const insert = "\x1b[2~"
pub const delete = "\x1b[3~"
pub const page_up = "\x1b[5~"
pub const page_down = "\x1b[6~"
pub const backspace = "\x7f"
pub const control_c = "\x03"
pub const control_k = "\x0b"
pub const control_s = "\x13"
pub const control_z = "\x1a"

// This is Ctrl-U, which empties a box for a name.
pub const clear_line = "\x15"

pub fn alt(key: Str) -> Text { escape + key }

pub fn pasted(text: Str) -> Text { "\x1b[200~{text}\x1b[201~" }

// Every key but Esc.
pub fn plain_keys() -> List<Text> {
  var keys = List.filled_by(128, code => "{Char(u8(code))}").filter(key => key != escape) + ["é"]
  for letter in "ABCDHF".chars { keys.extend(["\x1b[{letter}", "\x1bO{letter}"]) }
  for number in "2356".chars { keys.push("\x1b[{number}~") }
  keys
}

// Some terminals send Alt as Esc before any key, and others put it inside an arrow's sequence.
pub fn alt_keys() -> List<Text> {
  var keys = plain_keys().map(key => alt(key))
  for letter in "ABCDHF".chars { keys.push("\x1b[1;3{letter}") }
  for number in "2356".chars { keys.push("\x1b[{number};3~") }
  keys
}
