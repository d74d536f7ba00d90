// What a terminal sends for each key, for the tests in src/ and the script beside this file.

pub const facts_key = "\x1bOP"    // F1
pub const text_key = "\x1bOQ"     // F2
pub const notices_key = "\x1bOR"  // F3
pub const to_do_key = "\x1bOS"    // F4
pub const next_page = "\x14"      // Ctrl-T
pub const review = "\x12"         // Ctrl-R
pub const quit = "\x11"           // Ctrl-Q
pub const interrupt = "\x03"      // Ctrl-C
pub const end_of_line = "\x05"    // Ctrl-E

pub const escape = "\x1b"
pub const backspace = "\x7f"
pub const up = "\x1b[A"
pub const down = "\x1b[B"
pub const end_key = "\x1b[F"

// From any page, these publish the notices, and show the translator's reply.
pub const publish_keys = "{notices_key}py"
pub const reply_keys = "{to_do_key}i"

pub fn paste(text: Str) -> Text { "\x1b[200~{text}\x1b[201~" }

// Every ASCII key, alone and with Alt, then the named keys, a paste and a click.
pub fn every_key() -> List<Text> {
  ascii = List.filled_by(128, code => "{Char(u8(code))}")
  named = [
    "[A", "[B", "[C", "[D", "[F", "[H", "[Z", "[2~", "[3~", "[5~", "[6~", "OP", "OQ", "OR", "OS",
    "[200~y\x1b[201~", "[<0;40;12M",
  ]

  ascii + ascii.map(key => escape + key) + named.map(key => escape + key)
}
