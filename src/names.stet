// The names that a ship may not join by.
import error

// What replies show in place of a barred ship's name.
pub const barred_name = "(barred)"

fn is_latin(c: Char) -> Bool { c is 'a'..='z' | 'A'..='Z' }
fn is_greek_or_cyrillic(c: Char) -> Bool { c is '\u{370}'..='\u{52F}' }
fn is_fullwidth(c: Char) -> Bool { c is '\u{FF01}'..='\u{FF5E}' }

// This catches the easiest ways to pass for another ship, and not all of them.
fn could_deceive(name: Str) -> Bool {
  chars = name.char_list()
  for i in 1..chars.size {
    (a, b) = (chars[i - 1], chars[i])
    if (is_latin(a) and is_greek_or_cyrillic(b)) or (is_greek_or_cyrillic(a) and is_latin(b)) {
      return true
    }
  }

  chars.any(c => is_fullwidth(c))
}

pub fn admit(name: Str) {
  if name.trim().lower_ascii() == barred_name {
    fail error.bad_request("that name is reserved", code: "bad_name")
  }

  if could_deceive(name) {
    fail error.bad_request(
      "a name can't have A to Z next to Greek or Cyrillic, or any fullwidth form",
      code: "bad_name",
    )
  }
}
