// What several routes read from a request.
import server/owned

// Names an agency or a field in a path. It has one spelling, so two codes can't pass for each
// other.
pub type Code = Text where is_code(it), "must be 1 to 64 lower-case letters, digits or hyphens"

fn is_code(text: Str) -> Bool {
  1 <= text.size <= 64 and text.bytes.all(byte => byte is 'a'..='z' | '0'..='9' | '-')
}

pub type Name = Text where 1 <= it.char_count() <= 200

// A list's `after` and `limit`.
pub type Paging = owned.Wanted<100>
