// The values that several kinds of request have in common.
import clock

// Bandwidth in kilobits a second, up to a petabit.
pub type Kbps = Int where 0 <= it <= 1_000_000_000_000

// An id from a counter would show a tenant how many rows the others have added. These are short
// enough for a JavaScript client to read exactly.
pub fn new_id() -> Int { 1 + clock.random_id((1 << 53) - 1) }

// Names are passed on to routers and terminals, so they have no line breaks or escapes.
pub type Name = Text
  where is_name(it), "must have 1 to 64 printable characters, and no space at either end"

fn is_name(text: Str) -> Bool {
  1 <= text.char_count() <= 64
    and text.trim() == text
    and text.chars.all(char => not char.is_unsafe_to_print())
}
