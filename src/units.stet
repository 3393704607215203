// The values that several kinds of request have in common.
import clock
import unicode
import server/account

// Bandwidth in kilobits a second, up to a petabit.
pub type Kbps = Int where 0 <= it <= 1_000_000_000_000

// An id from a counter would show a tenant how many rows the others have added. These are short
// enough for a JavaScript client to read exactly.
pub fn new_id() -> Int { 1 + clock.random_id((1 << 53) - 1) }

// People tell names apart by eye, so every character has to show.
pub type Name = Text
  where is_name(it), "must have 1 to 64 printable characters, and no space at either end"

pub fn is_name(text: Str) -> Bool { is_saved_name(text) and is_visible(text) }

pub type Comment = Text
  where 1 <= it.char_count() <= 200 and is_visible(it),
    "must have 1 to 200 printable characters, and no space at either end"

fn is_visible(text: Str) -> Bool {
  account.is_visible_name(text)
    and text.chars.all(char => unicode.is_printable(char) or is_joiner(char))
}

// `is_visible_name` allows these only inside words of the scripts that need them.
fn is_joiner(char: Char) -> Bool { char is '\u{200c}' | '\u{200d}' }

// A name in a published policy, which may be older than the rule above. Never narrow this, or
// routers couldn't fetch such a policy. It goes to terminals too, so has no line breaks or escapes.
pub type SavedName = Text
  where is_saved_name(it), "must have 1 to 64 printable characters, and no space at either end"

fn is_saved_name(text: Str) -> Bool {
  1 <= text.char_count() <= 64
    and text.trim() == text
    and text.chars.all(char => not char.is_unsafe_to_print())
}
