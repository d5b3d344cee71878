// The names and numbers that requests carry. Each one's range is part of its type, so it's checked
// once, where it's read. SPEC.md gives no limits, so these are generous choices.

pub const max_show_length = 1_000_000  // That's over four hours at 60 frames a second.
pub const max_views = 32

pub type ShowLength = Int where 1 <= it <= max_show_length
pub type ViewCount = Int where 1 <= it <= max_views

// The name of a show, a shot or a scene. It has no slash and can't begin with a dot or a hyphen, so
// a machine can safely use it in a path or a command.
pub type Name = Text where is_name(it)

fn is_name(text: Str) -> Bool {
  1 <= text.size <= 64
    and text[0] is not '.' | '-'
    and text.bytes.all(c => c is 'a'..='z' | 'A'..='Z' | '0'..='9' | '_' | '-' | '.')
}
