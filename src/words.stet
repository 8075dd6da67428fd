// The kinds of text that people type into a form.
import unicode

pub type Title = Text where is_short_line(it, 120), "must be one line of 1 to 120 characters"

// A character's name, or a shot's label.
pub type Name = Text where is_short_line(it, 40), "must be one line of 1 to 40 characters"

fn is_short_line(text: Str, max_chars: Int) -> Bool {
  text.char_count() <= max_chars and not unicode.trim(text).is_empty() and not has_control(text)
}

fn has_control(text: Str) -> Bool { text.bytes.any(byte => byte < ' ' or byte == 0x7f) }

expect Title.of("12. INT. CAFÉ - DAY") is not none
expect Title.of("é".repeat(120)) is not none
expect Title.of(each("", " \u{a0}", "two\nlines", "a".repeat(121))) is none
