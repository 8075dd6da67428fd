// The kinds of text that people type into a form.
import unicode

pub type Title = Text where is_short_line(it, 120), "must be one line of 1 to 120 characters"

// A character's name, or a shot's label.
pub type Name = Text where is_short_line(it, 40), "must be one line of 1 to 40 characters"

fn is_short_line(text: Str, max_chars: Int) -> Bool {
  text.char_count() <= max_chars and not unicode.trim(text).is_empty() and not has_control(text)
}

fn has_control(text: Str) -> Bool { text.bytes.any(byte => byte < ' ' or byte == 0x7f) }

expect Title.of("12. INT. CAFÉ - DAY") is not none
expect Title.of("é".repeat(120)) is not none
expect Title.of(each("", " \u{a0}", "two\nlines", "a".repeat(121))) is none

// Writes each apostrophe as ', and each run of spaces as one plain space.
pub fn plainly_typed(name: Str) -> Text {
  var plain = ""
  for c in name.chars {
    if unicode.category(c) is :space_separator {
      if not plain.ends_with(" ") { plain.push(' ') }
    } else if c is '‘' | '’' {
      plain.add("'")
    } else {
      plain.push_char(c)
    }
  }

  plain
}

expect plainly_typed(each("d'a b", "d‘a   b", "d’a\u{2007}\u{2009} \u{3000}b")) == "d'a b"

test "no other character is taken for an apostrophe or a space" {
  name = each("oʼh", "o`h", "o´h", "o′h", "o‛h", `o"h`, "o”h", "a-b", "a\u{200b}b", "a\u{2028}b")
  expect plainly_typed(name) == name
}

// Writes ı and İ in a `unicode.name_key` as i. That key has İ as an i and a dot above, and another
// accent may come between the two.
pub fn with_one_i(key: Str) -> Text {
  var plain = "", is_on_i = false
  for c in unicode.nfd(key).chars {
    if unicode.category(c) is not :nonspacing_mark { is_on_i = c is 'i' | 'ı' }
    if c == 'ı' { plain.add("i") } else if not (is_on_i and c == '\u{307}') { plain.push_char(c) }
  }

  plain
}

expect with_one_i(unicode.name_key(each("IRMIK", "İrmik", "ırmık", "I\u{307}rmik"))) == "irmik"
