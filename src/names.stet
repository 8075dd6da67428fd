// Which of a scene's marks a typed name means.
//
// A mark's key is the `unicode.name_key` of the name that it was first placed with. It keeps that
// key when it's placed again with another spelling.
import unicode

// The key of the mark that a name means, or of a new one if that character has none. Returns none
// if it could mean several marks, which only happens in an old scene that has a doubled mark.
pub fn resolve<T>(marks: Map<Text, T>, name: Str) -> Text? {
  spec typed = unicode.name_key(name)

  claim if marks.has(typed) { result == typed }
  claim if result is some(key) {
    key == typed or (marks.has(key) and is_same_character(key, typed))
  }

  claim if result is some(key) and not marks.has(typed) {
    every other, _ in marks {
      if is_same_character(other, typed) and other != key {
        fits_doubled_mark(key, typed) and not fits_doubled_mark(other, typed)
      }
    }
  }

  claim if result is none { marks.keys().count(key => is_same_character(key, typed)) > 1 }

  spelled = unicode.name_key(name)
  if marks.has(spelled) { return spelled }
  alike = marks.keys().filter(key => is_same_character(key, spelled))
  if alike.size <= 1 { return alike.first() else spelled }
  closest = alike.filter(key => fits_doubled_mark(key, spelled))
  if closest.size > 1 { none } else { closest.first() }
}

// Whether two keys are one character's. This is the rule under "Characters' names" in README.md.
pub fn is_same_character(key: Str, other: Str) -> Bool {
  with_one_i(plainly_typed(key)) == with_one_i(plainly_typed(other))
}

// Only for old scenes. Earlier builds told more spellings apart, so a scene that they saved may
// have several marks for one character, such as Aslı and ASLI. A name fits one of those if it
// differs only in its apostrophes and spaces. No edit doubles a mark now.
fn fits_doubled_mark(key: Str, typed: Str) -> Bool { plainly_typed(key) == plainly_typed(typed) }

// Writes each apostrophe as ', and each run of spaces as one plain space.
fn plainly_typed(name: Str) -> Text {
  var plain = ""
  for c in name.chars {
    if unicode.category(c) is :space_separator {
      if not plain.ends_with(" ") { plain.push(' ') }
    } else if c is '‘' | '’' {
      plain.add("'")
    } else {
      plain.push_char(c)
    }
  }

  plain
}

expect plainly_typed(each("d'a b", "d‘a   b", "d’a\u{2007}\u{2009} \u{3000}b")) == "d'a b"

test "no other character is taken for an apostrophe or a space" {
  name = each("oʼh", "o`h", "o´h", "o′h", "o‛h", `o"h`, "o”h", "a-b", "a\u{200b}b", "a\u{2028}b")
  expect plainly_typed(name) == name
}

// Writes ı and İ in a `unicode.name_key` as i. That key has İ as an i and a dot above, and another
// accent may come between the two.
fn with_one_i(key: Str) -> Text {
  var plain = "", is_on_i = false
  for c in unicode.nfd(key).chars {
    if unicode.category(c) is not :nonspacing_mark { is_on_i = c is 'i' | 'ı' }
    if c == 'ı' { plain.add("i") } else if not (is_on_i and c == '\u{307}') { plain.push_char(c) }
  }

  plain
}

expect with_one_i(unicode.name_key(each("IRMIK", "İrmik", "ırmık", "I\u{307}rmik"))) == "irmik"
