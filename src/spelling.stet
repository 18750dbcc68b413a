// Names as a reader sees them. Pasted text often has characters that can't be seen, or that pass
// for a plain space.
import unicode

const empty_braille_cell: Char = '\u{2800}'

fn is_invisible(c: Char) -> Bool { unicode.is_default_ignorable(c) or c == empty_braille_cell }

pub fn looks_blank(name: Str) -> Bool { name.char_list().all(c => c.is_space() or is_invisible(c)) }

fn visible_words(name: Str) -> Text {
  var visible = ""
  for c in name.chars {
    if not is_invisible(c) { visible.push_char(c) }
  }

  unicode.words(visible).join(" ")
}

// Two names have the same key if a reader would take them for the same name.
pub fn name_key(name: Str) -> Text { unicode.name_key(visible_words(name)) }

// Jo Ann and Joann are two people, but "tow bar", "tow-bar" and "towbar" are one feature.
pub fn feature_key(feature: Str) -> Text {
  name_key(unicode.split_where(feature, separates_words).join(""))
}

fn separates_words(c: Char) -> Bool { c.is_space() or unicode.category(c) is :dash_punctuation }

// Quotes a name for a message, giving the code of each character that a reader couldn't find.
pub fn quoted(name: Str) -> Text {
  shown = name.char_list().map(c => {
    if is_hard_to_spot(c) { "<U+{Int(c).hex(4).upper_ascii()}>" } else { "{c}" }
  })

  "\"{shown.join("")}\""
}

fn is_hard_to_spot(c: Char) -> Bool {
  is_loose_accent = c is '\u{300}'..='\u{36f}'
  is_odd_separator = separates_words(c) and c is not ' ' | '-'
  is_invisible(c) or is_loose_accent or is_odd_separator
}

expect quoted("porte-vélos 2") == `"porte-vélos 2"`
expect quoted("porte\u{2011}ve\u{301}los") == `"porte<U+2011>ve<U+0301>los"`
