// What a reader would see of text that someone has typed or pasted.
import unicode

// The words, with one space between each and without the characters that aren't drawn. This is for
// comparing, and not for saving, since some of those characters shape the letters beside them.
pub fn words(text: Str) -> Text {
  var drawn = ""
  for c in text.chars {
    if is_gap(c) { drawn.push(' ') } else if not is_unseen(c) { drawn.push_char(c) }
  }

  unicode.words(drawn).join(" ")
}

pub fn shows_anything(text: Str) -> Bool { text.chars.any(c => not is_gap(c) and not is_unseen(c)) }

// The Braille blank and the two Hangul fillers are drawn as spaces, though Unicode doesn't list
// them.
fn is_gap(c: Char) -> Bool { c.is_space() or c is '\u{2800}' | '\u{3164}' | '\u{ffa0}' }

fn is_unseen(c: Char) -> Bool {
  unicode.is_default_ignorable(c) or unicode.category(c) is :control
}

// Whether it has a character that makes others appear in a different order from the one they're in.
pub fn is_reordered(text: Str) -> Bool {
  text.chars.any(c => c is '\u{202a}'..='\u{202e}' | '\u{2066}'..='\u{2069}')
}

expect words(" Yi\u{a0}\n q\u{ad}i\u{0}\u{2800}") == "Yi qi"
