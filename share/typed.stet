// Makes what people type safe to draw among other words. It's saved just as it was typed.
import unicode

const left_to_right_mark = "\u{200e}"

// Hebrew and Tibetan can need this many on one letter. More would pile up over other lines.
const max_accents = 4

// Pass each name, title, fact or note through this to draw it, or to put it in a message.
pub fn shown(text: Str) -> Text {
  var drawn = "", has_right_to_left = false, accents = 0
  for char in text.chars {
    if sets_direction(char) { continue }
    if unicode.mark_category(char) is some(:nonspacing_mark | :enclosing_mark) {
      accents += 1
      if accents > max_accents { continue }
    } else if not unicode.is_default_ignorable(char) {
      accents = 0
    }

    if is_right_to_left(char) { has_right_to_left = true }
    drawn.push_char(char)
  }

  // A browser would otherwise take the punctuation and numbers that follow for part of the text.
  if has_right_to_left { drawn.add(left_to_right_mark) }
  drawn
}

// Unicode's embeddings, overrides and isolates, which can last to the end of the paragraph.
fn sets_direction(char: Char) -> Bool { char is '\u{202a}'..='\u{202e}' | '\u{2066}'..='\u{2069}' }

// The blocks that Unicode keeps for such scripts, and the right-to-left mark.
fn is_right_to_left(char: Char) -> Bool {
  char is '\u{590}'..='\u{8ff}' | '\u{200f}' | '\u{fb1d}'..='\u{fdff}' | '\u{fe70}'..='\u{fefc}'
    | '\u{10800}'..='\u{10fff}' | '\u{1e800}'..='\u{1efff}'
}
