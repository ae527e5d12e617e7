// Breaks a scrap into lines for its square, since SVG doesn't. The stories' scraps were written to
// fit, so they only need wrapping. A P.S. may be anything, so it has to be fitted.
import unicode
import ../rules/postscript { heading }

// The most characters of a story that fit across a square.
pub const line_length = 12

// The room that a hole's edge leaves in sight, in hundredths of a square.
const room_across = 76
const room_down = 72

const largest_size = 14

// Below this size, it's better to break a word than to shrink it.
const smallest_for_a_word = 10

// Only the first line has a `heading`, which is apart because it may run the other way. Each line
// is stretched or squeezed to its `width`, so it fits in any font.
pub data Line { heading: Text, rest: Text, width: F64, baseline: F64 }
pub data Lettering { size: Int, lines: List<Line> }

fn Line.text(self) -> Text { @heading + @rest }

pub fn wrap(scrap: Str) -> List<Text> {
  var lines = List<Text>()
  for word in scrap.split(' ') {
    if lines.last() is some(line) and line.char_count() + word.char_count() < line_length {
      lines[lines.size - 1] += " {word}"
    } else {
      lines.push(word)
    }
  }

  lines
}

// Lays out the player's words, with the heading before them.
pub fn fit_postscript(words: Str) -> Lettering {
  claim result.lines.map(line => line.text()).join("") == "P.S. {words}"

  scrap = "{heading} {words}"
  for size in reverse 1..=largest_size {
    texts = break_lines(scrap, room_across * 100 / size)
    spacing = 1.2 * F64(size)
    breaks_a_word = texts[..texts.size - 1].any(text => not text.ends_with(" "))
    if spacing * F64(texts.size) > F64(room_down) { continue }
    if breaks_a_word and size > smallest_for_a_word { continue }
    lines = List.filled_by(texts.size, i => {
      heading_size = if i == 0 { heading.size } else { 0 }
      Line {
        heading: texts[i][..heading_size],
        rest: texts[i][heading_size..],
        width: F64(width_of(texts[i]) * size) / 100.0,
        baseline: spacing * (F64(i) - F64(texts.size) / 2.0 + 0.75),
      }
    })

    return Lettering { size, lines }
  }

  panic("a P.S. is never that long")
}

// A line keeps the space that it ends with, so that nothing is added or lost.
fn break_lines(text: Str, room: Int) -> List<Text> {
  claim result.join("") == text

  var lines = List<Text>(), rest = text
  while not rest.is_empty() {
    end = end_of_line(rest, room)
    lines.push(rest[..end])
    rest = rest[end..]
  }

  lines
}

// After the last space that fits, or else after the last character that does.
fn end_of_line(text: Str, room: Int) -> Int {
  var width = 0, end = 0
  var after_space: Int? = none
  for character in unicode.graphemes(text) {
    width += width_of(character)
    if width > room and end > 0 { return after_space else end }
    end += character.size
    if character == " " { after_space = end }
  }

  end
}

// In hundredths of the font's size.
fn width_of(text: Str) -> Int {
  var width = 0
  for character in unicode.graphemes(text) {
    if character.chars.first() is some(base) { width += usual_width(base) }
  }

  width
}

// The symbols from U+2190 on, which include Chinese, Japanese and emoji, are mostly square.
table usual_width(base: Char) -> Int {
  ' ' or '.' or ',' or ':' or ';' or '!' or '\'' or '’' => 27
  'f' or 'i' or 'j' or 'l' or 't' or 'I' or '(' or ')' => 31
  'm' or 'w' or 'A'..='H' or 'J'..='L' or 'N'..='V' or 'X'..='Z' => 68
  'M' or 'W' or '@' or '%' or '&' => 86
  '\u{2190}'..='\u{10ffff}'       => 110
  else                            => 50
}
