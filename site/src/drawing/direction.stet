// Which way the words of a P.S. run.
import unicode

// The classes are in style.css. Words with no letter run from left to right.
pub table Direction | class: Literal {
  ltr               | "runs-ltr"
  rtl               | "runs-rtl"
  letterless        | "runs-letterless"
}

// The first letter settles it. A browser's own guess would also go by some marks and digits.
pub fn direction_of(words: Str) -> Direction {
  for character in words.chars {
    if unicode.is_letter(character) { return direction_of_letter(character) }
  }

  :letterless
}

// Unicode keeps these ranges for the scripts that run from right to left.
table direction_of_letter(letter: Char) -> Direction {
  '\u{590}'..='\u{8ff}' or '\u{fb1d}'..='\u{fdff}' or '\u{fe70}'..='\u{feff}' => :rtl
  '\u{10800}'..='\u{10fff}' or '\u{1e800}'..='\u{1efff}' => :rtl
  else => :ltr
}
