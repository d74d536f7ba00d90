// What's between one word and the next, and each question that's asked of it.
import unicode

// It's kept just as it was written, and has no letter or figure.
pub data Gap { text: Text }

// Whether it has only spaces, line breaks, hyphens and apostrophes, as the gaps in a name do.
pub fn Gap.is_joining(self) -> Bool {
  @text.chars.all(char => char.is_space() or char is '-' | '\'' | '’')
}

// Whether it has only spaces and line breaks.
pub fn Gap.is_blank(self) -> Bool { @text.chars.all(char => char.is_space()) }

// Whether it can be between two groups of one number, as in (0300) 123 321.
pub fn Gap.is_between_groups(self) -> Bool {
  @text.chars.all(char => {
    char is '/' | ')' | ']' | '}' or (char.is_space() and not is_line_break(char))
  })
}

pub fn Gap.has_line_break(self) -> Bool { @text.chars.any(char => is_line_break(char)) }

pub fn Gap.has_blank_line(self) -> Bool {
  if @text.size < 2 { return false }  // Most gaps are one space, and needn't be counted.
  @text.chars.filter(char => is_line_break(char)).size - @text.count("\r\n") > 1
}

pub fn Gap.has_hyphen(self) -> Bool { @text.has('-') }

// A hyphen with a space before or after it does the job of a dash, as in "Phase 3 - May 5". One
// that starts a line is spaced, but one that just ends a line is where the text wraps.
pub fn Gap.has_spaced_hyphen(self) -> Bool {
  (before, some(after)) = @text.cut('-') else return false
  (rest_of_line, next_lines) = unicode.split_prefix_where(after, char => not is_line_break(char))
  has_space(before) or has_space(rest_of_line) or next_lines.has('-')
}

fn is_line_break(char: Char) -> Bool { char is '\n'..='\r' | '\u{85}' | '\u{2028}' | '\u{2029}' }

fn has_space(text: Str) -> Bool { text.chars.any(char => char.is_space()) }
