// The phone is copied into both notices as it's typed, so it can't have a word of either language.
import unicode
import ./grammar { Grammar }
import ./lexicon { Lexicon }
import ./mentions { Reader }

const no_places = Lexicon.new([], Grammar {})

// Whether a text has any letter but those of a time. It's read as Welsh, where "9 am" has a word.
pub fn has_words(text: Str) -> Bool {
  reader = Reader.new(text, :welsh, no_places)
  var at: Size = 0
  while at < reader.words.size {
    if reader.time(at) is some(time) and time.meanings is [:time(figure, _)] {
      if has_letter(figure) { return true }
      at = time.end
    } else {
      if has_letter(reader.words[at].key) { return true }
      at += 1
    }
  }

  false
}

fn has_letter(text: Str) -> Bool { text.chars.any(char => unicode.is_letter(char)) }
