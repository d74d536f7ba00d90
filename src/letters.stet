// The letters of the Welsh alphabet, eight of which are written with two characters.
import unicode

const pairs: List<Text> = ["ch", "dd", "ff", "ng", "ll", "ph", "rh", "th"]

fn is_pair(first: u8, second: u8) -> Bool {
  match (first.lower_ascii(), second.lower_ascii()) {
    ('c' | 'p' | 'r' | 't', 'h') | ('d', 'd') | ('f', 'f') | ('l', 'l') | ('n', 'g') => true
    else => false
  }
}

pub spec fn starts_with_pair(word: Str) -> Bool {
  word.size >= 2 and any pair in pairs {
    word[0].lower_ascii() == pair[0] and word[1].lower_ascii() == pair[1]
  }
}

// The number of bytes in a word's first letter.
pub spec fn first_size(word: Str) -> Int {
  if word.is_empty() { 0 } else if starts_with_pair(word) { 2 } else { utf8_width(word[0]) }
}

// Returns a word's first letter, and the rest of it.
pub fn split_first(word: Str) -> (Str, Str) {
  claim result.0.size == first_size(word)
  claim result.0 + result.1 == word
  claim if starts_with_pair(word) { result.0.size == 2 }
  claim if word.size > 0 and word[0] < 128 and not starts_with_pair(word) { result.0.size == 1 }

  if word.size >= 2 and is_pair(word[0], word[1]) { return (word[..2], word[2..]) }
  (_, size) = word.decode_char(0) else return ("", word)
  (word[..size], word[size..])
}

// Returns the first letter in lower case, without any accent.
pub fn plain_first(word: Str) -> Text { unicode.lower(split_first(unicode.nfd(word)).0) }

pub fn is_one_letter(text: Str) -> Bool {
  split_first(text).1.is_empty() and text.chars.any(char => unicode.is_letter(char))
}

pub fn starts_with_capital(word: Str) -> Bool {
  word.decode_char(0) is some((first, _)) and unicode.is_upper(first)
}

// Whether `written` is `word` with its first character as a capital.
pub spec fn is_capitalized(written: [u8], word: Str) -> Bool {
  (first, size) = word.decode_char(0) else return written.is_empty()
  written == "{unicode.upper_char(first)}" + word.bytes[size..]
}

// Whether `written` is `word` in the style of `model`: as in llan, Llan or LLAN.
pub spec fn is_cased_like(written: [u8], word: Str, model: Str) -> Bool {
  (first, _) = model.decode_char(0) else return written == word
  if not unicode.is_upper(first) {
    written == word
  } else if model.char_count() > 1 and unicode.upper(model) == model {
    written == unicode.upper(word)
  } else {
    is_capitalized(written, word)
  }
}

pub fn capitalized(word: Str) -> Text {
  claim is_capitalized(result, word)

  (first, size) = word.decode_char(0) else return word
  "{unicode.upper_char(first)}{word[size..]}"
}

// Gives `word` the capitals that `model` has. Only the first half of a pair takes a capital, as in
// Llanelli, unless the model is all in capitals.
pub fn cased_like(word: Str, model: Str) -> Text {
  claim is_cased_like(result, word, model)

  if not starts_with_capital(model) { return word }
  if model.char_count() > 1 and model == unicode.upper(model) { return unicode.upper(word) }
  capitalized(word)
}

test "each pair is one letter, in any case" {
  pair = each(pairs)
  written = each(pair, unicode.upper(pair), cased_like(pair, "A"))
  expect split_first("{written}an") == (written, "an") and is_one_letter(written)
}

expect split_first("Lôn") == ("L", "ôn") and split_first("Ŵyr") == ("Ŵ", "yr")
expect split_first("") == ("", "") and plain_first("Ŵyr") == "w" and plain_first("Nghaer") == "ng"
expect not is_one_letter("") and not is_one_letter("4") and not is_one_letter("mh")
