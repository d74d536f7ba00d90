// Splits text into words and figures, for finding the dates, numbers and places in it.
import time { Date }
import unicode
import ./gap { Gap }
import ./letters

pub data Word {
  // Its bytes in the text.
  start: Size,
  end: Size,
  // It's in lower case, and Welsh's three forms of the article (y, yr and 'r) are all "y".
  key: Text,
  has_capital: Bool,
  // What's between it and the word before, or the start of the text.
  gap: Gap,
}

// Text that's pasted from a word processor can have soft hyphens and loose accents inside a word.
pub fn visible(text: Str) -> Text {
  var kept = ""
  for char in text.chars {
    if not unicode.is_default_ignorable(char) { kept.push_char(char) }
  }

  unicode.nfc(kept)
}

// The visible text, with one kind of hyphen.
pub fn tidy(text: Str) -> Text {
  visible(text).replace("\u{2010}", "-").replace("\u{2011}", "-")
}

pub spec fn has_digit(text: [u8]) -> Bool {
  any byte in text { '0' <= byte <= '9' }
}

// Whether the word is a piece of the text, and its key has a digit just when that piece does.
pub spec fn is_word_of(word: Word, text: Str) -> Bool {
  word.start <= word.end <= text.size
    and has_digit(word.key) == has_digit(text.bytes[word.start..word.end])
}

// Whether no digit falls between the words.
pub spec fn cover_digits(all: [Word], text: Str) -> Bool {
  opaque
  every at, byte in text.bytes {
    if '0' <= byte <= '9' {
      any word in all { word.start <= at < word.end }
    }
  }
}

// Whether each word's gap is all of the text between it and the word before.
pub spec fn have_their_gaps(all: [Word], text: Str) -> Bool {
  every at in 1..all.size {
    all[at - 1].end <= all[at].start <= text.size
      and all[at].gap.text == text.bytes[all[at - 1].end..all[at].start]
  }
}

pub fn split(text: Str) -> List<Word> {
  claim every word in result { is_word_of(word, text) }
  claim cover_digits(result, text)
  claim have_their_gaps(result, text)

  var found = List<Word>(), rest = text
  loop {
    invariant rest.size <= text.size and rest == text.bytes[text.size - rest.size..]
    invariant every at in 0..text.size - rest.size {
      if '0' <= text[at] <= '9' {
        any word in found { word.start <= at < word.end }
      }
    }

    // The next gap starts where the last word ended.
    invariant have_their_gaps(found, text)
    invariant if found.last() is some(last) { last.end == text.size - rest.size }

    (gap, from_word) = split_gap(rest)
    if from_word.is_empty() { return found }
    size = word_size(from_word)
    written = from_word[..size]
    start = text.size - from_word.size
    found.push(Word {
      start,
      end: start + size,
      key: key_of(written, gap),
      has_capital: letters.starts_with_capital(written),
      gap: Gap { text: gap },
    })

    rest = from_word[size..]
  }
}

// Splits a text just before its first word.
fn split_gap(text: Str) -> (Str, Str) {
  claim result.0 + result.1 == text
  claim not has_digit(result.0)

  unicode.split_prefix_where(text, char => not is_letter_or_figure(char))
}

fn key_of(written: Str, gap: Str) -> Text {
  claim has_digit(result) == has_digit(written)

  lower = unicode.lower(written)
  prove every digit in written.bytes {
    if '0' <= digit <= '9' { lower.bytes.has(digit) }
  }

  prove every digit in lower.bytes {
    if '0' <= digit <= '9' { written.bytes.has(digit) }
  }

  if lower == "yr" or (lower == "r" and gap is "'" | "’") { "y" } else { lower }
}

fn is_figure(char: Char) -> Bool { unicode.is_digit(char) or char is '¼'..='¾' | '⅐'..='⅞' }

fn is_letter_or_figure(char: Char) -> Bool { unicode.is_letter(char) or is_figure(char) }

// 1.5, 09:30, 5/4/2027 and 5-4-2027 are each one word, so that their parts can't change places.
fn word_size(text: Str) -> Size {
  if text.slice(0, 10) is some(date) and Date.parse(date) is not none { return date.size }
  var size = last_of_three_figures(text) else 0
  loop {
    size += unicode.split_prefix_where(text[size..], char => is_letter_or_figure(char)).0.size
    if text.bytes[size - 1..] is not [before, '.' | ',' | ':' | '/', after, ..] { return size }
    if not before.is_digit() or not after.is_digit() { return size }
    size += 1
  }
}

// Finds the 2027 of 5-4-2027. Just two figures with a hyphen between are a range, as in 5-9 April.
fn last_of_three_figures(text: Str) -> Size? {
  var rest = text
  for _ in 0..2 {
    (digits, after) = unicode.split_prefix_where(rest, char => char.is_digit())
    if digits.is_empty() { return none }
    rest = try after.strip_prefix("-")
  }

  if (try rest.get(0)).is_digit() { text.size - rest.size } else { none }
}

pub fn Word.is_article(self) -> Bool { @key is "y" | "the" }

pub fn Word.starts_with_figure(self) -> Bool {
  @key.chars.first() is some(char) and is_figure(char)
}

// Splits a word that has a figure into its number and the letters after that, as in 20 and mph.
pub fn Word.as_number(self) -> (Str, Str)? {
  claim if has_digit(@key) { result is not none }
  claim if result is some((figure, ending)) { figure + ending == @key and not has_digit(ending) }

  if not @key.chars.any(char => is_figure(char)) { return none }
  unicode.split_suffix_where(@key, char => unicode.is_letter(char))
}

// Returns the letters after a figure that are part of its number. One letter is, as in house 12a,
// and so are all those of T12AB or a postcode. Any others are a unit, which is translated.
pub fn letters_of_number(all: [Word], at: Size) -> Text {
  word = all[at]
  (_, ending) = word.as_number() else return ""
  is_never_unit = not word.starts_with_figure() or (at > 0 and is_postcode(all[at - 1], word))
  if is_never_unit or ending.char_count() == 1 { ending } else { "" }
}

// As in LL57 2DG. Every Welsh postcode starts with two letters, where a road number has one.
fn is_postcode(first: Word, second: Word) -> Bool {
  first.key.bytes is ['a'..='z', 'a'..='z', '0'..='9', ..]
    and second.key.bytes is ['0'..='9', 'a'..='z', 'a'..='z']
    and second.gap.is_joining()
}

// The numbers in a text, in sorted order.
pub fn numbers_in(text: Str) -> List<Text> {
  all = split(text)
  var numbers = List<Text>()
  for at, word in all {
    if word.as_number() is some((figure, _)) { numbers.push(figure + letters_of_number(all, at)) }
  }

  numbers.sorted()
}

expect split("I'r Bala, yr A5.").map(word => word.key) == ["i", "y", "bala", "y", "a5"]
expect split("Pen-y-bont, Bala").map(word => word.gap.is_joining()) == [true, true, true, false]
expect numbers_in("1.5km, 10-20, 2027-04-05, 2½. 3") == ["1.5", "10", "20", "2027-04-05", "2½", "3"]
expect tidy("Lo\u{302}n Car\u{ad}iadon") == "Lôn Cariadon"

test "words are in order, and every digit is in one" (text: Text) {
  var end = 0
  for word in split(text) {
    expect end <= word.start < word.end
    expect not text[end..word.start].bytes.any(byte => byte.is_digit())
    end = word.end
  }

  expect not text[end..].bytes.any(byte => byte.is_digit())
}

test "tidying keeps every digit" (text: Text) {
  expect tidy(text).bytes.filter(byte => byte.is_digit())
    == text.bytes.filter(byte => byte.is_digit())
}
