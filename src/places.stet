// The list of place names. A place is its pair of names, since either name alone may be shared.
import json { Json }
import unicode
import ./bilingual { Pair }
import ./words

pub type Places { pub readonly all: List<Pair> = [], by_name: Map<Text, List<Pair>> = Map() }
  // The index leads only to a listed place that has that name.
  claim every key, named in @by_name {
    every place in named { @all.has(place) and has_name(place, key) }
  }

pub spec fn has_name(place: Pair, key: Str) -> Bool {
  opaque
  name_key(place.welsh) == key
    or name_key(place.english) == key
    or name_key(full_name(place)) == key
}

// A place that the translator has named for one closure. If it's fixed, its Welsh name keeps its
// first letter.
pub data OwnPlace { name: Pair, is_fixed: Bool = false }

pub OwnPlace is Json

pub type Lookup = found(Pair) | unlisted | ambiguous(List<Pair>)

// Names are compared without regard to case, spacing, invisible characters, or the shape of an
// apostrophe or a hyphen.
pub fn name_key(name: Str) -> Text {
  unicode.words(unicode.name_key(words.tidy(name))).join(" ").replace("’", "'")
}

// What an officer types to choose between places that share a name.
pub fn full_name(place: Pair) -> Text { "{place.english} / {place.welsh}" }

pub fn Places.new() -> Places { Places {} }

pub fn Places.add(edit self, place: Pair) {
  if @by_name.has(name_key(full_name(place))) { return }
  @all.push(place)
  for name in [place.english, place.welsh, full_name(place)] {
    @by_name.get_or_insert(name_key(name), []).push_unique(place)
  }
}

// Finds a place by its name in either language, or by its full name.
pub fn Places.look_up(self, typed: Str) -> Lookup {
  claim if result is :found(place) { @all.has(place) and has_name(place, name_key(typed)) }

  named = @by_name.get(name_key(typed)) else return :unlisted
  if named is [only] { :found(only) } else { :ambiguous(named) }
}

// Returns the first few places that have `typed` at the start of a word, in either language. There
// are none if it's a place's name already.
pub fn Places.suggest(self, typed: Str, limit: Size) -> List<Pair> {
  key = name_key(typed)
  if key.is_empty() or @look_up(typed) is :found(_) { return [] }

  // Places that share this very name come first.
  var offered = copy (@by_name.get(key) else [])
  later_word = " {key}"
  for name, named in @by_name {
    if offered.size >= limit { break }
    if name.starts_with(key) or name.contains(later_word) {
      for place in named { offered.push_unique(place) }
    }
  }

  offered.truncate(limit)
  offered
}

// The shortest text that `look_up` takes for this place alone.
pub fn Places.unique_name(self, place: Pair) -> Text {
  if @look_up(place.english) is :found(_) { place.english } else { full_name(place) }
}

// Splits a list of names just before the last one.
pub fn split_last_name(names: Str) -> (Str, Str) {
  last = unicode.split_suffix_where(names, char => char is not ',' | '\n').1.trim_start()
  (names[..names.size - last.size], last)
}
