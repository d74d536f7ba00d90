// How a Welsh name changes after the word before it, according to the translator's tables.
import unicode
import ./letters

// A word that changes the name after it. `mutation` names a table of letter changes.
// `with_article` is what the word and a name's article become together, as i and Y become i'r.
pub data Trigger { mutation: Text? = none, with_article: Text? = none }

// A name, or the first words of one, that doesn't follow the letter tables. It's written as
// `becomes`, or else left as it is. If `after` is none, that's so after every trigger.
pub data Exception { name: Text, after: Text? = none, becomes: Text? = none }

// Words are keyed by `word_key`, and letters are in lower case.
pub data Grammar {
  triggers: Map<Text, Trigger> = Map(),
  // For each mutation, what each first letter becomes.
  mutations: Map<Text, Map<Text, Text>> = Map(),
  exceptions: List<Exception> = [],
  // Whole names that keep their first letter, unless an exception fits.
  fixed: Set<Text> = Set(),
  // What a word becomes before a letter, as yn becomes ym before m.
  joins: Map<(Text, Text), Text> = Map(),
}

pub fn word_key(word: Str) -> Text { unicode.lower(word).replace("’", "'") }

// Whether an exception is for this trigger, and for this name or its first whole words.
pub spec fn fits(listed: Exception, word: Str, name: Str) -> Bool {
  size = listed.name.size
  (listed.after is none or listed.after == some(word))
    and (size == name.size or (size < name.size and name[size] == ' '))
    and unicode.folded(name.bytes[..size]) == unicode.folded(listed.name)
}

pub spec fn beats(one: Exception, other: Exception) -> Bool {
  one.name.size > other.name.size
    or (one.name.size == other.name.size and one.after is not none and other.after is none)
}

// Whether `written` is `name` with the words that `listed` names in the form that it gives.
pub spec fn obeys(written: Str, name: Str, listed: Exception) -> Bool {
  form = listed.becomes else return written == name
  listed.name.size <= name.size and written == form + name.bytes[listed.name.size..]
}

// Whether `written` is what the tables make of `name` after `word`.
pub spec fn is_mutated(written: Str, name: Str, word: Str, rules: Grammar) -> Bool {
  opaque
  trigger = rules.triggers.get(word) else return written == name

  // Whatever the letter tables say, an exception decides: the best of those that fit.
  if any listed in rules.exceptions { fits(listed, word, name) } {
    return any best in rules.exceptions {
      fits(best, word, name)
        and obeys(written, name, best)
        and every other in rules.exceptions { not (fits(other, word, name) and beats(other, best)) }
    }
  }

  if rules.fixed.has(name) { return written == name }
  mutation = trigger.mutation else return written == name
  rules.mutations.get(mutation) is some(changes) and follows_row(written, name, changes)
}

fn Exception.covers(self, word: Str, name: Str) -> Bool {
  claim result == fits(self, word, name)

  if @after is some(only) and only != word { return false }
  @begins(name)
}

fn Exception.begins(self, name: Str) -> Bool {
  start = name.slice(0, @name.size) else return false
  unicode.equals_no_case(start, @name) and name.get(@name.size) is none | some(' ')
}

fn Exception.apply(self, name: Str) -> Text {
  claim obeys(result, name, self)

  if @becomes is some(form) { form + name[@name.size..] } else { name }
}

// The longest name wins, and then one that's listed for this very word.
fn Exception.rank(self) -> (Int, Bool) { (@name.size, @after is not none) }

// The letter in a road number such as B4366 is part of the number.
fn is_road_number(word: Str) -> Bool { word.bytes.any(byte => byte.is_digit()) }

// Whether `written` is `name` with its first letter replaced as its row in `changes` says, in the
// same capitals. A name that has no row is left alone, and so is a road number.
pub spec fn follows_row(written: Str, name: Str, changes: Map<Text, Text>) -> Bool {
  size = letters.first_size(name)
  letter = name.slice(0, size) else return false
  rest = name.slice(size, name.size) else return false
  first_word = name.slice(0, name.find_or_end(' ')) else return false
  row = changes.get(unicode.lowered(letter)) else return written == name
  if any byte in first_word.bytes { '0' <= byte <= '9' } { return written == name }
  if row == "" { return letters.is_cased_like(written, rest, letter) }
  written.ends_with(rest)
    and letters.is_cased_like(written.bytes[..written.size - rest.size], row, first_word)
}

pub fn change_first_letter(name: Str, changes: Map<Text, Text>) -> Text {
  claim follows_row(result, name, changes)

  // A pair changes only by a row for the whole pair, so ll never follows the row for l.
  claim if letters.starts_with_pair(name) and not changes.has(unicode.lower(name[..2])) {
    result == name
  }

  // The rest of the name is kept, apart from a letter that takes over a dropped one's capital.
  claim if changes.get(unicode.lower(letters.split_first(name).0)) != some("") {
    result.ends_with(letters.split_first(name).1)
  }

  (letter, rest) = letters.split_first(name)
  changed = changes.get(unicode.lower(letter)) else return name
  first_word = name.cut(' ').0
  if is_road_number(first_word) { return name }
  if changed.is_empty() { return letters.cased_like(rest, letter) }
  letters.cased_like(changed, first_word) + rest
}

// Returns `name` as it's written after `word`, which is a `word_key`.
pub fn Grammar.mutate(self, word: Str, name: Str) -> Text {
  claim is_mutated(result, name, word, self)

  // A name that's listed as never changing isn't changed, unless another row gives it a form.
  claim if any listed in @exceptions { listed.name == name and listed.after is none } {
    result == name
      or any other in @exceptions { other.name.size == name.size and other.becomes is not none }
  }

  // Only an exception can change a fixed name.
  claim if @fixed.has(name) {
    result == name or any listed in @exceptions { fits(listed, word, name) }
  }

  trigger = @triggers.get(word) else return name
  exceptions = @exceptions.filter(listed => listed.covers(word, name))
  if exceptions.max_by(listed => listed.rank()) is some(best) { return best.apply(name) }
  if @fixed.has(name) { return name }
  mutation = trigger.mutation else return name
  change_first_letter(name, @mutations.get(mutation) else panic("a trigger's mutation is listed"))
}

// Returns each other way that the tables could write a name.
pub fn Grammar.changed_forms(self, name: Str) -> List<Text> {
  regular = @mutations.map((_, changes) => change_first_letter(name, changes))
  irregular = @exceptions.filter(listed => listed.begins(name)).map(listed => listed.apply(name))
  (regular + irregular).filter(form => form != name)
}

// Returns the rest of a name that begins with the article, as Y Bala and Yr Wyddgrug do.
fn after_article(name: Str) -> Str? {
  claim match article_size(name) {
    none => result is none
    some(size) => result is some(rest) and rest == name.bytes[size..]
  }

  (first, rest) = name.cut(' ')
  if first.lower_ascii() is "y" | "yr" { rest } else { none }
}

pub fn is_word_char(char: Char) -> Bool {
  unicode.is_letter(char) or char.is_digit() or char is '\'' | '’'
}

// Returns what's before the last word, that word, and any space after it.
fn split_last_word(text: Str) -> (Str, Str, Str) {
  claim result.0 + result.1 + result.2 == text

  (so_far, gap) = unicode.split_suffix_where(text, char => char.is_space())
  (start, word) = unicode.split_suffix_where(so_far, char => is_word_char(char))
  (start, word, gap)
}

// Whether `written` is `lead` and then `name`. If they're in one sentence, the name is as the
// tables have it after the lead's last word. Only that word can change, and only if the tables list
// it.
pub spec fn is_phrase(written: Str, lead: Str, name: Str, rules: Grammar) -> Bool {
  opaque
  (start, word, gap) = split_last_word(lead)
  if gap == "" or (word == "" and not start.ends_with(",")) { return written == lead + name }
  any new_word: Text {
    any new_name: Text {
      written == start + new_word + gap + new_name
        and is_name_after(new_name, name, word, rules)
        and (new_word == word or is_joining_word(word_key(word), rules))
    }
  }
}

// An article loses its capital, or else it joins a word that the tables give a form for.
spec fn is_name_after(written: Str, name: Str, word: Str, rules: Grammar) -> Bool {
  opaque
  key = word_key(word)
  form = rules.mutate(key, name)
  size = article_size(form) else return written == form
  if rules.triggers.get(key)?.with_article is none {
    written == "y" + form.bytes[1..]
  } else {
    written == form.bytes[size..]
  }
}

spec fn article_size(name: Str) -> Int? {
  match name.bytes {
    ['Y' | 'y', ' ', ..] => 2
    ['Y' | 'y', 'R' | 'r', ' ', ..] => 3
    else => none
  }
}

spec fn is_joining_word(key: Str, rules: Grammar) -> Bool {
  rules.triggers.get(key)?.with_article is not none
    or any joined, _ in rules.joins { joined.0 == key }
}

// Returns some Welsh and then a name, with the name and the word before it changed as the tables
// say.
pub fn Grammar.phrase(self, lead: Str, name: Str) -> Text {
  claim is_phrase(result, lead, name, self)

  (start, word, gap) = split_last_word(lead)
  is_mid_sentence = not word.is_empty() or start.ends_with(",")
  if gap.is_empty() or not is_mid_sentence { return lead + name }
  (new_word, new_name) = @together(word, name)
  "{start}{new_word}{gap}{new_name}"
}

// Returns the word and the name as they're written together.
fn Grammar.together(self, word: Str, name: Str) -> (Text, Text) {
  claim is_name_after(result.1, name, word, self)
  claim result.0 == word or is_joining_word(word_key(word), self)

  key = word_key(word)
  var written = @mutate(key, name)
  if after_article(written) is some(rest) {
    if @triggers.get(key) is some(trigger) and trigger.with_article is some(joined) {
      return (letters.cased_like(joined, word), rest)
    }

    written = "y{written[1..]}"
  }

  joined = @joins.get((key, letters.plain_first(written))) else return (word, written)
  (letters.cased_like(joined, word), written)
}
