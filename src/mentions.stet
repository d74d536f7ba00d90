// Finds the dates, numbers and places that a text states.
//
// A Reader goes through the words once. The lexicon knows the names, and the parts read the rest.
part dates, figures, numbers, times

import unicode
import ./bilingual { Language, Pair }
import ./calendar
import ./gap { Gap }
import ./lexicon { HalfOfDay, Lexicon, Match, Meaning }
import ./words { Word }

// `text` is as it was written.
pub data Mention { text: Text, meanings: List<Meaning> }

pub spec fn is_among(mention: Mention, others: [Mention]) -> Bool {
  any meaning in mention.meanings {
    any other in others { other.meanings.has(meaning) }
  }
}

pub spec fn are_the_same(welsh: [Mention], english: [Mention]) -> Bool {
  (every mention in welsh { is_among(mention, english) })
    and (every mention in english { is_among(mention, welsh) })
}

// Only a name can have several meanings, so a time can't be matched by anything but a time.
pub spec fn is_clear(meanings: [Meaning]) -> Bool {
  meanings.size == 1 or every meaning in meanings { lexicon.is_name(meaning) }
}

pub fn find(text: Str, language: Language, known: Lexicon, reference: Str = "") -> List<Mention> {
  claim every mention in result { is_clear(mention.meanings) }
  claim Reader.new(text, language, known, reference).is_all_read_as(result)

  Reader.new(text, language, known, reference).find()
}

pub type Reader {
  text: Text,
  pub readonly words: List<Word>,
  language: Language,
  known: read Lexicon,
  // The words with a capital in the reference, if that's copied into both languages.
  reference_keys: Set<Text>,
}
  claim every word in @words { words.is_word_of(word, @text) }
  claim words.cover_digits(@words, @text)
  claim words.have_their_gaps(@words, @text)

pub fn Reader.new(written: Str, language: Language, known: Lexicon, reference: Str = "") -> Reader {
  claim result.text == words.tidy(written) and result.language == language

  text = words.tidy(written)
  reference_keys = Set.of(
    words.split(words.tidy(reference)).filter(word => word.has_capital).map(word => word.key)
  )
  Reader { words: words.split(text), text, language, known, reference_keys }
}

pub fn Reader.find(self) -> List<Mention> {
  claim every mention in result { is_clear(mention.meanings) }
  claim @is_all_read_as(result)

  var found = List<Mention>(), at: Size = 0, follows_month = false
  while at < @words.size {
    invariant at <= @words.size and @is_read_as(found, at)

    matched = @match_at(at, follows_month) else {
      at += 1
      follows_month = false
      continue
    }

    found.push(@mention(at, matched))
    if matched.meanings.any(meaning => meaning is :place(_)) {
      found.append(@times_in_name(at, matched))
    }

    at = matched.end
    follows_month = matched.meanings.any(meaning => meaning is :month(_))
  }

  found
}

fn Reader.mention(self, at: Size, matched: Match) -> Mention {
  claim result.meanings == matched.meanings

  last = matched.end - 1
  var start = @words[at].start, end = @words[last].end

  // The opening bracket of (0300) 123 is shown with the closing one.
  if @text[..start].ends_with("(") and @text[start..end].has(')') { start -= 1 }

  // The last full stop of 9 p.m. is part of the time.
  is_dotted_time = matched.meanings is [:time(_, _)] and last > at and @words[last].gap.text == "."
  if is_dotted_time and @text[end..].starts_with(".") { end += 1 }
  Mention { text: @text[start..end], meanings: matched.meanings }
}

// A day and its month are one mention, so "5 May to 6 June" doesn't pass for "6 May to 5 June".
fn Reader.match_at(self, at: Size, follows_month: Bool) -> Match? {
  claim if result is some(matched) { is_clear(matched.meanings) and @is_faithful(at, matched) }
  claim if result is none { not @has_own_figure(at) }

  @day_then_month(at)
    else @month_then_day(at)
    else @known.match_at(@words, at, @language)
    else @month_beside_figure(at)
    else @short_weekday(at)
    else @time(at)
    else @number(at, follows_month)
}
