// Compares the dates, numbers and places that the two languages state.
import ./bilingual { Pair }
import ./lexicon { Lexicon }
import ./mentions { Mention, Reader, are_the_same, find, have_times_in_step, is_among, is_clear }
import ./mismatch { Mismatch }

spec fn times(found: [Mention]) -> List<Mention> {
  found.filter(mention => mention.meanings is [:time(_, _)])
}

// If two texts pass the comparison, their times would pass it by themselves.
pub proof fn agreement_means_the_same_times(pair: Pair, known: Lexicon, reference: Str) {
  claim if find(pair.welsh, :welsh, known, reference) returns welsh {
    if find(pair.english, :english, known, reference) returns english {
      if are_the_same(welsh, english) { are_the_same(times(welsh), times(english)) }
    }
  }

  same_mentions_have_same_times(
    find(pair.welsh, :welsh, known, reference),
    find(pair.english, :english, known, reference),
  )
}

proof fn same_mentions_have_same_times(welsh: [Mention], english: [Mention]) {
  require every mention in welsh { is_clear(mention.meanings) }
  require every mention in english { is_clear(mention.meanings) }
  claim if are_the_same(welsh, english) { are_the_same(times(welsh), times(english)) }
}

// `reference` is the closure's, if it was copied into both languages. Its short weekdays count in
// both, or else TRO-SAT-12 would differ from itself.
pub fn mismatches(pair: Pair, known: Lexicon, reference: Str = "") -> List<Mismatch> {
  claim result.is_empty() == are_the_same(
    find(pair.welsh, :welsh, known, reference),
    find(pair.english, :english, known, reference),
  )

  welsh = find(pair.welsh, :welsh, known, reference)
  english = find(pair.english, :english, known, reference)
  differences(welsh, english)
}

// A passage has to give its times in the same order too. A paragraph needn't, since its template
// may order the fields freely.
pub fn passage_mismatches(pair: Pair, known: Lexicon) -> List<Mismatch> {
  claim result.is_empty()
    == (are_the_same(find(pair.welsh, :welsh, known), find(pair.english, :english, known))
      and have_times_in_step(pair, known))

  (welsh, english) =
    (Reader.new(pair.welsh, :welsh, known), Reader.new(pair.english, :english, known))
  found = differences(welsh.find(), english.find())
  (in_welsh, in_english) = (welsh.times_in_order(), english.times_in_order())

  // A time that one language lacks is named, which says more than that the order differs.
  is_named = not found.is_empty() and Set.of(in_welsh) != Set.of(in_english)
  if in_welsh == in_english or is_named { found } else { found + [:order_of_times] }
}

fn differences(welsh: [Mention], english: [Mention]) -> List<Mismatch> {
  claim result.is_empty() == are_the_same(welsh, english)

  unmatched(welsh, english).map(mention => Mismatch.only_in(:welsh, mention.text))
    + unmatched(english, welsh).map(mention => Mismatch.only_in(:english, mention.text))
}

fn unmatched(ours: [Mention], theirs: [Mention]) -> List<Mention> {
  claim result.is_empty() == every mention in ours { is_among(mention, theirs) }

  stated = Set.of(theirs.flat_map(mention => mention.meanings))
  ours.filter(mention => not mention.meanings.any(meaning => stated.has(meaning)))
}
