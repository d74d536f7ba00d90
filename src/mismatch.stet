// A way in which the two languages differ, and how the form words it.
import ./bilingual { Language }

pub type Mismatch =
  | only_in(Language, Text)  // One language states this, and the other doesn't.
  | order_of_times

pub fn describe(all: [Mismatch]) -> Text {
  var clauses = List<Text>()
  if all.has(:order_of_times) {
    clauses.push("the times are in a different order, or aren't given as often")
  }

  for language in Language.all {
    texts = Set.of(all.filter_map(each => {
      if each is :only_in(side, text) and side == language { "'{text}'" } else { none }
    }))

    if not texts.is_empty() {
      clauses.push("only the {language.title} has {texts.keys().join(", ")}")
    }
  }

  clauses.join("; ")
}
