// The places that the translator has answered for one closure, and how later answers replace them.
//
// An answer has two keys:
// - Its sent key is the `name_key` of the name that was sent. It says which row of the sheet is
//   answered, and the draft keeps one answer under each.
// - Its `identity` comes from the two names in the answer. It says which place is meant.
//
// A place that the facts give by both its names is sent twice, so its answers have two sent keys
// and one identity. A new answer replaces whatever shares either key with it.
import ./places { OwnPlace, name_key }

// The list of places takes two pairs of names for one place if they have the same identity. Such
// answers can still differ in their capitals, or in `fixed`.
pub fn identity(place: OwnPlace) -> Text { name_key(places.full_name(place.name)) }

// Some answers, grouped by the place that they're for.
pub type Versions { by_identity: Map<Text, List<OwnPlace>> }

pub fn Versions.new(answers: [OwnPlace]) -> Versions {
  claim are_grouped(result.by_identity, answers)

  var by_identity = Map<Text, List<OwnPlace>>()
  for at, answer in answers {
    invariant are_grouped(by_identity, answers[..at])

    by_identity.get_or_insert(identity(answer), []).push_unique(answer)
  }

  Versions { by_identity }
}

// Whether each answer is under its own identity, and nothing else is there.
spec fn are_grouped(by_identity: Map<Text, List<OwnPlace>>, answers: [OwnPlace]) -> Bool {
  (every answer in answers {
    by_identity.get(identity(answer)) is some(group) and group.has(answer)
  })
    and every key, group in by_identity {
      every answer in group { identity(answer) == key and answers.has(answer) }
    }
}

// The different answers that are for the same place as this one.
pub fn Versions.of(self, place: OwnPlace) -> [OwnPlace] {
  @by_identity.get(identity(place)) else []
}

// Whether every answer with this place's two names has its capitals and its `fixed`.
pub spec fn is_only_answer(place: OwnPlace, answers: Map<Text, OwnPlace>) -> Bool {
  every key: Text {
    if answers.get(key) is some(other) and identity(other) == identity(place) { other == place }
  }
}

pub data Update {
  // All the answers, by sent key.
  answers: Map<Text, OwnPlace>,
  // The different earlier answers that each new one replaces.
  replaced: Map<OwnPlace, List<OwnPlace>>,
}

// Puts the answers that are `taken` among the `earlier` ones. Both are by sent key.
pub fn update(earlier: Map<Text, OwnPlace>, taken: Map<Text, OwnPlace>) -> Update {
  proved require every _, place in taken { is_only_answer(place, taken) }
  claim every key, place in taken {
    result.answers.get(key) == some(place) and is_only_answer(place, result.answers)
  }

  // Any other answer is left alone, or corrected by one for the same place.
  claim every key: Text {
    taken.has(key)
      or result.answers.get(key) == earlier.get(key)
      or (earlier.get(key) is some(was) and any _, place in taken {
        identity(place) == identity(was) and result.answers.get(key) == some(place)
      })
  }

  latest = Versions.new(taken.values())
  prove every _, place in taken { taken.values().has(place) }
  var answers = earlier, replaced = Map<OwnPlace, List<OwnPlace>>()
  for key, was in earlier {
    invariant every other: Text {
      answers.get(other)
        == if earlier.get(other) is some(before) and not _rest.has(other) {
          some(taken.get(other) else latest.by_identity.get(identity(before))?.first() else before)
        } else {
          earlier.get(other)
        }
    }

    // An answer under the same sent key comes first, and then one for the same place.
    place = taken.get(key) else latest.of(was).first() else continue
    answers[key] = place
    replaced.get_or_insert(place, []).push_unique(was)
  }

  spec corrected = answers
  for key, place in taken {
    invariant every other: Text {
      answers.get(other)
        == if taken.has(other) and not _rest.has(other) {
          taken.get(other)
        } else {
          corrected.get(other)
        }
    }

    if not earlier.has(key) { answers[key] = place }
  }

  Update { answers, replaced }
}
