// What it means to take a reply faithfully. Only claims use this.
part of answers

spec fn may_replace(row: Row, draft: Draft, topic: Topic, text: Pair) -> Bool {
  present = draft.passage(topic).text
  unicode.trim(row.reference) == unicode.trim(draft.reference)
    and row.item.trim() == topic.name
    and with_plain_lines(row.sent.welsh) == with_plain_lines(present.welsh)
    and with_plain_lines(row.sent.english) == with_plain_lines(present.english)
    and text == row.answer
}

// Whether the facts give the name that was sent, the tables don't, and it's one of the place's.
spec fn may_add(row: Row, draft: Draft, shared_places: Places, key: Str, place: OwnPlace) -> Bool {
  opaque
  unicode.trim(row.reference) == unicode.trim(draft.reference)
    and key == name_key(row.sent.english)
    and (any name in facts.place_names(draft) { name_key(name) == key })
    and shared_places.look_up(row.sent.english) is :unlisted
    and (name_key(place.name.english) == key or name_key(place.name.welsh) == key)
}

spec fn is_kept(verdict: Verdict, after: Draft) -> Bool {
  match verdict {
    :refused(_) | :nothing_new => true
    :new_wording(topic, text) => after.passage(topic).text == text
    :new_place(key, place) => after.own_places.get(key) == some(place)
  }
}

spec fn changes_only(verdicts: [Verdict], before: Draft, after: Draft) -> Bool {
  (every topic: Topic {
    after.passage(topic).text == before.passage(topic).text
      or any verdict in verdicts { verdict == :new_wording(topic, after.passage(topic).text) }
  })
    and every key: Text {
      after.own_places.get(key) == before.own_places.get(key)
        or (any verdict in verdicts { verdict is :new_place(sent_key, _) and sent_key == key })
        or is_corrected(before.own_places.get(key), after.own_places.get(key), verdicts)
    }
}

// Whether an answer has been replaced by a good row that has the same two names.
spec fn is_corrected(before: OwnPlace?, after: OwnPlace?, verdicts: [Verdict]) -> Bool {
  before is some(earlier)
    and after is some(later)
    and identity(earlier) == identity(later)
    and any verdict in verdicts { verdict is :new_place(_, place) and place == later }
}

spec fn are_in_facts(keys: Set<Text>, draft: Draft) -> Bool {
  opaque
  every key in keys {
    any name in facts.place_names(draft) { name_key(name) == key }
  }
}

spec fn is_about(row: Row, draft: Draft, subject: Subject) -> Bool {
  is_for(row, draft) and subject_of(row) == some(subject)
}

// What a good row changes.
spec fn target(verdict: Verdict) -> Subject? {
  match verdict {
    :refused(_) | :nothing_new => none
    :new_wording(topic, _) => :passage(topic)
    :new_place(key, _) => :place(key)
  }
}

spec fn have_different_targets(verdicts: [Verdict]) -> Bool {
  every later in 0..verdicts.size {
    every earlier in 0..later {
      target(verdicts[later]) is none or target(verdicts[earlier]) != target(verdicts[later])
    }
  }
}

// Whether any two good rows with the same two names are alike.
spec fn agree_on_places(verdicts: [Verdict]) -> Bool {
  every one in verdicts {
    every other in verdicts {
      if one is :new_place(_, ours)
          and other is :new_place(_, theirs)
          and identity(ours) == identity(theirs) {
        ours == theirs
      }
    }
  }
}
