// Decides whether a draft may be published, and lists what's in the way.
import ./bilingual { Language, Pair }
import ./comparison
import ./compose { Paragraph }
import ./draft { Draft, Fact, Field, Topic }
import ./facts { Fault, Value }
import ./mentions
import ./mismatch { Mismatch }
import ./passage { Status }
import ./short_notice { ShortNotice }
import ./tables { Tables }

pub type Problem =
  | fact(Fact, List<Fault>)
  | unreviewed(Topic, Status)
  | left_out(Field)
  | mismatch(Paragraph, List<Mismatch>)
  | control_character(Paragraph)

// Notices that may be published. Only `approve` makes one, and it can't be kept for later.
pub check Approved { paragraphs: List<Paragraph>, pub readonly short: ShortNotice? }

// Whether both languages state the same dates, numbers and places. That covers times, as these
// show:
// - `comparison.agreement_means_the_same_times`: each time that's found is matched by a time, even
//   if it's inside a listed name.
// - `mentions.agreement_means_the_same_figures`: no figure outside a name was missed, or put in the
//   other half of the day. It's about the words of the text, and not just what was found in them.
pub spec fn is_in_agreement(text: Pair, tables: Tables, reference: Str) -> Bool {
  opaque
  mentions.are_the_same(
    mentions.find(text.welsh, :welsh, tables.lexicon, reference),
    mentions.find(text.english, :english, tables.lexicon, reference),
  )
}

pub fn approve(draft: Draft, tables: Tables) -> Approved? {
  claim (result is not none) == problems(draft, tables).is_empty()
  claim if result is some(approved) {
    identical(approved.paragraphs, compose.paragraphs(draft, tables))
      and approved.short == short_notice.write(draft, tables)
  }

  // Each paragraph is a template, in the Welsh wording for the Welsh and the English for the
  // English.
  claim if result is some(approved) {
    every paragraph in approved.paragraphs {
      any wording in tables.templates { compose.is_filled_from(paragraph, wording, tables.grammar) }
    }
  }

  // All that was entered is in a paragraph, in its own field, and no field states anything else.
  claim if result is some(approved) {
    every field: Field {
      if draft.has_entry(field) {
        any values: List<Value> {
          not values.is_empty()
            and compose.are_entered(values, draft, field, tables)
            and compose.state_just(approved.paragraphs, field, values)
        }
      } else {
        every paragraph in approved.paragraphs { not paragraph.values.has(field) }
      }
    }
  }

  // A template is left out only if one of its fields is blank.
  claim if result is some(approved) {
    every wording in tables.templates {
      if every slot in wording.english.slots { draft.has_entry(slot.field) } {
        any paragraph in approved.paragraphs {
          compose.is_filled_from(paragraph, wording, tables.grammar)
        }
      }
    }
  }

  // No passage is stale, or in one language alone.
  claim if result is not none {
    every topic: Topic { passage.is_fit_to_publish(draft.passage(topic)) }
  }

  // No fact is missing or wrong, so no notice has a preview's placeholder.
  claim if result is not none {
    every fact: Fact { facts.read(draft, fact, tables.places) is not :refused(_) }
  }

  // Each paragraph states the same dates, numbers and places as its partner.
  claim if result is some(approved) {
    every paragraph in approved.paragraphs {
      is_in_agreement(paragraph.text, tables, paragraph.reference())
    }
  }

  // So does each passage by itself, whenever it was reviewed.
  claim if result is not none {
    every topic: Topic {
      if draft.has_entry(:passage(topic)) {
        is_in_agreement(draft.passage(topic).text, tables, reference: "")
      }
    }
  }

  // Agreement ignores order and repeats. This adds that a passage gives its times in the same order
  // in both languages, and as often.
  claim if result is not none {
    every topic: Topic {
      if draft.has_entry(:passage(topic)) {
        mentions.have_times_in_step(draft.passage(topic).text, tables.lexicon)
      }
    }
  }

  if not problems(draft, tables).is_empty() { return none }

  // With no problems, each paragraph passed its own check.
  prove every paragraph in compose.paragraphs(draft, tables) {
    paragraph_problem(paragraph, draft, tables) is none
  }

  prove every field in Field.list() {
    omission(draft, field, compose.paragraphs(draft, tables)) is none
  }

  prove every field: Field {
    if compose.paragraphs(draft, tables).any(paragraph => paragraph.values.has(field)) {
      not compose.values_of(draft, field, tables).is_empty()
    }
  }

  prove every field: Field { Field.list().has(field) }

  // Each passage is in a paragraph, so it was checked with that. Saying so steadies the proof.
  prove every topic: Topic {
    if draft.has_entry(:passage(topic)) {
      any paragraph in compose.paragraphs(draft, tables) { paragraph.values.has(:passage(topic)) }
    }
  }

  // No fact is refused, so each field's values are what was entered. This steadies the proof too.
  prove every fact: Fact { facts.read(draft, fact, tables.places) is not :refused(_) }
  prove every field: Field {
    if draft.has_entry(field) {
      compose.are_entered(compose.values_of(draft, field, tables), draft, field, tables)
    } else {
      compose.values_of(draft, field, tables).is_empty()
    }
  }

  Approved {
    paragraphs: compose.paragraphs(draft, tables),
    short: short_notice.write(draft, tables),
  }
}

pub fn Approved.notice(self, language: Language) -> Text {
  claim result == match language {
    :welsh => @paragraphs.map(paragraph => paragraph.text.welsh + "\n").join("\n")
    :english => @paragraphs.map(paragraph => paragraph.text.english + "\n").join("\n")
  }

  @paragraphs.map(paragraph => "{paragraph.text.side(language)}\n").join("\n")
}

pub fn problems(draft: Draft, tables: Tables) -> List<Problem> {
  paragraphs = compose.paragraphs(draft, tables)
  fact_problems(draft, tables)
    + Topic.all.filter_map(topic => passage_problem(draft, topic))
    + Field.list().filter_map(field => omission(draft, field, paragraphs))
    + paragraphs.filter_map(paragraph => paragraph_problem(paragraph, draft, tables))
}

pub fn fact_problems(draft: Draft, tables: Tables) -> List<Problem> {
  Fact.all.filter_map(fact => fact_problem(draft, fact, tables))
}

fn fact_problem(draft: Draft, fact: Fact, tables: Tables) -> Problem? {
  :refused(faults) = facts.read(draft, fact, tables.places) else return none
  :fact(fact, faults)
}

fn passage_problem(draft: Draft, topic: Topic) -> Problem? {
  written = draft.passage(topic)
  if written.needs_translator() { :unreviewed(topic, written.status()) } else { none }
}

fn omission(draft: Draft, field: Field, paragraphs: [Paragraph]) -> Problem? {
  is_shown = paragraphs.any(paragraph => paragraph.values.has(field))
  if draft.has_entry(field) and not is_shown { :left_out(field) } else { none }
}

// This reads the finished text, so it covers the templates' own wording as well as free text.
fn paragraph_problem(paragraph: Paragraph, draft: Draft, tables: Tables) -> Problem? {
  claim if result is none {
    is_in_agreement(paragraph.text, tables, paragraph.reference())
  }

  claim if result is none {
    every topic: Topic {
      if paragraph.values.has(:passage(topic)) {
        is_in_agreement(draft.passage(topic).text, tables, reference: "")
          and mentions.have_times_in_step(draft.passage(topic).text, tables.lexicon)
      }
    }
  }

  mismatches = comparison.mismatches(paragraph.text, tables.lexicon, paragraph.reference())
  if not mismatches.is_empty() { return :mismatch(paragraph, mismatches) }

  // The rest of a paragraph can state what a passage lacks, which would hide the difference.
  for topic in Topic.all {
    if not paragraph.values.has(:passage(topic)) { continue }
    own = comparison.passage_mismatches(draft.passage(topic).text, tables.lexicon)
    if not own.is_empty() { return :mismatch(paragraph, own) }
  }

  if Language.all.any(language => has_control_character(paragraph.text.side(language))) {
    return :control_character(paragraph)
  }

  none
}

// Some of these can hide text, or show a number backward.
pub fn has_control_character(text: Str) -> Bool {
  text.chars.any(char => char.is_unsafe_to_print() and char is not '\n' | '\t')
}

pub fn Problem.subject(self) -> Str {
  match self {
    :fact(fact, _) => fact.title
    :unreviewed(topic, _) => topic.title
    :left_out(field) => field.title()
    :mismatch(paragraph, _) | :control_character(paragraph) => paragraph.name
  }
}

pub fn Problem.describe(self) -> Text {
  match self {
    :fact(_, faults) => faults.map(fault => fault.describe()).join("; ")
    :unreviewed(_, status) => status.describe()
    :left_out(_) => "would be left out, as no template that can be filled has a field for it"
    :mismatch(_, mismatches) => mismatch.describe(mismatches)
    :control_character(_) => "has a control character, so it needs to be typed again"
  }
}
