// The short list of what still needs a translator, and the sheet on which to answer it.
import unicode
import ./approval { Problem }
import ./bilingual { Language, Pair, is_blank }
import ./comparison
import ./compose { Paragraph }
import ./draft { Draft, Topic }
import ./mismatch { Mismatch }
import ./passage { Passage }
import ./places
import ./tables { Sheet, Tables }
import ./worksheet { Row }

// The names of the translator's files, in the closure's folder.
pub const list_file = "for-translator.txt"
pub const sheet_file = "for-translator.csv"
pub const reply_file = "from-translator.csv"

pub type Request =
  | passage(Topic)
  | place(Text)
  // A finished paragraph whose languages disagree.
  | paragraph(Paragraph, List<Mismatch>)

pub fn requests(draft: Draft, tables: Tables) -> List<Request> {
  // A passage is listed exactly when it's stale, or written in one language alone.
  claim every topic: Topic {
    result.has(:passage(topic)) == not passage.is_fit_to_publish(draft.passage(topic))
  }

  // A place is listed whenever it blocks publication by not being in the list of places.
  claim every problem in approval.problems(draft, tables) {
    if problem is :fact(_, faults) {
      every fault in faults {
        if fault is :unlisted(name) { result.has(:place(name)) }
      }
    }
  }

  waiting = Topic.all.filter(topic => draft.passage(topic).needs_translator())
  problems = approval.problems(draft, tables)
  waiting.map(topic => Request.passage(topic))
    + unlisted_places(problems).map(name => Request.place(name))
    + problems.filter_map(problem => disagreement(problem, waiting))
}

// Each spelling of each name that the facts give and the tables lack, in the order of the facts.
fn unlisted_places(problems: [Problem]) -> List<Text> {
  claim every problem in problems {
    if problem is :fact(_, faults) {
      every fault in faults {
        if fault is :unlisted(name) { result.has(name) }
      }
    }
  }

  Set.of(problems.flat_map(problem => unlisted_in(problem))).keys()
}

fn unlisted_in(problem: Problem) -> List<Text> {
  claim if problem is :fact(_, all) {
    every fault in all {
      if fault is :unlisted(name) { result.has(name) }
    }
  }

  :fact(_, faults) = problem else return []
  faults.filter_map(fault => if fault is :unlisted(name) { name } else { none })
}

// A passage that's on the list already isn't listed again for its paragraph.
fn disagreement(problem: Problem, waiting: [Topic]) -> Request? {
  :mismatch(paragraph, mismatches) = problem else return none
  if waiting.any(topic => paragraph.values.has(:passage(topic))) { return none }
  :paragraph(paragraph, mismatches)
}

// The sheet has a row for each passage that's waiting, and then for each unlisted place.
pub fn rows(draft: Draft, tables: Tables) -> List<Row> {
  // A passage that's stale, in one language alone or differs is sent with its present wording.
  claim every topic: Topic {
    written = draft.passage(topic)
    if not passage.is_fit_to_publish(written)
        or not comparison.passage_mismatches(written.text, tables.lexicon).is_empty() {
      any row in result {
        row.item == topic.name and row.sent == written.text and row.answer == written.text
      }
    }
  }

  reference = unicode.trim(draft.reference)
  passages = Topic.all.filter(topic => needs_row(draft.passage(topic), tables)).map(topic => {
    text = draft.passage(topic).text
    Row { reference, item: topic.name, sent: text, answer: text }
  })

  names = first_spellings(unlisted_places(approval.fact_problems(draft, tables)))
  passages + names.map(name => {
    Row { reference, item: worksheet.place_item, sent: Pair.same(name) }
  })
}

fn needs_row(written: Passage, tables: Tables) -> Bool {
  written.needs_translator()
    or not comparison.passage_mismatches(written.text, tables.lexicon).is_empty()
}

// Only a name's first spelling is sent, since two rows for one place would both be refused.
fn first_spellings(names: [Text]) -> List<Text> {
  var by_key = Map<Text, Text>()
  for name in names { _ = by_key.get_or_insert(places.name_key(name), name) }
  by_key.values()
}

// The list as a page that can be sent to a translator.
pub fn list(draft: Draft, tables: Tables) -> Text {
  items = requests(draft, tables).map(request => describe(request, draft, tables))
  var page = "For the translator: road closure {draft.reference}".trim() + "\n"
  if items.is_empty() { page.add("\nNothing needs a translator.\n") }
  for index, item in items { page.add("\n{index + 1}. {item}") }
  page
}

fn describe(request: Request, draft: Draft, tables: Tables) -> Text {
  match request {
    :passage(topic) => describe_passage(topic, draft, tables)
    :place(name) => "Place name: add '{name}' to {Sheet.places.file_name()}, in both languages.\n"
    :paragraph(paragraph, mismatches) => {
      "{paragraph.name}: {mismatch.describe(mismatches)}.\n{quote_both(paragraph.text)}"
    }
  }
}

fn describe_passage(topic: Topic, draft: Draft, tables: Tables) -> Text {
  written = draft.passage(topic)
  var item = "{topic.title}: {written.status().describe()}.\n{quote_both(written.text)}"
  for language in Language.all {
    earlier = written.reviewed.side(language)
    if earlier != written.text.side(language) { item.add(quote("{language.title} was", earlier)) }
  }

  mismatches = comparison.passage_mismatches(written.text, tables.lexicon)
  if written.status() is not :missing(_) { item.add(quote("Note", mismatch.describe(mismatches))) }
  item
}

fn quote_both(text: Pair) -> Text {
  Language.all.map(language => quote(language.title, text.side(language))).join("")
}

fn quote(label: Str, text: Str) -> Text {
  if is_blank(text) { return "" }
  start = "   {label}:".pad_end(16)
  "{start}{text.trim().lines().join("\n" + " ".repeat(start.size))}\n"
}
