// Decides which rows of the translator's reply can be taken, and what the draft would then be.
part answer_rules

import unicode
import ./approval
import ./bilingual { Language, Pair, is_blank }
import ./comparison
import ./draft { Draft, Fact, Topic }
import ./facts
import ./mismatch { Mismatch }
import ./own_places { Versions, identity, is_only_answer }
import ./places { OwnPlace, Places, name_key }
import ./tables { Tables }
import ./words
import ./worksheet { Row, with_plain_lines }

pub type Refusal =
  | other_closure
  | unknown_item
  | blank(Language)
  | control_character(Language)
  | repeated
  | changed_since_sent
  | sent_two_names
  | bad_name(Text)
  | bad_fixed
  | neither_name
  | not_in_facts
  | listed_already

pub type Verdict =
  | refused(Refusal)
  | nothing_new
  | new_wording(Topic, Pair)
  | new_place(sent_key: Text, place: OwnPlace)

// What a reply would do to a draft. Making one changes nothing, so it can be shown first.
pub type Preview {
  pub readonly rows: List<Row>,
  // There's one for each row.
  pub readonly verdicts: List<Verdict>,
  pub readonly before: Draft,
  pub readonly after: Draft,
  // How each passage's languages would then differ.
  pub readonly mismatches: Map<Topic, List<Mismatch>>,
  replaced: Map<OwnPlace, List<OwnPlace>>,
}
  // No review is recorded or lost, and no fact changes.
  claim every topic: Topic {
    @after.passage(topic).reviewed == @before.passage(topic).reviewed
  }
  claim every fact: Fact { @after.fact(fact) == @before.fact(fact) }

  // A passage is replaced only by a row's answer, and only if it still reads as that row sent it.
  claim every topic: Topic {
    @after.passage(topic).text == @before.passage(topic).text
      or any row in @rows { may_replace(row, @before, topic, @after.passage(topic).text) }
  }

  // Every good row is kept just as it's shown, and nothing changes but what it corrects.
  claim every verdict in @verdicts { is_kept(verdict, @after) }
  claim changes_only(@verdicts, @before, @after)

  // No earlier answer is left to override a place that's taken.
  claim every verdict in @verdicts {
    if verdict is :new_place(_, place) { is_only_answer(place, @after.own_places) }
  }

// What a row answers.
type Subject = passage(Topic) | place(sent_key: Text)

// What has to be known of the whole reply, and of the draft, to judge one row.
type Survey {
  row_counts: Map<Subject, Int>,
  in_reply: Versions,
  in_draft: Versions,
  keys_in_facts: Set<Text>,
}

pub fn preview(rows: [Row], draft: Draft, shared_tables: Tables) -> Preview {
  claim result.rows == rows and result.before == draft and result.verdicts.size == rows.size
  claim every at, verdict in result.verdicts {
    if verdict is :new_place(key, place) {
      may_add(rows[at], draft, shared_tables.places, key, place)
    }
  }

  survey = Survey.new(rows, draft)
  verdicts = rows.map(row => judge(row, survey, draft, shared_tables.places))
  (after, replaced) = with_answers(draft, verdicts)
  known = shared_tables.with_places(after.own_places.values()).lexicon
  mismatches = Map.of(Topic.all, topic => {
    (topic, comparison.passage_mismatches(after.passage(topic).text, known))
  })

  Preview { rows, verdicts, before: draft, after, mismatches, replaced }
}

pub fn Preview.good_count(self) -> Size {
  @verdicts.count(verdict => verdict is not :refused(_) | :nothing_new)
}

// The different answers that a good row's place would replace.
pub fn Preview.replaced_by(self, place: OwnPlace) -> [OwnPlace] { @replaced.get(place) else [] }

fn Survey.new(rows: [Row], draft: Draft) -> Survey {
  claim every subject: Subject {
    (result.row_counts.get(subject) else 0) == rows.count(row => is_about(row, draft, subject))
  }

  claim are_in_facts(result.keys_in_facts, draft)

  var row_counts = Map<Subject, Int>(), answered = List<OwnPlace>()
  for at, row in rows {
    invariant every subject: Subject {
      (row_counts.get(subject) else 0)
        == rows[..at].count(earlier => is_about(earlier, draft, subject))
    }

    if not is_for(row, draft) { continue }
    subject = subject_of(row) else continue
    row_counts.increment(subject)
    if subject is :place(_) {
      place = read_place(row) catch _ { continue }  // `judge` gives the reason.
      answered.push(place)
    }
  }

  Survey {
    row_counts,
    in_reply: Versions.new(answered),
    in_draft: Versions.new(draft.own_places.values()),
    keys_in_facts: Set.of(facts.place_names(draft).map(name => name_key(name))),
  }
}

fn judge(row: Row, survey: Survey, draft: Draft, shared_places: Places) -> Verdict {
  claim if result is :new_wording(topic, text) { may_replace(row, draft, topic, text) }
  claim if result is :new_place(key, place) and are_in_facts(survey.keys_in_facts, draft) {
    may_add(row, draft, shared_places, key, place)
  }

  claim if result is :new_place(_, place) { survey.in_reply.of(place) == [place] }
  claim if target(result) is some(subject) {
    is_about(row, draft, subject) and survey.row_counts.get(subject) == some(1)
  }

  if not is_for(row, draft) { return :refused(:other_closure) }
  subject = subject_of(row) else return :refused(:unknown_item)
  for language in Language.all {
    answer = row.answer.side(language)
    if is_blank(answer) { return :refused(:blank(language)) }
    if approval.has_control_character(answer) { return :refused(:control_character(language)) }
  }

  if survey.row_counts.get(subject) != 1 { return :refused(:repeated) }
  match subject {
    :passage(topic) => judge_passage(row, topic, draft.passage(topic).text)
    :place(sent_key) => judge_place(row, sent_key, survey, draft, shared_places)
  }
}

fn is_for(row: Row, draft: Draft) -> Bool {
  unicode.trim(row.reference) == unicode.trim(draft.reference)
}

fn subject_of(row: Row) -> Subject? {
  item = row.item.trim()
  if item == worksheet.place_item { return :place(name_key(row.sent.english)) }
  :passage(try Topic.from_name(item))
}

fn judge_passage(row: Row, topic: Topic, present: Pair) -> Verdict {
  if reads_as(present, row.answer) { return :nothing_new }
  if not reads_as(present, row.sent) { return :refused(:changed_since_sent) }
  :new_wording(topic, row.answer)
}

fn reads_as(text: Pair, other: Pair) -> Bool {
  with_plain_lines(text.welsh) == with_plain_lines(other.welsh)
    and with_plain_lines(text.english) == with_plain_lines(other.english)
}

fn judge_place(
  row: Row,
  sent_key: Str,
  survey: Survey,
  draft: Draft,
  shared_places: Places,
) -> Verdict {
  place = read_place(row) catch why { return :refused(why) }
  if survey.in_reply.of(place) != [place] { return :refused(:repeated) }
  corrects_another = survey.in_draft.of(place).any(other => other != place)
  if draft.own_places.get(sent_key) == place and not corrects_another { return :nothing_new }
  if not survey.keys_in_facts.has(sent_key) { return :refused(:not_in_facts) }
  if shared_places.look_up(row.sent.english) is not :unlisted { return :refused(:listed_already) }
  :new_place(sent_key: sent_key, place: place)
}

fn read_place(row: Row) -> OwnPlace {
  sent_key = name_key(row.sent.english)
  if name_key(row.sent.welsh) != sent_key { fail Refusal.sent_two_names }
  name = tables.read_place(
    words.visible(row.answer.english),
    words.visible(row.answer.welsh),
  ) catch e {
    fail Refusal.bad_name(e.message)
  }

  if name_key(name.english) != sent_key and name_key(name.welsh) != sent_key {
    fail Refusal.neither_name
  }

  is_fixed = unicode.trim(row.fixed).equals_no_case_ascii("yes")
  if not is_fixed and not is_blank(row.fixed) { fail Refusal.bad_fixed }
  OwnPlace { name, is_fixed }
}

// Returns the draft with every good row in it, and the earlier answers that each place replaces.
fn with_answers(draft: Draft, verdicts: [Verdict]) -> (Draft, Map<OwnPlace, List<OwnPlace>>) {
  proved require have_different_targets(verdicts), agree_on_places(verdicts)
  claim every topic: Topic {
    result.0.passage(topic).reviewed == draft.passage(topic).reviewed
  }

  claim every fact: Fact { result.0.fact(fact) == draft.fact(fact) }
  claim every verdict in verdicts { is_kept(verdict, result.0) }
  claim changes_only(verdicts, draft, result.0)
  claim every verdict in verdicts {
    if verdict is :new_place(_, place) { is_only_answer(place, result.0.own_places) }
  }

  var after = draft, taken = Map<Text, OwnPlace>()
  for at, verdict in verdicts {
    invariant every earlier in verdicts[..at] {
      is_kept(earlier, Draft { ..after, own_places: taken })
    }

    invariant changes_only(verdicts, draft, after)
    invariant every key, place in taken { verdicts.has(:new_place(sent_key: key, place: place)) }

    match verdict {
      :refused(_) | :nothing_new => {}
      :new_wording(topic, text) => {
        after.passage(topic).write(:welsh, text.welsh)
        after.passage(topic).write(:english, text.english)
      }
      :new_place(sent_key, place) => taken[sent_key] = place
    }
  }

  updated = own_places.update(draft.own_places, taken)
  after.own_places = updated.answers
  (after, updated.replaced)
}

pub fn Refusal.describe(self) -> Text {
  match self {
    :other_closure => "its reference isn't this closure's"
    :unknown_item => "its item isn't reason, access, other or place"
    :blank(language) => "the {language.title} answer is blank"
    :control_character(language) => "the {language.title} answer has a control character"
    :repeated => "another row is for the same passage or place"
    :changed_since_sent => "the passage has changed since it was sent"
    :sent_two_names => "its two sent cells have different names"
    :bad_name(reason) => reason
    :bad_fixed => "fixed has to be yes or blank"
    :neither_name => "neither answer is the name that was sent"
    :not_in_facts => "the facts don't give that name"
    :listed_already => "the tables list that name already"
  }
}
