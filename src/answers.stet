// Decides which rows of the translator's reply can be taken, and what the draft would then be.
part answer_rules

import unicode
import ./approval
import ./bilingual { Language, Pair, is_blank }
import ./comparison
import ./draft { Draft, Fact, Topic }
import ./facts
import ./mismatch { Mismatch }
import ./places { OwnPlace, Places, name_key }
import ./tables { Tables }
import ./words
import ./worksheet { Row, with_plain_lines }

pub type Refusal =
  | other_closure
  | unknown_item
  | blank(Language)
  | control_character(Language)
  | repeated
  | changed_since_sent
  | sent_two_names
  | bad_name(Text)
  | bad_fixed
  | neither_name
  | not_in_facts
  | listed_already

pub type Verdict =
  | refused(Refusal)
  | nothing_new
  | new_wording(Topic, Pair)
  | new_place(sent_key: Text, place: OwnPlace)

// What a reply would do to a draft. Making one changes nothing, so it can be shown first.
pub type Preview {
  pub readonly rows: List<Row>,
  // There's one for each row.
  pub readonly verdicts: List<Verdict>,
  pub readonly before: Draft,
  pub readonly after: Draft,
  // How each passage's languages would then differ.
  pub readonly mismatches: Map<Topic, List<Mismatch>>,
}
  // No review is recorded or lost, and no fact changes.
  claim every topic: Topic {
    @after.passage(topic).reviewed == @before.passage(topic).reviewed
  }
  claim every fact: Fact { @after.fact(fact) == @before.fact(fact) }

  // A passage is replaced only by a row's answer, and only if it still reads as that row sent it.
  claim every topic: Topic {
    @after.passage(topic).text == @before.passage(topic).text
      or any row in @rows { may_replace(row, @before, topic, @after.passage(topic).text) }
  }

  // Every good row is kept just as it's shown, and nothing changes but what it corrects.
  claim every verdict in @verdicts { is_kept(verdict, @after) }
  claim changes_only(@verdicts, @before, @after)

  // No earlier answer is left to override a place that's taken.
  claim every verdict in @verdicts {
    if verdict is :new_place(_, place) { is_only_answer(place, @after.own_places) }
  }

// What a row answers.
type Subject = passage(Topic) | place(sent_key: Text)

// What has to be known of the whole reply, and of the facts, to judge one row.
type Survey {
  row_counts: Map<Subject, Int> = Map(),
  // The different answers for each place. The facts can give a place by both of its names, and then
  // it has a row for each.
  versions: Map<Text, List<OwnPlace>> = Map(),
  // The answers that the draft has for each place.
  earlier: Map<Text, List<OwnPlace>>,
  keys_in_facts: Set<Text>,
}

pub fn preview(rows: [Row], given: Draft, shared_tables: Tables) -> Preview {
  claim result.rows == rows and result.before == given and result.verdicts.size == rows.size
  claim every at, verdict in result.verdicts {
    if verdict is :new_place(key, place) {
      may_add(rows[at], given, shared_tables.places, key, place)
    }
  }

  survey = Survey.new(rows, given)
  verdicts = rows.map(row => judge(row, survey, given, shared_tables.places))
  after = with_answers(given, verdicts)
  known = shared_tables.with_places(after.own_places.values()).lexicon
  mismatches = Map.of(Topic.all, topic => {
    (topic, comparison.passage_mismatches(after.passage(topic).text, known))
  })

  Preview { rows, verdicts, before: given, after, mismatches }
}

pub fn Preview.good_count(self) -> Size {
  @verdicts.count(verdict => verdict is not :refused(_) | :nothing_new)
}

// The different answers that a good row's place would replace.
pub fn Preview.replaced_by(self, place: OwnPlace) -> List<OwnPlace> {
  Set.of(@before.own_places.filter_map((key, earlier) => {
    if @after.own_places.get(key) == place { earlier } else { none }
  })).keys()
}

fn Survey.new(rows: [Row], given: Draft) -> Survey {
  claim every subject: Subject {
    (result.row_counts.get(subject) else 0) == rows.count(row => is_about(row, given, subject))
  }

  claim are_in_facts(result.keys_in_facts, given)

  var survey = Survey {
    earlier: given.own_places.values().group_by(place => identity(place)),
    keys_in_facts: Set.of(facts.place_names(given).map(name => name_key(name))),
  }

  for at, row in rows {
    invariant every subject: Subject {
      (survey.row_counts.get(subject) else 0)
        == rows[..at].count(earlier => is_about(earlier, given, subject))
    }

    if not is_for(row, given) { continue }
    subject = subject_of(row) else continue
    survey.row_counts.increment(subject)
    if subject is :place(_) {
      place = read_place(row) catch _ { continue }  // `judge` gives the reason.
      survey.versions.get_or_insert(identity(place), []).push_unique(place)
    }
  }

  survey
}

// The list of places takes two pairs of names for one place if they have the same key.
fn identity(place: OwnPlace) -> Text { name_key(places.full_name(place.name)) }

fn judge(row: Row, survey: Survey, given: Draft, listed: Places) -> Verdict {
  claim if result is :new_wording(topic, text) { may_replace(row, given, topic, text) }
  claim if result is :new_place(key, place) and are_in_facts(survey.keys_in_facts, given) {
    may_add(row, given, listed, key, place)
  }

  claim if result is :new_place(_, place) { survey.versions.get(identity(place)) == some([place]) }
  claim if target(result) is some(subject) {
    is_about(row, given, subject) and survey.row_counts.get(subject) == some(1)
  }

  if not is_for(row, given) { return :refused(:other_closure) }
  subject = subject_of(row) else return :refused(:unknown_item)
  for language in Language.all {
    answer = row.answer.side(language)
    if is_blank(answer) { return :refused(:blank(language)) }
    if approval.has_control_character(answer) { return :refused(:control_character(language)) }
  }

  if survey.row_counts.get(subject) != 1 { return :refused(:repeated) }
  match subject {
    :passage(topic) => judge_passage(row, topic, given.passage(topic).text)
    :place(sent_key) => judge_place(row, sent_key, survey, given, listed)
  }
}

fn is_for(row: Row, given: Draft) -> Bool {
  unicode.trim(row.reference) == unicode.trim(given.reference)
}

fn subject_of(row: Row) -> Subject? {
  item = row.item.trim()
  if item == worksheet.place_item { return :place(name_key(row.sent.english)) }
  :passage(try Topic.from_name(item))
}

fn judge_passage(row: Row, topic: Topic, present: Pair) -> Verdict {
  if reads_as(present, row.answer) { return :nothing_new }
  if not reads_as(present, row.sent) { return :refused(:changed_since_sent) }
  :new_wording(topic, row.answer)
}

fn reads_as(text: Pair, other: Pair) -> Bool {
  with_plain_lines(text.welsh) == with_plain_lines(other.welsh)
    and with_plain_lines(text.english) == with_plain_lines(other.english)
}

fn judge_place(row: Row, sent_key: Str, survey: Survey, given: Draft, listed: Places) -> Verdict {
  place = read_place(row) catch why { return :refused(why) }
  if survey.versions.get(identity(place)) != some([place]) { return :refused(:repeated) }
  corrects_another = (survey.earlier.get(identity(place)) else []).any(other => other != place)
  if given.own_places.get(sent_key) == place and not corrects_another { return :nothing_new }
  if not survey.keys_in_facts.has(sent_key) { return :refused(:not_in_facts) }
  if listed.look_up(row.sent.english) is not :unlisted { return :refused(:listed_already) }
  :new_place(sent_key: sent_key, place: place)
}

fn read_place(row: Row) -> OwnPlace {
  sent_key = name_key(row.sent.english)
  if name_key(row.sent.welsh) != sent_key { fail Refusal.sent_two_names }
  name = tables.read_place(
    words.visible(row.answer.english),
    words.visible(row.answer.welsh),
  ) catch e {
    fail Refusal.bad_name(e.message)
  }

  if name_key(name.english) != sent_key and name_key(name.welsh) != sent_key {
    fail Refusal.neither_name
  }

  is_fixed = unicode.trim(row.fixed).equals_no_case_ascii("yes")
  if not is_fixed and not is_blank(row.fixed) { fail Refusal.bad_fixed }
  OwnPlace { name, is_fixed }
}

fn with_answers(given: Draft, verdicts: [Verdict]) -> Draft {
  proved require have_different_targets(verdicts), agree_on_places(verdicts)
  claim every topic: Topic {
    result.passage(topic).reviewed == given.passage(topic).reviewed
  }

  claim every fact: Fact { result.fact(fact) == given.fact(fact) }
  claim every verdict in verdicts { is_kept(verdict, result) }
  claim changes_only(verdicts, given, result)
  claim every verdict in verdicts {
    if verdict is :new_place(_, place) { is_only_answer(place, result.own_places) }
  }

  var after = Draft { ..given, own_places: corrected(given.own_places, verdicts) }
  for at, verdict in verdicts {
    invariant every topic: Topic {
      after.passage(topic).reviewed == given.passage(topic).reviewed
    }

    invariant every fact: Fact { after.fact(fact) == given.fact(fact) }
    invariant every earlier in verdicts[..at] { is_kept(earlier, after) }
    invariant changes_only(verdicts, given, after)
    invariant every each in verdicts {
      if each is :new_place(_, place) { is_only_answer(place, after.own_places) }
    }

    match verdict {
      :refused(_) | :nothing_new => {}
      :new_wording(topic, text) => {
        after.passage(topic).write(:welsh, text.welsh)
        after.passage(topic).write(:english, text.english)
      }
      :new_place(sent_key, place) => after.own_places[sent_key] = place
    }
  }

  after
}

// A good row replaces each answer with the same two names, whichever name that was sent under.
fn corrected(earlier: Map<Text, OwnPlace>, verdicts: [Verdict]) -> Map<Text, OwnPlace> {
  proved require agree_on_places(verdicts)
  claim every key: Text {
    result.get(key) == earlier.get(key) or is_corrected(earlier.get(key), result.get(key), verdicts)
  }

  claim every verdict in verdicts {
    if verdict is :new_place(_, place) { is_only_answer(place, result) }
  }

  var taken = Map<Text, OwnPlace>(), all = earlier
  for at, verdict in verdicts {
    invariant every key, place in taken {
      identity(place) == key
        and any each in verdicts { each is :new_place(_, same) and same == place }
    }

    invariant every each in verdicts[..at] {
      if each is :new_place(_, place) { taken.get(identity(place)) == some(place) }
    }

    if verdict is :new_place(_, place) { taken[identity(place)] = place }
  }

  for key, place in earlier {
    invariant every other: Text {
      all.get(other)
        == if earlier.get(other) is some(was) and not _rest.has(other) {
          some(taken.get(identity(was)) else was)
        } else {
          earlier.get(other)
        }
    }

    if taken.get(identity(place)) is some(later) { all[key] = later }
  }

  all
}

pub fn Refusal.describe(self) -> Text {
  match self {
    :other_closure => "its reference isn't this closure's"
    :unknown_item => "its item isn't reason, access, other or place"
    :blank(language) => "the {language.title} answer is blank"
    :control_character(language) => "the {language.title} answer has a control character"
    :repeated => "another row is for the same passage or place"
    :changed_since_sent => "the passage has changed since it was sent"
    :sent_two_names => "its two sent cells have different names"
    :bad_name(reason) => reason
    :bad_fixed => "fixed has to be yes or blank"
    :neither_name => "neither answer is the name that was sent"
    :not_in_facts => "the facts don't give that name"
    :listed_already => "the tables list that name already"
  }
}
