// Decides which rows of the translator's reply can be taken, and what the draft would then be.
import unicode
import ./approval
import ./bilingual { Language, Pair, is_blank }
import ./draft { Draft, Topic }
import ./facts
import ./mentions { Mismatch }
import ./places { OwnPlace, Places, name_key }
import ./tables { Tables }
import ./words
import ./worksheet { Row, with_plain_lines }

pub type Refusal =
  | other_closure
  | unknown_item
  | blank(Language)
  | control_character(Language)
  | repeated
  | changed_since_sent
  | sent_two_names
  | bad_name(Text)
  | bad_fixed
  | neither_name
  | not_in_facts
  | listed_already

pub type Verdict =
  | refused(Refusal)
  | nothing_new
  | new_wording(Topic, Pair)
  | new_place(sent_key: Text, place: OwnPlace)

// What a reply would do to a draft. Making one changes nothing, so it can be shown first.
pub type Preview {
  pub readonly rows: List<Row>,
  // There's one for each row.
  pub readonly verdicts: List<Verdict>,
  pub readonly before: Draft,
  pub readonly after: Draft,
  // How each passage's languages would then differ.
  pub readonly mismatches: Map<Topic, List<Mismatch>>,
}

// What a row answers.
type Subject = passage(Topic) | place(sent_key: Text)

// What has to be known of the whole reply, and of the facts, to judge one row.
type Survey {
  row_counts: Map<Subject, Int> = Map(),
  // The different answers for each place. The facts can give a place by both of its names, and then
  // it has a row for each.
  versions: Map<Text, Set<OwnPlace>> = Map(),
  keys_in_facts: Set<Text>,
}

pub fn preview(rows: [Row], given: Draft, shared_tables: Tables) -> Preview {
  survey = Survey.new(rows, given)
  verdicts = rows.map(row => judge(row, survey, given, shared_tables.places))
  after = with_answers(given, verdicts)
  known = shared_tables.with_places(after.own_places.values()).lexicon
  mismatches = Map.of(Topic.all, topic => {
    (topic, mentions.passage_mismatches(after.passage(topic).text, known))
  })

  Preview { rows, verdicts, before: given, after, mismatches }
}

pub fn Preview.good_count(self) -> Size {
  @verdicts.count(verdict => verdict is not :refused(_) | :nothing_new)
}

fn Survey.new(rows: [Row], given: Draft) -> Survey {
  var survey = Survey {
    keys_in_facts: Set.of(facts.place_names(given).map(name => name_key(name))),
  }

  for row in rows {
    if not is_for(row, given) { continue }
    subject = subject_of(row) else continue
    survey.row_counts.increment(subject)
    if subject is :place(_) {
      place = read_place(row) catch _ { continue }  // `judge` gives the reason.
      survey.versions.get_or_insert(identity(place), Set()).add(place)
    }
  }

  survey
}

// The list of places takes two pairs of names for one place if they have the same key.
fn identity(place: OwnPlace) -> Text { name_key(places.full_name(place.name)) }

fn judge(row: Row, survey: Survey, given: Draft, listed: Places) -> Verdict {
  if not is_for(row, given) { return :refused(:other_closure) }
  subject = subject_of(row) else return :refused(:unknown_item)
  for language in Language.all {
    answer = row.answer.side(language)
    if is_blank(answer) { return :refused(:blank(language)) }
    if approval.has_control_character(answer) { return :refused(:control_character(language)) }
  }

  if survey.row_counts.get(subject) != 1 { return :refused(:repeated) }
  match subject {
    :passage(topic) => judge_passage(row, topic, given.passage(topic).text)
    :place(sent_key) => judge_place(row, sent_key, survey, given, listed)
  }
}

fn is_for(row: Row, given: Draft) -> Bool {
  unicode.trim(row.reference) == unicode.trim(given.reference)
}

fn subject_of(row: Row) -> Subject? {
  item = row.item.trim()
  if item == worksheet.place_item { return :place(name_key(row.sent.english)) }
  :passage(try Topic.from_name(item))
}

fn judge_passage(row: Row, topic: Topic, present: Pair) -> Verdict {
  if reads_as(present, row.answer) { return :nothing_new }
  if not reads_as(present, row.sent) { return :refused(:changed_since_sent) }
  :new_wording(topic, row.answer)
}

fn reads_as(text: Pair, other: Pair) -> Bool {
  with_plain_lines(text.welsh) == with_plain_lines(other.welsh)
    and with_plain_lines(text.english) == with_plain_lines(other.english)
}

fn judge_place(row: Row, sent_key: Str, survey: Survey, given: Draft, listed: Places) -> Verdict {
  place = read_place(row) catch why { return :refused(why) }
  if survey.versions.get(identity(place))?.size != 1 { return :refused(:repeated) }
  if given.own_places.get(sent_key) == place { return :nothing_new }
  if not survey.keys_in_facts.has(sent_key) { return :refused(:not_in_facts) }
  if listed.look_up(row.sent.english) is not :unlisted { return :refused(:listed_already) }
  :new_place(sent_key: sent_key, place: place)
}

fn read_place(row: Row) -> OwnPlace {
  sent_key = name_key(row.sent.english)
  if name_key(row.sent.welsh) != sent_key { fail Refusal.sent_two_names }
  name = tables.read_place(
    words.visible(row.answer.english),
    words.visible(row.answer.welsh),
  ) catch e {
    fail Refusal.bad_name(e.message)
  }

  if name_key(name.english) != sent_key and name_key(name.welsh) != sent_key {
    fail Refusal.neither_name
  }

  is_fixed = unicode.trim(row.fixed).equals_no_case_ascii("yes")
  if not is_fixed and not is_blank(row.fixed) { fail Refusal.bad_fixed }
  OwnPlace { name, is_fixed }
}

fn with_answers(given: Draft, verdicts: [Verdict]) -> Draft {
  var after = given
  for verdict in verdicts {
    match verdict {
      :refused(_) | :nothing_new => {}
      :new_wording(topic, text) => {
        after.passage(topic).write(:welsh, text.welsh)
        after.passage(topic).write(:english, text.english)
      }
      :new_place(sent_key, place) => after.own_places[sent_key] = place
    }
  }

  after
}

pub fn Refusal.describe(self) -> Text {
  match self {
    :other_closure => "its reference isn't this closure's"
    :unknown_item => "its item isn't reason, access, other or place"
    :blank(language) => "the {language.title} answer is blank"
    :control_character(language) => "the {language.title} answer has a control character"
    :repeated => "another row is for the same passage or place"
    :changed_since_sent => "the passage has changed since it was sent"
    :sent_two_names => "its two sent cells have different names"
    :bad_name(reason) => reason
    :bad_fixed => "fixed has to be yes or blank"
    :neither_name => "neither answer is the name that was sent"
    :not_in_facts => "the facts don't give that name"
    :listed_already => "the tables list that name already"
  }
}
