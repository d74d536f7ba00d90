// Decides which rows of the translator's reply can be taken, and what the draft would then be.
import unicode
import ./approval
import ./bilingual { Language, Pair, is_blank }
import ./draft { Draft, Topic }
import ./mentions { Mismatch }
import ./tables { Tables }
import ./worksheet { Row, with_plain_lines }

pub type Refusal =
  | other_closure
  | unknown_item
  | blank(Language)
  | control_character(Language)
  | repeated
  | changed_since_sent

pub type Verdict = refused(Refusal) | nothing_new | new_wording(Topic, Pair)

// What a reply would do to a draft. Making one changes nothing, so it can be shown first.
pub type Preview {
  pub readonly rows: List<Row>,
  // There's one for each row.
  pub readonly verdicts: List<Verdict>,
  pub readonly before: Draft,
  pub readonly after: Draft,
  // How each passage's languages would then differ.
  pub readonly mismatches: Map<Topic, List<Mismatch>>,
}

// What a row answers.
type Subject = passage(Topic)

pub fn preview(rows: [Row], given: Draft, shared_tables: Tables) -> Preview {
  verdicts = judge_all(rows, given)
  after = with_answers(given, verdicts)
  known = shared_tables.with_places(after.own_places.values()).lexicon
  mismatches = Map.of(Topic.all, topic => {
    (topic, mentions.passage_mismatches(after.passage(topic).text, known))
  })

  Preview { rows, verdicts, before: given, after, mismatches }
}

pub fn Preview.good_count(self) -> Size {
  @verdicts.count(verdict => verdict is not :refused(_) | :nothing_new)
}

fn judge_all(rows: [Row], given: Draft) -> List<Verdict> {
  var counts = Map<Subject, Int>()
  for row in rows {
    if is_for(row, given) and subject_of(row) is some(subject) { counts.increment(subject) }
  }

  rows.map(row => judge(row, counts, given))
}

// `counts` has the number of rows for each subject.
fn judge(row: Row, counts: Map<Subject, Int>, given: Draft) -> Verdict {
  if not is_for(row, given) { return :refused(:other_closure) }
  subject = subject_of(row) else return :refused(:unknown_item)
  for language in Language.all {
    answer = row.answer.side(language)
    if is_blank(answer) { return :refused(:blank(language)) }
    if approval.has_control_character(answer) { return :refused(:control_character(language)) }
  }

  if counts.get(subject) != 1 { return :refused(:repeated) }
  match subject {
    :passage(topic) => judge_passage(row, topic, given.passage(topic).text)
  }
}

fn is_for(row: Row, given: Draft) -> Bool {
  unicode.trim(row.reference) == unicode.trim(given.reference)
}

fn subject_of(row: Row) -> Subject? { :passage(try Topic.from_name(row.item.trim())) }

fn judge_passage(row: Row, topic: Topic, present: Pair) -> Verdict {
  if reads_as(present, row.answer) { return :nothing_new }
  if not reads_as(present, row.sent) { return :refused(:changed_since_sent) }
  :new_wording(topic, row.answer)
}

fn reads_as(text: Pair, other: Pair) -> Bool {
  with_plain_lines(text.welsh) == with_plain_lines(other.welsh)
    and with_plain_lines(text.english) == with_plain_lines(other.english)
}

fn with_answers(given: Draft, verdicts: [Verdict]) -> Draft {
  var after = given
  for verdict in verdicts {
    match verdict {
      :refused(_) | :nothing_new => {}
      :new_wording(topic, text) => {
        after.passage(topic).write(:welsh, text.welsh)
        after.passage(topic).write(:english, text.english)
      }
    }
  }

  after
}

pub fn Refusal.describe(self) -> Text {
  match self {
    :other_closure => "its reference isn't this closure's"
    :unknown_item => "its item isn't reason, access, other or place"
    :blank(language) => "the {language.title} answer is blank"
    :control_character(language) => "the {language.title} answer has a control character"
    :repeated => "another row is for the same passage or place"
    :changed_since_sent => "the passage has changed since it was sent"
  }
}
