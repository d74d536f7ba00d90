// The state of the form, and what the officer can do to it. It knows nothing of the screen.
import ./answers { Preview }
import ./approval { Problem }
import ./bilingual { Pair }
import ./comparison
import ./draft { Draft, Fact, Topic }
import ./lexicon { Lexicon }
import ./places { Places }

pub table Page | title: Str {
  facts        | "Facts"
  text         | "Free text"
  notices      | "Notices"
  to_do        | "To do"
}

// A preview is frozen because it can be large, and the state is copied at every key.
pub type Dialog = review(Topic) | publish | answers(Frozen<Preview>)

pub data App {
  draft: Draft = Draft {},
  page: Page = :facts,
  dialog: Dialog? = none,
  // Which of the suggested places is highlighted.
  suggestion: Size? = none,
  // The answer to the last key, if it needs one.
  message: Text = "",
  // Why the last save failed, if it did.
  save_error: Text? = none,
}

pub fn App.next_page(edit self) { @page = Page.all[(Int(@page) + 1) % Page.all.size] }

// Puts the place where the last name in the field was.
pub fn App.choose_place(edit self, fact: Fact, place: Pair, listed: Places) {
  @draft.fact(fact) = places.split_last_name(@draft.fact(fact)).0 + listed.unique_name(place)
  @suggestion = none
}

pub fn App.start_review(edit self, topic: Topic, known: Lexicon) {
  passage = @draft.passage(topic)
  match passage.status() {
    :unused => @message = "There's nothing to review."
    :reviewed => @message = "That passage is already reviewed."
    :missing(language) => @message = "Write the {language.title} first."
    :stale(_) | :both_edited => if comparison.passage_mismatches(passage.text, known).is_empty() {
      @dialog = :review(topic)
    } else {
      @message = "Make the dates, numbers and places agree first."
    }
  }
}

pub fn App.confirm_review(edit self, topic: Topic) {
  @dialog = none
  if not @draft.passage(topic).review() {
    panic("a review only starts with both languages written")
  }
}

pub fn App.take_answers(edit self, shown: Preview) {
  // The draft becomes what was shown, and was what that was worked out from.
  claim old @draft == shown.before and @draft == shown.after

  if @draft != shown.before { panic("nothing can be typed while the answers are shown") }
  @draft = shown.after
  @dialog = none
  @message = "Took {shown.good_count().with_noun("answer", "answers")}."
}

pub fn App.start_publishing(edit self, problems: [Problem]) {
  if problems.is_empty() {
    @dialog = :publish
  } else {
    @page = :to_do
    @message = "Nothing can be published until these are done."
  }
}
