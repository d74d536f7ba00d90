// Free text in both languages, and whether its translation has gone stale.
import json { Json }
import ./bilingual { Language, Pair, is_blank }

// A passage keeps the wording that was last reviewed, and not a flag. So there's no way to change
// its text, even by editing the saved file, that leaves it looking reviewed.
pub type Passage { pub readonly text: Pair = Pair {}, pub readonly reviewed: Pair = Pair {} }

pub Passage is Json

pub type Status =
  | unused  // It's blank in both languages.
  | reviewed
  | missing(Language)  // It's written only in the other language.
  | stale(Language)    // The other language has been edited since the review.
  | both_edited

pub fn Passage.new() -> Passage { Passage {} }

pub fn Passage.status(self) -> Status {
  match (is_blank(@text.welsh), is_blank(@text.english)) {
    (true, true) => return :unused
    (true, false) => return :missing(:welsh)
    (false, true) => return :missing(:english)
    (false, false) => {}
  }

  match (@text.welsh != @reviewed.welsh, @text.english != @reviewed.english) {
    (false, false) => :reviewed
    (false, true) => :stale(:welsh)
    (true, false) => :stale(:english)
    (true, true) => :both_edited
  }
}

// Whether both languages are blank, or both are written and read just as they did at the review.
pub spec fn is_fit_to_publish(passage: Passage) -> Bool {
  if is_blank(passage.text.welsh) { return is_blank(passage.text.english) }
  not is_blank(passage.text.english) and passage.text == passage.reviewed
}

pub fn Passage.needs_translator(self) -> Bool {
  claim result == not is_fit_to_publish(self)

  @status() is not :unused | :reviewed
}

pub fn Passage.write(edit self, language: Language, text: Str) {
  claim @text.side(language) == text
  claim @text.side(language.other()) == (old self).text.side(language.other())

  // Editing never counts as a review, and editing reviewed text makes its partner stale.
  claim @reviewed == old @reviewed
  claim if (old self).status() is :reviewed and @text != old @text and not is_blank(text) {
    @status() == :stale(language.other())
  }

  @text.side(language) = text
}

// Records that someone has read the two languages against each other. It returns false, and records
// nothing, if either is blank.
pub fn Passage.review(edit self) -> Bool {
  claim result == (not is_blank(@text.welsh) and not is_blank(@text.english))
  claim @text == old @text
  claim if result { @status() is :reviewed } else { @reviewed == old @reviewed }

  if @status() is :unused | :missing(_) { return false }
  @reviewed = @text
  true
}

pub fn Status.describe(self) -> Text {
  match self {
    :unused => "not used"
    :reviewed => "reviewed"
    :missing(language) => "the {language.title} is missing"
    :stale(language) => "the {language.title} is stale, as the {language.other().title} was edited"
    :both_edited => "both languages were edited, and need a review"
  }
}
