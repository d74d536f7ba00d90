// The two languages, and text that exists in both.
import json { Json }
import unicode

pub table Language | title: Str {
  welsh            | "Welsh"
  english          | "English"
}

pub table Language.other(self) -> Language {
  :welsh   => :english
  :english => :welsh
}

pub data Pair { welsh: Text = "", english: Text = "" }

pub Pair is Json

pub fn Pair.same(text: Str) -> Pair { Pair { welsh: text, english: text } }

pub fn Pair.side(self, language: Language) -> edit Text {
  match language {
    :welsh => @welsh
    :english => @english
  }
}

// Other claims name a language's text by `side`, as the code does.
pub proof fn each_language_has_its_own_side(pair: Pair) {
  claim pair.side(:welsh) == pair.welsh and pair.side(:english) == pair.english
}

// Whether there's nothing to see. A paste can leave a zero-width space in a box that looks empty.
pub fn is_blank(text: Str) -> Bool {
  text.chars.all(char => char.is_space() or unicode.is_default_ignorable(char))
}
