// All that an officer has entered for one closure, just as it was typed.
import json { Json }
import ./passage { Passage }

pub table Topic | title: Str {
  reason        | "Reason"
  access        | "Access"
  other         | "Other information"
}

pub data Draft {
  reason: Passage = Passage.new(),
  access: Passage = Passage.new(),
  other: Passage = Passage.new(),
}

pub Draft is Json { is_saved = true }

pub fn Draft.passage(self, topic: Topic) -> edit Passage {
  match topic {
    :reason => @reason
    :access => @access
    :other => @other
  }
}
