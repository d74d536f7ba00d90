// All that an officer has entered for one closure, just as it was typed.
import json { Json }
import ./bilingual { is_blank }
import ./passage { Passage }
import ./places { OwnPlace }

pub table Fact | title: Str    | is_required: Bool | hint: Str {
  reference    | "Reference"   | true              | "such as 2027/014"
  streets      | "Streets"     | true              | "the streets to be closed, with commas between"
  town         | "Town"        | true              | "the town or village"
  start_date   | "First day"   | true              | "such as 5/4/2027"
  end_date     | "Last day"    | true              | "such as 9/4/2027"
  start_time   | "Daily from"  | false             | "such as 09:30, or blank for all day"
  end_time     | "Daily until" | false             | "such as 15:30, or blank for all day"
  diversions   | "Diversions"  | false             | "optional: a line for each route, with commas between streets"
  phone        | "Phone"       | false             | "optional"
}

pub table Topic | title: Str {
  reason        | "Reason"
  access        | "Access"
  other         | "Other information"
}

// Anything that a template can ask for.
pub type Field = fact(Fact) | passage(Topic)

pub fn Field.list() -> List<Field> {
  Fact.all.map(fact => Field.fact(fact)) + Topic.all.map(topic => Field.passage(topic))
}

pub spec fn Field.name(self) -> Str {
  match self {
    :fact(fact) => fact.name
    :passage(topic) => topic.name
  }
}

pub fn Field.named(name: Str) -> Field? {
  claim if result is some(field) { field.name() == name }

  if Fact.from_name(name) is some(fact) { :fact(fact) } else { :passage(try Topic.from_name(name)) }
}

pub fn Field.title(self) -> Str {
  match self {
    :fact(fact) => fact.title
    :passage(topic) => topic.title
  }
}

pub data Draft {
  reference: Text = "",
  streets: Text = "",
  town: Text = "",
  start_date: Text = "",
  end_date: Text = "",
  start_time: Text = "",
  end_time: Text = "",
  diversions: Text = "",
  phone: Text = "",
  reason: Passage = Passage.new(),
  access: Passage = Passage.new(),
  other: Passage = Passage.new(),
  // The translator's answers, by sent key, which own_places.stet explains.
  own_places: Map<Text, OwnPlace> = Map(),
}

pub Draft is Json { is_saved = true }

pub fn Draft.fact(self, fact: Fact) -> edit Text {
  match fact {
    :reference => @reference
    :streets => @streets
    :town => @town
    :start_date => @start_date
    :end_date => @end_date
    :start_time => @start_time
    :end_time => @end_time
    :diversions => @diversions
    :phone => @phone
  }
}

pub fn Draft.passage(self, topic: Topic) -> edit Passage {
  match topic {
    :reason => @reason
    :access => @access
    :other => @other
  }
}

// Other claims name an entry by `fact` or `passage`, as the code does.
pub proof fn each_field_has_its_own_entry(draft: Draft) {
  claim draft.fact(:reference) == draft.reference and draft.fact(:phone) == draft.phone
  claim draft.fact(:streets) == draft.streets and draft.fact(:town) == draft.town
  claim draft.fact(:start_date) == draft.start_date and draft.fact(:end_date) == draft.end_date
  claim draft.fact(:start_time) == draft.start_time and draft.fact(:end_time) == draft.end_time
  claim draft.fact(:diversions) == draft.diversions and draft.passage(:reason) == draft.reason
  claim draft.passage(:access) == draft.access and draft.passage(:other) == draft.other
}

pub fn Draft.has_entry(self, field: Field) -> Bool {
  match field {
    :fact(fact) => not is_blank(@fact(fact))
    :passage(topic) => @passage(topic).status() is not :unused
  }
}
