// Fills the templates from a draft. An unfinished draft can be composed too, for a preview.
import unicode
import ./bilingual { Pair }
import ./draft { Draft, Field }
import ./facts { Value }
import ./tables { Tables }
import ./template { Template }

// `name` and `fields` are its template's.
pub data Paragraph { name: Text, fields: Set<Field>, text: Pair }

pub fn paragraphs(given: Draft, supplied: Tables) -> List<Paragraph> {
  values = Map.of(Field.list(), field => (field, values_of(given, field, supplied)))
  supplied.templates.flat_map(wording => choices(wording, values).map(chosen => Paragraph {
    name: wording.name,
    fields: wording.fields(),
    text: wording.fill(chosen, supplied.grammar),
  }))
}

// Returns each way to give the template's fields one value each. So its paragraph is left out if a
// field isn't used, and repeated if there are several diversions.
fn choices(wording: Template, values: Map<Field, List<Value>>) -> List<Map<Field, Value>> {
  var all: List<Map<Field, Value>> = [Map()]
  for field in wording.fields() {
    options = values.get(field) else panic("every field was read")
    all = all.flat_map(chosen => options.map(value => {
      var longer = copy chosen
      longer[field] = value
      longer
    }))
  }

  all
}

// A fact that can't be used yet is shown by its title.
fn values_of(given: Draft, field: Field, supplied: Tables) -> List<Value> {
  match field {
    :fact(fact) => match facts.read(given, fact, supplied.places) {
      :unused => []
      :filled(values) => values
      :refused(_) => [:verbatim(Pair.same("[{fact.title}]"))]
    }
    :passage(topic) => {
      passage = given.passage(topic)
      if passage.status() is :unused { return [] }
      text = passage.text
      [:verbatim(Pair { welsh: unicode.trim(text.welsh), english: unicode.trim(text.english) })]
    }
  }
}
