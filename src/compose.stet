// Fills the templates from a draft. An unfinished draft can be composed too, for a preview.
import unicode
import ./bilingual { Pair }
import ./choices { options }
import ./draft { Draft, Field }
import ./facts { Value }
import ./grammar { Grammar }
import ./tables { Tables }
import ./template { Template }

// `name` is its template's, and `values` has what went into each of that template's fields.
pub data Paragraph { name: Text, values: Map<Field, Value>, text: Pair }

// The reference, if the paragraph gives it.
pub fn Paragraph.reference(self) -> Str {
  if @values.get(:fact(:reference)) is some(:verbatim(text)) { text.english } else { "" }
}

// Whether each language is that language's wording, filled from the same values.
pub spec fn is_filled_from(paragraph: Paragraph, wording: Template, rules: Grammar) -> Bool {
  opaque
  paragraph.text.welsh == template.filled(wording.welsh, :welsh, paragraph.values, rules)
    and paragraph.text.english
      == template.filled(wording.english, :english, paragraph.values, rules)
    and every field: Field {
      paragraph.values.has(field) == template.asks_for(wording.english, field)
    }
}

// Whether the paragraphs have each of these values in this field, and no other.
pub spec fn state_just(all: [Paragraph], field: Field, values: [Value]) -> Bool {
  opaque
  (every paragraph in all {
    if paragraph.values.get(field) is some(value) { values.has(value) }
  })
    and every value in values {
      any paragraph in all { paragraph.values.get(field) == some(value) }
    }
}

pub fn paragraphs(draft: Draft, tables: Tables) -> List<Paragraph> {
  claim every paragraph in result {
    any wording in tables.templates { is_filled_from(paragraph, wording, tables.grammar) }
  }

  // A field that's in any paragraph has all of its values stated, so no diversion is dropped.
  claim every field: Field {
    if result.any(paragraph => paragraph.values.has(field)) {
      state_just(result, field, values_of(draft, field, tables))
        and not values_of(draft, field, tables).is_empty()
    }
  }

  // A template is left out only if one of its fields has no value.
  claim every wording in tables.templates {
    (any slot in wording.english.slots { values_of(draft, slot.field, tables).is_empty() })
      or any paragraph in result { is_filled_from(paragraph, wording, tables.grammar) }
  }

  values = Map.of(Field.list(), field => (field, values_of(draft, field, tables)))
  prove every field: Field { options(values, field) == values_of(draft, field, tables) }
  fill_all(tables.templates, values, tables.grammar)
}

fn fill_all(
  templates: [Template],
  values: Map<Field, List<Value>>,
  rules: Grammar,
) -> List<Paragraph> {
  claim every paragraph in result {
    any wording in templates { is_filled_from(paragraph, wording, rules) }
  }

  claim every field: Field {
    if result.any(paragraph => paragraph.values.has(field)) {
      state_just(result, field, options(values, field))
    }
  }

  claim every wording in templates {
    (any slot in wording.english.slots { options(values, slot.field).is_empty() })
      or any paragraph in result { is_filled_from(paragraph, wording, rules) }
  }

  templates.flat_map(wording => fill(wording, values, rules))
}

fn fill(wording: Template, values: Map<Field, List<Value>>, rules: Grammar) -> List<Paragraph> {
  claim every paragraph in result { is_filled_from(paragraph, wording, rules) }
  claim every field: Field {
    if result.any(paragraph => paragraph.values.has(field)) {
      state_just(result, field, options(values, field))
    }
  }

  claim if result.is_empty() {
    any slot in wording.english.slots { options(values, slot.field).is_empty() }
  }

  choices.list(wording.fields(), values).map(chosen => Paragraph {
    name: wording.name,
    values: chosen,
    text: wording.fill(chosen, rules),
  })
}

// Whether `values` are just what the officer typed for this field.
pub spec fn are_entered(values: [Value], draft: Draft, field: Field, tables: Tables) -> Bool {
  opaque
  match field {
    :fact(fact) => facts.are_as_typed(values, draft, fact, tables.places)
    :passage(topic) => values is [:verbatim(text)]
      and text.welsh == unicode.trim(draft.passage(topic).text.welsh)
      and text.english == unicode.trim(draft.passage(topic).text.english)
  }
}

// A fact that can't be used yet is shown by its title.
pub fn values_of(draft: Draft, field: Field, tables: Tables) -> List<Value> {
  claim if not (field is :fact(fact) and facts.read(draft, fact, tables.places) is :refused(_)) {
    if draft.has_entry(field) {
      are_entered(result, draft, field, tables)
    } else {
      result.is_empty()
    }
  }

  match field {
    :fact(fact) => match facts.read(draft, fact, tables.places) {
      :unused => []
      :filled(values) => values
      :refused(_) => [:verbatim(Pair.same("[{fact.title}]"))]
    }
    :passage(topic) => {
      passage = draft.passage(topic)
      if passage.status() is :unused { return [] }
      text = passage.text
      [:verbatim(Pair { welsh: unicode.trim(text.welsh), english: unicode.trim(text.english) })]
    }
  }
}
