// Chooses one value for each of a template's fields, in every way that there is.
import ./draft { Field }
import ./facts { Value }

pub spec fn options(values: Map<Field, List<Value>>, field: Field) -> [Value] {
  values.get(field) else []
}

// Whether each choice has one of the options for each of these fields, and each option is chosen.
// There may be no choices at all, but only if a field has no options.
pub spec fn are_choices(
  all: [Map<Field, Value>],
  fields: [Field],
  values: Map<Field, List<Value>>,
) -> Bool {
  if all.is_empty() {
    return any field in fields { options(values, field).is_empty() }
  }

  (every chosen in all {
    every field: Field {
      match chosen.get(field) {
        none => not fields.has(field)
        some(value) => fields.has(field) and options(values, field).has(value)
      }
    }
  })
    and every field in fields {
      every value in options(values, field) { is_chosen(all, field, value) }
    }
}

pub spec fn is_chosen(all: [Map<Field, Value>], field: Field, value: Value) -> Bool {
  any chosen in all { chosen.get(field) == some(value) }
}

// Returns each way to give the fields one value each. So a paragraph is left out if a field isn't
// used, and repeated if there are several diversions.
pub fn list(fields: [Field], values: Map<Field, List<Value>>) -> List<Map<Field, Value>> {
  claim are_choices(result, fields, values)

  var all: List<Map<Field, Value>> = [Map()]
  for at, field in fields {
    invariant are_choices(all, fields[..at], values)

    longer = with_each(all, field, values.get(field) else panic("every field was read"))
    prove if not longer.is_empty() {
      every value in options(values, field) { is_chosen(longer, field, value) }
    } by {
      prove every value in options(values, field) {
        any each in longer { extends(each, all[0], field, value) }
      }
    }

    prove if not longer.is_empty() {
      every chosen in all {
        any each in longer { extends(each, chosen, field, options(values, field)[0]) }
      }
    }

    prove if not longer.is_empty() {
      every earlier in fields[..at] {
        every value in options(values, earlier) { is_chosen(longer, earlier, value) }
      }
    }

    all = longer
  }

  all
}

spec fn extends(
  longer: Map<Field, Value>,
  chosen: Map<Field, Value>,
  field: Field,
  value: Value,
) -> Bool {
  every other: Field {
    longer.get(other) == if other == field { some(value) } else { chosen.get(other) }
  }
}

fn with_each(all: [Map<Field, Value>], field: Field, values: [Value]) -> List<Map<Field, Value>> {
  claim every longer in result {
    any chosen in all {
      any value in values { extends(longer, chosen, field, value) }
    }
  }

  claim every chosen in all {
    every value in values {
      any longer in result { extends(longer, chosen, field, value) }
    }
  }

  all.flat_map(chosen => values.map(value => with_value(chosen, field, value)))
}

fn with_value(take chosen: Map<Field, Value>, field: Field, value: Value) -> Map<Field, Value> {
  claim extends(result, old chosen, field, value)

  chosen[field] = value
  chosen
}
