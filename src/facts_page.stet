// The page on which the streets, dates and diversions are entered, once for both languages.
part of view

const label_width = 13
const route_rows = 4
const to_the_end = 1_000_000  // More rows than the page can have.

fn facts_page(edit app: App, tables: Tables) {
  ui.panel("The closure", height: :fill, padding: (1, 0), () => {
    ui.scroll(
      "facts",
      takes_focus: false,
      () => for fact in Fact.all { fact_row(edit app, fact, tables) },
    )
  })
}

fn fact_row(edit app: App, fact: Fact, tables: Tables) {
  ui.component(fact.name, () => {
    ui.row(() => {
      style = if ui.has_focus(fact.name) { active } else { Style {} }
      ui.label(fact.title, style: style, width: :fixed(label_width))
      ui.column(width: :fill, () => {
        fact_input(edit app, fact)
        takes_places = fact is :streets | :town | :diversions
        is_suggesting = takes_places and suggest_places(edit app, fact, tables.places)
        if not is_suggesting { fact_note(app, fact, tables) }
      })
    })

    if fact is :phone { show_last_note(app, fact) }

    if ui.is_pressed(:down) { move_focus(fact, 1) }
    if ui.is_pressed(:up) { move_focus(fact, -1) }
  })
}

// The page scrolls only as far as the box with the focus, which can hide the last box's note.
fn show_last_note(app: App, fact: Fact) {
  typed: Str = if ui.has_focus(fact.name) { app.draft.fact(fact) } else { "" }
  if ui.has_changed("typed", typed) and typed != "" { ui.scroll_by("facts", to_the_end) }
}

fn fact_input(edit app: App, fact: Fact) {
  has_lines = fact is :diversions
  is_submitted = ui.text_input(
    fact.name,
    edit app.draft.fact(fact),
    placeholder: fact.hint,
    max_rows: if has_lines { route_rows } else { 1 },
    submits_on_enter: not has_lines,
  )
  if is_submitted { move_focus(fact, 1) }
}

fn move_focus(from: Fact, steps: Int) {
  if Fact.all.get(Int(from) + steps) is some(to) { ui.focus(to.name) }
}

// Shows how an entry was understood, or what's wrong with it.
fn fact_note(app: App, fact: Fact, tables: Tables) {
  match facts.read(app.draft, fact, tables.places) {
    :unused => {}
    :filled(values) => for value in values {
      if understood_as(value) is some(note) { ui.text(note, style: good) }
    }
    :refused(faults) => for fault in faults {
      if fault is not :required { ui.text(fault.describe(), style: warning) }
    }
  }
}

fn understood_as(value: Value) -> Text? {
  match value {
    :verbatim(_) | :time(_) => none
    :date(date) => Language.all.map(language => calendar.date_text(date, language)).join(" · ")
    :places(found) => found.map(place => place.welsh).join(", ")
  }
}
