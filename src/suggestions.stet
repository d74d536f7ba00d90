// Offers listed places for the name that's being typed at the end of a field.
part of view

const max_suggestions = 5
const suggestions_width = 56

// Nothing is chosen until Down is pressed, so Enter never replaces a name that's new to the list.
// Returns whether it offered any.
fn suggest_places(edit app: App, fact: Fact, listed: Places) -> Bool {
  if ui.has_changed("typed", app.draft.fact(fact))
      or ui.has_changed("focus", "{ui.has_focus(fact.name)}") {
    app.suggestion = none
  }

  if not ui.has_focus(fact.name) { return false }
  (_, name) = places.split_last_name(app.draft.fact(fact))
  offered = listed.suggest(name, max_suggestions)
  if offered.is_empty() { return false }

  ui.overlay(:below, () => {
    ui.panel(
      "↓ then Enter to choose",
      width: :fixed(suggestions_width),
      () => for index, place in offered {
        ui.label(places.full_name(place), style: Style { reverse: app.suggestion == index })
      },
    )

    next = if app.suggestion is some(index) { index + 1 } else { 0 }
    if next < offered.size and ui.is_pressed(:down) { app.suggestion = next }
    if app.suggestion is some(index) {
      if ui.is_pressed(:up) { app.suggestion = Size.of(index - 1) }
      if ui.is_pressed(:enter) { app.choose_place(fact, offered[index], listed) }
    }
  })

  true
}
