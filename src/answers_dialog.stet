// Shows what each row of the translator's reply would do, and asks whether to take the good ones.
part of view

fn answers_dialog(edit app: App, preview: Preview) {
  ui.dialog(
    "answers",
    "The translator's answers",
    width: :percent(92),
    height: :percent(92),
    () => {
      language_headings()
      ui.scroll_list("rows", preview.rows.size, index => show_row(preview, index))
      ui.separator()
      count = preview.good_count()
      if count == 0 {
        ui.label("There's nothing to take.", style: strong)
      } else {
        rows = preview.rows.size.with_noun("row", "rows")
        ui.label("Take the answers in {count} of {rows}? ↓ scrolls.", style: strong)
      }

      if ui.is_pressed(:char('y'), help: "yes") { app.take_answers(preview) }
      offer_no(edit app)
    },
  )
}

fn show_row(preview: Preview, index: Size) {
  ui.label("")
  ui.text("{index + 1}. {row_title(preview.rows[index])}", style: strong)
  match preview.verdicts[index] {
    :refused(why) => ui.text("● refused: {why.describe()}", style: alarm)
    :nothing_new => ui.text("● nothing new", style: muted)
    :new_wording(topic, text) => {
      ui.label("Before:", style: muted)
      show_pair(preview.before.passage(topic).text, muted)
      ui.label("After:", style: good)
      show_pair(text)
      mismatches = preview.mismatches.get(topic) else panic("every passage was compared")
      if not mismatches.is_empty() { ui.text("● {mismatch.describe(mismatches)}", style: alarm) }
    }
    :new_place(_, place) => {
      replaced = preview.replaced_by(place)
      ui.label(if replaced.is_empty() { "Before: not listed" } else { "Before:" }, style: muted)
      for earlier in replaced { show_place(earlier, muted) }
      ui.label("After:", style: good)
      show_place(place, Style {})
    }
  }
}

fn row_title(row: Row) -> Text {
  item = row.item.trim()
  if item == worksheet.place_item { return "Place: {row.sent.english}" }
  if Topic.from_name(item) is some(topic) { topic.title } else { "'{item}'" }
}

fn show_place(place: OwnPlace, style: Style) {
  show_pair(place.name, style)
  if place.is_fixed {
    ui.text("fixed: it keeps its first letter, unless an exception fits", style: style)
  }
}
