// The page on which free text is written and reviewed, with the two languages side by side.
part of view

const passage_rows = 6

fn text_page(edit app: App, tables: Tables) {
  ui.column(padding: (1, 0), () => language_headings())
  ui.scroll(
    "passages",
    takes_focus: false,
    () => for topic in Topic.all { passage_panel(edit app, topic, tables) },
  )
}

fn passage_panel(edit app: App, topic: Topic, tables: Tables) {
  ui.panel(topic.title, height: :fit, () => {
    side_by_side(language => passage_input(edit app, topic, language))
    passage = app.draft.passage(topic)
    style = match passage.status() {
      :unused => muted
      :reviewed => good
      :missing(_) | :stale(_) | :both_edited => warning
    }

    ui.text("● {passage.status().describe()}", style: style)
    mismatches = comparison.passage_mismatches(passage.text, tables.lexicon)
    if not mismatches.is_empty() { ui.text("● {mismatch.describe(mismatches)}", style: alarm) }
    if ui.is_pressed(:char('r'), mods: :ctrl, help: "review") {
      app.start_review(topic, tables.lexicon)
    }
  })
}

fn passage_input(edit app: App, topic: Topic, language: Language) {
  edit passage = app.draft.passage(topic)
  var text = copy passage.text.side(language)
  _ = ui.text_input(
    "{topic.name} {language.name}",
    edit text,
    placeholder: "in {language.title}",
    max_rows: passage_rows,
    submits_on_enter: false,
  )
  if text != passage.text.side(language) { passage.write(language, text) }
}

fn review_dialog(edit app: App, topic: Topic) {
  ui.dialog("review", "Review: {topic.title}", width: :percent(92), () => {
    passage = app.draft.passage(topic)
    language_headings()
    show_pair(passage.text)
    if passage.reviewed != (Pair {}) {
      ui.separator()
      ui.label("At the last review:", style: muted)
      show_pair(passage.reviewed, muted)
    }

    ui.separator()
    ui.label("Do the Welsh and the English say the same?", style: strong)
    if ui.is_pressed(:char('y'), help: "yes, mark it reviewed") { app.confirm_review(topic) }
    offer_no(edit app)
  })
}
