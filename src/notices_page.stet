// The page that shows both notices, a paragraph beside its partner.
part of view

fn notices_page(edit app: App, given: Tables, problems: [Problem]) {
  paragraphs = compose.paragraphs(app.draft, given)
  ui.panel("The notices", height: :fill, padding: (1, 0), () => {
    language_headings()
    ui.scroll_list("notices", paragraphs.size, index => {
      paragraph = paragraphs[index]
      ui.label("")
      show_pair(paragraph.text)
    })
  })

  if ui.is_pressed(:char('p'), help: "publish") { app.start_publishing(problems) }
}

fn publish_dialog(edit app: App, publish: fn(Draft) -> Text) {
  ui.dialog("publish", "Publish", () => {
    ui.text("Publish both notices as they're shown?")
    if ui.is_pressed(:char('y'), help: "yes") {
      app.dialog = none
      app.message = publish(app.draft)
    }

    if ui.is_pressed(:char('n'), help: "no") or ui.is_pressed(:escape) { app.dialog = none }
    ui.key_help()
  })
}
