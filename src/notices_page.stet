// The page that shows both notices, a paragraph beside its partner, and then the short ones.
part of view

fn notices_page(edit app: App, tables: Tables, problems: [Problem]) {
  paragraphs = compose.paragraphs(app.draft, tables)
  short = short_notice.write(app.draft, tables)
  ui.panel("The notices", height: :fill, padding: (1, 0), () => {
    language_headings()
    ui.scroll_list("notices", paragraphs.size + if short is none { 0 } else { 1 }, index => {
      ui.label("")
      if index == paragraphs.size and short is some(notice) {
        ui.label("Short notices, for the alerts", style: strong)
        show_pair(notice.text)
      } else {
        show_pair(paragraphs[index].text)
      }
    })

    // This is outside the list, so that it's seen without scrolling.
    if short is none {
      ui.text("It's too long for a short notice, so there are just the full ones.", style: warning)
    }
  })

  if ui.is_pressed(:char('p'), help: "publish") { app.start_publishing(problems) }
}

fn publish_dialog(edit app: App, publish: fn(Draft) -> Text) {
  ui.dialog("publish", "Publish", () => {
    ui.text("Publish both notices as they're shown?")
    if ui.is_pressed(:char('y'), help: "yes") {
      app.dialog = none
      app.message = publish(app.draft)
    }

    offer_no(edit app)
  })
}
