// The page that shows both notices, a paragraph beside its partner.
part of view

fn notices_page(app: App, given: Tables) {
  paragraphs = compose.paragraphs(app.draft, given)
  ui.panel("The notices", height: :fill, padding: (1, 0), () => {
    language_headings()
    ui.scroll_list("notices", paragraphs.size, index => {
      paragraph = paragraphs[index]
      ui.label("")
      show_pair(paragraph.text)
    })
  })
}
