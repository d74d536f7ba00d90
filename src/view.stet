// What the screen shows, and what each key does.
//
// A view runs again after every key or timer, so it changes the state only inside a handler.
part answers_dialog, facts_page, notices_page, suggestions, text_page, to_do_page

import extra/term_ui as ui
import extra/tui { Style }
import ./answers { Preview }
import ./app { App, Page }
import ./approval { Problem }
import ./bilingual { Language, Pair }
import ./calendar
import ./comparison
import ./compose
import ./draft { Draft, Fact, Topic }
import ./facts { Value }
import ./mismatch
import ./places { OwnPlace, Places }
import ./short_notice
import ./tables { Tables }
import ./translator { list_file, reply_file, sheet_file }
import ./worksheet { BadReply, Row }

const active = Style { color: :cyan, bold: true }
const good = Style { color: :green }
const warning = Style { color: :yellow }
const alarm = Style { color: :red, bold: true }
const muted = Style { dim: true }
const strong = Style { bold: true }

// `publish` is called when the officer has confirmed, and returns the message to show.
pub fn show(
  edit app: App,
  tables: Tables,
  publish: fn(Draft) -> Text,
  open_reply: fn(Draft) -> Preview fails BadReply,
) {
  ui.intercept_keys(_ => {
    app.message.clear()
    false
  })

  problems = approval.problems(app.draft, tables)
  ui.row(() => {
    page_titles(edit app)
    ui.spacer()
    if problems.is_empty() {
      ui.label("Ready to publish ", style: good)
    } else {
      ui.label("Not ready: {problems.size} to do ", style: warning)
    }
  })

  match app.page {
    :facts => facts_page(edit app, tables)
    :text => text_page(edit app, tables)
    :notices => notices_page(edit app, tables, problems)
    :to_do => to_do_page(edit app, problems, open_reply)
  }

  if app.save_error is some(reason) { ui.text("Not saved: {reason}", style: alarm) }
  ui.text(app.message, style: warning)
  if ui.is_pressed(:char('t'), mods: :ctrl, help: "next page") { app.next_page() }
  if ui.is_pressed(:char('q'), mods: :ctrl, help: "quit") { ui.quit() }
  ui.row(() => {
    ui.key_help()
    ui.spacer()
    if app.dialog is none and app.page is :facts | :text { ui.label("tab next box ", style: muted) }
  })

  match app.dialog {
    none => {}
    some(:review(topic)) => review_dialog(edit app, topic)
    some(:publish) => publish_dialog(edit app, publish)
    some(:answers(preview)) => {
      shown = copy preview  // This shares it, where reading it from `app` would copy all of it.
      answers_dialog(edit app, shown.value)
    }
  }
}

// Each dialog ends with this, after its own y. It closes on n or Escape, and lists its keys.
fn offer_no(edit app: App) {
  if ui.is_pressed(:char('n'), help: "no") or ui.is_pressed(:escape) { app.dialog = none }
  ui.key_help()
}

// Each page has a function key, from F1 on.
fn page_titles(edit app: App) {
  ui.row(
    gap: 1,
    () => for page in Page.all {
      ui.row(width: :fit, () => {
        number = Int(page) + 1
        ui.label(" F{number} {page.title} ", style: Style { reverse: page == app.page })
        if ui.is_pressed(:function(number)) or ui.is_clicked() { app.page = page }
      })
    },
  )
}

fn side_by_side(cell: fn(Language)) {
  ui.row(
    gap: 2,
    () => for language in Language.all { ui.column(width: :fill, () => cell(language)) },
  )
}

fn show_pair(pair: Pair, style: Style = Style {}) {
  side_by_side(language => ui.text(pair.side(language), style: style))
}

fn language_headings() {
  show_pair(Pair { welsh: "Cymraeg", english: "English" }, strong)
}
