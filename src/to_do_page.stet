// The page that lists what's in the way of publication.
part of view

const subject_width = 18

fn to_do_page(edit app: App, problems: [Problem], open_reply: fn(Draft) -> Preview fails BadReply) {
  ui.panel("Before publishing", height: :fill, padding: (1, 0), () => {
    if problems.is_empty() { return ui.text("Nothing is left to do.", style: good) }
    ui.scroll_list("problems", problems.size, index => {
      problem = problems[index]
      ui.row(gap: 1, () => {
        ui.label(problem.subject(), style: strong, width: :fixed(subject_width))
        ui.text(problem.describe(), width: :fill)
      })
    })

    ui.text("What needs a translator is also listed in {list_file}.", style: muted)
    ui.text("Send {sheet_file}, and save the reply as {reply_file}.", style: muted)
  })

  if ui.is_pressed(:char('i'), help: "take the translator's answers") {
    preview = open_reply(app.draft) catch e {
      app.message = "{reply_file} {e.describe()}."
      return
    }

    app.dialog = :answers(Frozen.of(preview))
  }
}
