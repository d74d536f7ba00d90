// The page that lists what's in the way of publication.
part of view

const subject_width = 18

fn to_do_page(problems: [Problem]) {
  ui.panel("Before publishing", height: :fill, padding: (1, 0), () => {
    if problems.is_empty() { return ui.text("Nothing is left to do.", style: good) }
    ui.scroll_list("problems", problems.size, index => {
      problem = problems[index]
      ui.row(gap: 1, () => {
        ui.label(problem.subject(), style: strong, width: :fixed(subject_width))
        ui.text(problem.describe(), width: :fill)
      })
    })

    ui.text("What needs a translator is also listed in for-translator.txt.", style: muted)
  })
}
