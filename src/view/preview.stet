// The guide as it will be printed.
import extra/term_ui as ui
import /src/app { App }
import ./widgets { Reply }

pub fn show(edit app: App) {
  ui.scroll_list("guide", app.guide.section_count(), number => {
    section = app.guide.section(number)
    (heading, rest) = section.cut('\n')
    ui.text(heading, style: widgets.strong)
    if rest is some(body) { ui.text(body) }
    ui.label("")
  })

  if ui.is_pressed(:char('p'), help: "print to a file") { app.write_request = :if_new }
}

pub fn replace_dialog(app: App, path: Str) -> Reply {
  widgets.dialog("Replace the file?", "y replace", app.warning, () => {
    ui.text("{path} already exists.")
    ui.is_pressed(:char('y'))
  })
}
