// The guide as it will be printed.
import extra/term_ui as ui
import /src/app { App }
import ./widgets

pub fn show(app: App) {
  ui.scroll_list("guide", app.guide.section_count(), number => {
    section = app.guide.section(number)
    (heading, rest) = section.cut('\n')
    ui.text(heading, style: widgets.strong)
    if rest is some(body) { ui.text(body) }
  })
}
