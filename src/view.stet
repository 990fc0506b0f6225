// What the screen shows, and what each key does.
import extra/term_ui as ui
import extra/tui { Style }
import ./app { App, Prompt, Tab }
import ./atlas { Atlas }
import ./explain { Line, Tone }
import ./faults { Filter }
import ./load { Source }

const muted = Style { dim: true }
const tabs: List<Tab> = [Tab.names] + Filter.all.map(filter => Tab.filter(filter)) + [Tab.files]

table style_of(tone: Tone) -> Style {
  :plain   => Style {}
  :muted   => muted
  :heading => Style { bold: true }
  :good    => Style { color: :green, bold: true }
  :bad     => Style { color: :red, bold: true }
  :unsure  => Style { color: :yellow, bold: true }
  :warning => Style { color: :yellow }
}

// This runs again after every key, so it changes the state only inside a handler.
pub fn show(atlas: Atlas, edit app: App) {
  tab_bar(atlas, edit app)
  ui.row(height: :fill, () => {
    list_panel(atlas, edit app)
    page_panel(app)
  })

  refusal_warning(atlas)
  ui.label(key_help(app.tab), style: muted)
  if ui.is_pressed(:char('/')) { app.prompt = Prompt {} }
  if app.tab is :names and ui.is_pressed(:char('t')) { app.step_kind(atlas, 1) }
  if app.tab is :names and ui.is_pressed(:char('T')) { app.step_kind(atlas, -1) }
  if ui.is_pressed(:char('q')) { ui.quit() }
  if app.prompt is not none { prompt_dialog(atlas, edit app) }
}

table key_help(tab: Tab) -> Str {
  :names     => "↑↓ select  → down  ← up  / any name  t record type  Tab other pane  q quit"
  :filter(_) => "↑↓ select  Enter go to the name  / any name  Tab other pane  q quit"
  :files     => "↑↓ select  Enter go to the zone  / any name  Tab other pane  q quit"
}

fn tab_bar(atlas: Atlas, edit app: App) {
  ui.row(() => {
    for at, tab in tabs {
      (title, is_alarming) = match tab {
        :names => ("Names", false)
        :filter(filter) => {
          count = atlas.faults_in(filter).size
          ("{filter.tab_title} ({count})", count > 0)
        }
        :files => ("Files ({atlas.sources.size})", atlas.refused_count() > 0)
      }

      style = Style { reverse: tab == app.tab, color: if is_alarming { :red } else { :usual } }
      ui.row(() => {
        ui.label(" {at + 1} {title} ", style: style)
        if ui.is_clicked() or ui.is_pressed(:char(Char(u8(at) + '1'))) { app.switch_to(atlas, tab) }
      })
    }
  })
}

fn prompt_dialog(atlas: Atlas, edit app: App) {
  ui.dialog("prompt", "Look up a name", width: :fixed(64), () => {
    edit prompt = app.prompt else return
    is_entered =
      ui.text_input("name", edit prompt.typed, placeholder: "www.example.com, or example.com MX")
    if not prompt.complaint.is_empty() { ui.text(prompt.complaint, style: style_of(:bad)) }
    ui.label("Enter look up  Esc cancel", style: muted)

    if is_entered { app.submit_prompt(atlas) }
    if ui.is_pressed(:escape) { app.prompt = none }
  })
}

fn list_panel(atlas: Atlas, edit app: App) {
  title = match app.tab {
    :names => "Names"
    :filter(filter) => filter.title
    :files => "Files"
  }

  ui.panel(title, width: :percent(35), height: :fill, () => {
    row = selectable_list(app.row_count(atlas), app.row(), at => match app.tab {
      :names => name_row(atlas, app, at)
      :filter(filter) => {
        fault = atlas.faults_in(filter)[at]
        ui.label("{fault.subject}")
        ui.label("  {fault.label}", style: muted)
      }
      :files => file_row(atlas.sources[at])
    })

    if row != app.row() { app.select(atlas, row) }
  })

  if ui.is_pressed(:right) or ui.is_pressed(:char('l')) or ui.is_pressed(:enter) {
    app.enter(atlas)
  }

  if ui.is_pressed(:left) or ui.is_pressed(:char('h')) or ui.is_pressed(:backspace) {
    app.go_up(atlas)
  }
}

// Adds j and k to a list's usual keys.
fn selectable_list(count: Size, selected: Size, item: fn(Size)) -> Size {
  row = ui.list("rows", count, selected, at => item(at))
  if ui.is_pressed(:char('j')) and row + 1 < count { return row + 1 }
  if ui.is_pressed(:char('k')) and row > 0 { return row - 1 }
  row
}

fn name_row(atlas: Atlas, app: App, row: Size) {
  name = app.name_in_row(atlas, row)
  mark = if atlas.labels_beneath(name).is_empty() { " " } else { "▸" }
  title = if row == 0 { "{name}" } else { "{mark} {name.labels[name.depth() - 1]}" }
  ui.styled_text(
    [
      tui.Run { text: title, style: Style { bold: row == 0 } },
      tui.Run { text: "  {atlas.badge(name)}", style: muted },
    ],
    wraps: false,
  )
}

fn file_row(source: Source) {
  ui.label(source.path.cut_last('/').1 else source.path)
  match source.status {
    :refused(_) if source.configured_as is some(zone) =>
      ui.label("  {zone} not loaded", style: style_of(:bad))
    :refused(_) => ui.label("  not loaded", style: style_of(:bad))
    :loaded(summary) if summary.remarks.is_empty() => ui.label("  {summary.apex}", style: muted)
    :loaded(summary) => ui.label("  {summary.apex} (see remarks)", style: style_of(:warning))
  }
}

fn page_panel(app: App) {
  ui.panel(app.page.title, width: :fill, height: :fill, padding: (1, 0), () => {
    ui.scroll_list("page", app.page.lines.size, at => page_line(app.page.lines[at]))
    if ui.is_pressed(:char('j')) { ui.scroll_by("page", 1) }
    if ui.is_pressed(:char('k')) { ui.scroll_by("page", -1) }
  })

  if ui.has_changed("title", app.page.title) { ui.scroll_to("page", 0) }
}

fn page_line(line: Line) {
  ui.row(() => {
    ui.label("", width: :fixed(line.indent))
    ui.text(line.text, style: style_of(line.tone), width: :fill)
  })
}

fn refusal_warning(atlas: Atlas) {
  count = atlas.refused_count()
  if count > 0 {
    ui.label(
      "{count.with_noun("file", "files")} couldn't be loaded. Press {tabs.size} to see why.",
      style: style_of(:bad),
    )
  }
}
