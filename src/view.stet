// What the screen shows, and what each key does.
import extra/term_ui as ui
import extra/tui { Style }
import ./app { App, Prompt, Tab }
import ./atlas { Atlas }
import ./explain { Line, Tone }
import ./faults { Fault, Filter }
import ./ledger { Source }

const muted = Style { dim: true }

// These are in the order of their keys, from 1.
const tabs: List<Tab> = [
  :names,
  :filter(:alias_loops),
  :filter(:server_addresses),
  :filter(:disagreements),
  :files,
  :filter(:dead_ends),
]

table style_of(tone: Tone) -> Style {
  :plain   => Style {}
  :muted   => muted
  :heading => Style { bold: true }
  :good    => Style { color: :green, bold: true }
  :bad     => Style { color: :red, bold: true }
  :unsure  => Style { color: :yellow, bold: true }
  :warning => Style { color: :yellow }
}

// This runs again after every key, so it changes the state only inside a handler.
pub fn show(atlas: Atlas, edit app: App) {
  tab_bar(atlas, edit app)
  ui.row(height: :fill, () => {
    list_panel(atlas, edit app)
    page_panel(app)
  })

  unused_files_warning(atlas)
  ui.label(key_help(app.tab), style: muted)
  if ui.is_pressed(:char('/')) { app.prompt = Prompt {} }
  if app.tab is :names and ui.is_pressed(:char('t')) { app.step_kind(atlas, 1) }
  if app.tab is :names and ui.is_pressed(:char('T')) { app.step_kind(atlas, -1) }
  if ui.is_pressed(:char('q')) { ui.quit() }
  if app.prompt is not none { prompt_dialog(atlas, edit app) }
}

table key_help(tab: Tab) -> Str {
  :names     => "↑↓ select  → down  ← up  / any name  t record type  Tab other pane  q quit"
  :filter(_) => "↑↓ select  Enter go to the name  / any name  Tab other pane  q quit"
  :files     => "↑↓ select  Enter go to the zone  / any name  Tab other pane  q quit"
}

// What the top line says of a tab. Only the title may be shortened.
data Heading { title: Text, count: Size?, is_alarming: Bool }

fn heading_of(atlas: Atlas, tab: Tab) -> Heading {
  match tab {
    :names => Heading { title: "Names", count: none, is_alarming: false }
    :filter(filter) => {
      count = atlas.faults_in(filter).size
      Heading { title: filter.tab_title, count, is_alarming: count > 0 }
    }
    :files => Heading {
      title: "Files",
      count: atlas.file_count(),
      is_alarming: atlas.refused_count() > 0,
    }
  }
}

// Gives the title at most `room` columns.
fn Heading.label(self, key: Int, room: Size) -> Text {
  title = if @title.size <= room {
    " {@title}"
  } else if room > 1 {
    " {@title.first_bytes(room - 1).trim_end()}…"
  } else {
    ""
  }

  if @count is some(count) { " {key}{title} ({count}) " } else { " {key}{title} " }
}

// Shortens the longest titles until the line fits, or there are none left.
fn fitted_labels(headings: [Heading], columns: Size) -> List<Text> {
  var room = headings.map(heading => heading.title.size).max() else 0
  loop {
    labels = List.filled_by(headings.size, at => headings[at].label(at + 1, room))
    if room == 0 or labels.sum(label => label.char_count()) <= columns { return labels }
    room -= 1
  }
}

fn tab_bar(atlas: Atlas, edit app: App) {
  headings = tabs.map(tab => heading_of(atlas, tab))
  ui.with_size(height: :fixed(1), (columns, _) => ui.row(() => {
    labels = fitted_labels(headings, columns)
    for at, tab in tabs {
      color: tui.Color = if headings[at].is_alarming { :red } else { :usual }
      ui.row(() => {
        ui.label(labels[at], style: Style { reverse: tab == app.tab, color })
        if ui.is_clicked() or ui.is_pressed(:char(Char(u8(at) + '1'))) { app.switch_to(atlas, tab) }
      })
    }
  }))
}

fn prompt_dialog(atlas: Atlas, edit app: App) {
  ui.dialog("prompt", "Look up a name", width: :fixed(64), () => {
    edit prompt = app.prompt else return
    is_entered =
      ui.text_input("name", edit prompt.typed, placeholder: "www.example.com, or example.com MX")
    if not prompt.complaint.is_empty() { ui.text(prompt.complaint, style: style_of(:bad)) }
    ui.label("Enter look up  Esc cancel", style: muted)

    if is_entered { app.submit_prompt(atlas) }
    if ui.is_pressed(:escape) { app.prompt = none }
  })
}

fn list_panel(atlas: Atlas, edit app: App) {
  title = match app.tab {
    :names => "Names"
    :filter(filter) => filter.title
    :files => "Files"
  }

  ui.panel(title, width: :percent(35), height: :fill, () => {
    row = selectable_list(app.row_count(atlas), app.row(), at => match app.tab {
      :names => name_row(atlas, app, at)
      :filter(filter) => fault_row(filter, atlas.faults_in(filter)[at])
      :files => file_row(atlas.file_in_row(at))
    })

    if row != app.row() { app.select(atlas, row) }
  })

  if ui.is_pressed(:right) or ui.is_pressed(:char('l')) or ui.is_pressed(:enter) {
    app.enter(atlas)
  }

  if ui.is_pressed(:left) or ui.is_pressed(:char('h')) or ui.is_pressed(:backspace) {
    app.go_up(atlas)
  }
}

// Adds j and k to a list's usual keys.
fn selectable_list(count: Size, selected: Size, item: fn(Size)) -> Size {
  row = ui.list("rows", count, selected, at => item(at))
  if ui.is_pressed(:char('j')) and row + 1 < count { return row + 1 }
  if ui.is_pressed(:char('k')) and row > 0 { return row - 1 }
  row
}

fn name_row(atlas: Atlas, app: App, row: Size) {
  name = app.name_in_row(atlas, row)
  mark = if atlas.labels_beneath(name).is_empty() { " " } else { "▸" }
  title = if row == 0 { "{name}" } else { "{mark} {name.labels[name.depth() - 1]}" }
  ui.styled_text(
    [
      tui.Run { text: title, style: Style { bold: row == 0 } },
      tui.Run { text: "  {atlas.badge(name)}", style: muted },
    ],
    wraps: false,
  )
}

fn fault_row(filter: Filter, fault: Fault) {
  ui.label("{fault.subject}")
  match filter.long_label {
    :clipped => ui.label("  {fault.label}", style: muted)
    :wrapped => page_line(Line { indent: 2, tone: :muted, text: fault.label })
  }
}

fn file_row(source: Source) {
  ui.label(source.path.cut_last('/').1 else source.path)
  wanted = if source.configured_as is some(zone) { "{zone} " } else { "" }
  match source.status {
    :refused(_) => ui.label("  {wanted}not loaded", style: style_of(:bad))
    :passed_over(_) => ui.label("  {wanted}passed over", style: style_of(:warning))
    :loaded(summary) if summary.remarks.is_empty() => ui.label("  {summary.apex}", style: muted)
    :loaded(summary) => ui.label("  {summary.apex} (see remarks)", style: style_of(:warning))
  }
}

fn page_panel(app: App) {
  ui.panel(app.page.title, width: :fill, height: :fill, padding: (1, 0), () => {
    ui.scroll_list("page", app.page.lines.size, at => page_line(app.page.lines[at]))
    if ui.is_pressed(:char('j')) { ui.scroll_by("page", 1) }
    if ui.is_pressed(:char('k')) { ui.scroll_by("page", -1) }
  })

  if ui.has_changed("title", app.page.title) { ui.scroll_to("page", 0) }
}

fn page_line(line: Line) {
  ui.row(() => {
    ui.label("", width: :fixed(line.indent))
    ui.text(line.text, style: style_of(line.tone), width: :fill)
  })
}

fn unused_files_warning(atlas: Atlas) {
  (refused, passed_over) = (atlas.refused_count(), atlas.passed_over_count())
  if refused > 0 {
    ui.label(
      "{refused.with_noun("file", "files")} couldn't be loaded. Press 5 to see why.",
      style: style_of(:bad),
    )
  } else if passed_over > 0 {
    ui.label(
      "{passed_over.with_noun("file was", "files were")} passed over. Press 5 to see why.",
      style: style_of(:warning),
    )
  }
}
