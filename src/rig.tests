// Runs the screen with no terminal, and reads back what it shows.
import extra/term_ui as ui
import ./app { App }
import ./atlas { Atlas }
import ./helpers { loader_of }
import ./load { Loader }
import ./view

pub const sample = embed "../sample/"

pub fn sample_loader() -> Loader {
  var loader = Loader.new()
  for (file_name, bytes) in sample { loader.add_contents(file_name, bytes) }
  loader
}

pub data Rig { atlas: Atlas, app: App, session: ui.Session }

pub fn Rig.new(take loader: Loader = sample_loader(), size: (Int, Int) = (120, 40)) -> Rig {
  atlas = Atlas.new(loader)
  app = App.new(atlas)
  Rig { atlas, app, session: ui.Session.new(size) }
}

// The zones are written with bars, as for `loader_of`.
pub fn rig_of(written: [Str], size: (Int, Int) = (160, 40)) -> Rig {
  Rig.new(loader_of(written), size)
}

// Returns the text on the screen after these keys are typed.
pub fn Rig.press(edit self, keys: Str) -> Text {
  @session.send_keys(keys)
  frame = @session.render((edit provider) => with ui.View = edit provider {
    view.show(@atlas, edit @app)
  })

  frame.text()
}

pub fn top_line(screen: Str) -> Str { screen.lines()[0].trim() }

// Returns the lines in the list's panel that aren't blank.
pub fn listed(screen: Str) -> List<Text> {
  bordered = screen.replace("┃", "│")  // The scroll bar is drawn on the border.
  cells = bordered.lines().filter_map(line => line.strip_prefix("│"))
  cells.map(line => "{line.cut_text("│").0.trim()}").filter(line => not line.is_empty())
}

// Returns the rows of the list of files, each of which takes two lines.
pub fn file_rows(screen: Str) -> List<Text> { listed(screen).chunks(2).map(row => row.join(": ")) }
