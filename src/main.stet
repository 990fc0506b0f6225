// zones [--root FOLDER] PATH...
//
// Loads zone files, and shows on the terminal what answer any name would get from them.
import cli
import io
import screen_io { ScreenIo }
import system
import terminal
import extra/term_ui as ui
import ./app { App }
import ./atlas { Atlas }
import ./load { Loader }
import ./root { Root }
import ./view

// Explains the answer that any name would get from saved DNS zones.
data Options {
  paths: Paths,     // zone files, or folders of them
  root: cli.File?,  // the folder that stands for the server's /
}

type Paths = List<cli.File> where it.size > 0

Options is cli.Cli { paths as "PATH", root as "--root FOLDER" }

// How long the program has to finish after a signal such as SIGTERM.
const time_to_stop = 5s

// Takes over the terminal, runs the view until it ends, and then puts the terminal back.
fn run_on_screen(atlas: Atlas) -> ui.Ending {
  var app = App.new(atlas)
  (ending, received) = terminal.full_screen(time_to_stop, screen => with ScreenIo = screen.io() {
    ui.run(edit app, (edit draft, edit provider) => with ui.View = edit provider {
      view.show(atlas, edit draft)
    })
  })

  // If a signal stopped the program, it exits by that signal once main has returned.
  if received is some(signal) { Signals.exit_with_signal(signal) }
  ending
}

fn main() -> u8 {
  options = cli.read<Options>("zones") catch e { return cli.report(e) }
  root = options.root.map(folder => Root.open(folder.path())) catch e {
    return io.report(1, "zones: {system.unquoted_line(e.unquoted())}")
  }

  var loader = Loader.new()
  for file in options.paths { loader.add_path(file.path(), root) }

  if loader.zones.by_apex.is_empty() {
    for source in loader.sources {
      :refused(reason) = source.status else continue
      Log.line("zones: {system.unquoted_line("{source.path}: {reason}")}")
    }

    return io.report(1, "zones: no zone was loaded")
  }

  ending = run_on_screen(Atlas.new(loader)) catch e {
    return io.report(1, "zones: can't use the terminal: {e}")
  }

  match ending {
    :quit => 0
    :interrupted => 130  // as a shell reports Ctrl-C
  }
}
