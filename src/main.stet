// zones [--root FOLDER [--config FILE [--view NAME]]] PATH...
//
// Loads zone files, and shows on the terminal what answer any name would get from them.
import cli
import io
import screen_io { ScreenIo }
import system
import terminal
import extra/term_ui as ui
import ./app { App }
import ./atlas { Atlas }
import ./config { Config }
import ./load { Loader }
import ./root { Root }
import ./view
import ./views

// Explains the answer that any name would get from saved DNS zones.
data Options {
  paths: List<cli.File>,  // zone files, or folders of them
  root: cli.File?,        // the folder that stands for the server's /
  config: cli.File?,      // BIND's configuration, whose zones are loaded after any PATHs
  view: Text?,            // the one view of the configuration to load
}
  where config is not none or not paths.is_empty(), "give a PATH, or --config",
    config is none or root is not none, "--config needs --root",
    view is none or config is not none, "--view needs --config"

Options is cli.Cli {
  paths as "PATH", root as "--root FOLDER", config as "--config FILE", view as "--view NAME"
}

// Why the program can't start, and its exit code.
data Stop { code: u8, message: Text }

// How long the program has to finish after a signal such as SIGTERM.
const time_to_stop = 5s

// Takes over the terminal, runs the view until it ends, and then puts the terminal back.
fn run_on_screen(atlas: Atlas) -> ui.Ending {
  var app = App.new(atlas)
  (ending, received) = terminal.full_screen(time_to_stop, screen => with ScreenIo = screen.io() {
    ui.run(edit app, (edit draft, edit provider) => with ui.View = edit provider {
      view.show(atlas, edit draft)
    })
  })

  // If a signal stopped the program, it exits by that signal once main has returned.
  if received is some(signal) { Signals.exit_with_signal(signal) }
  ending
}

fn load_all(options: Options) -> Loader {
  // None of the view's zones is left off the list, and no other is loaded from the configuration.
  claim if succeeds {
    every views.wanted_zones returned all {
      every zone in all {
        any source in result.ledger.sources { source.configured_as == zone.name }
      }
    }
  }

  claim before Loader.add_wanted(_, _, zone) {
    any views.wanted_zones(_, view) returned all { view == options.view and all.has(zone) }
  }

  var loader = Loader.new()
  folder = options.root else {
    for file in options.paths { loader.add_path(file.path()) }
    return loader
  }

  // The configuration is read first, so that a draft's $INCLUDE starts at its directory too.
  var root = Root.open(folder.path()) catch e { fail Stop { code: 1, message: e.unquoted() } }
  found = if options.config is some(file) { read_config(edit root, file.path()) } else { Config {} }
  wanted = views.wanted_zones(found, options.view) catch _ {
    fail Stop { code: 2, message: choice_of_views(found) }
  }

  for file in options.paths { loader.add_path(file.path(), root) }
  for unread in found.unread { loader.refuse(unread.path, unread.reason) }
  for at, zone in wanted {
    invariant every done in wanted[..at] {
      any source in loader.ledger.sources { source.configured_as == done.name }
    }

    loader.add_wanted(root, zone)
  }

  loader
}

fn read_config(edit root: Root, path: Path) -> Config {
  bytes = io.read(path) catch e { fail Stop { code: 1, message: e.unquoted() } }
  config.read(edit root, path.display(), bytes) catch e {
    fail Stop { code: 1, message: "{e.path}: line {e.line}: {e.message}" }
  }
}

fn choice_of_views(found: Config) -> Text {
  choice = if found.views.is_empty() {
    "--view was given, but the configuration has no views"
  } else {
    "--view has to name one of these views: {found.views.keys().join(", ")}"
  }

  // The view that's wanted may be in one of these.
  unread = found.unread.map(each => "; {each.path} wasn't read: {each.reason}")
  "{choice}{unread.join("")}"
}

fn main() -> u8 {
  options = cli.read<Options>("zones") catch e { return cli.report(e) }
  loader = load_all(options) catch e {
    return io.report(e.code, "zones: {system.unquoted_line(e.message)}")
  }

  if loader.zones.by_apex.is_empty() {
    for source in loader.ledger.sources {
      :refused(reason) = source.status else continue
      Log.line("zones: {system.unquoted_line("{source.title()}: {reason}")}")
    }

    return io.report(1, "zones: no zone was loaded")
  }

  ending = run_on_screen(Atlas.new(loader)) catch e {
    return io.report(1, "zones: can't use the terminal: {e}")
  }

  match ending {
    :quit => 0
    :interrupted => 130  // as a shell reports Ctrl-C
  }
}
