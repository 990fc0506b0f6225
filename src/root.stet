// The folder that stands for a server's /. Every path that's written in a file is read through it.
import file_details
import io
import system

// An io.Folder follows no link and no "..", so it reads nothing outside itself, whatever `resolve`
// makes of a path.
pub type Root {
  folder: io.Folder,
  // Where the folder is on this machine, with a slash at the end.
  real_path: Text,
  // Where a relative path starts, as the server would write it.
  directory: Text = "",
}

pub data Unreadable { reason: Text }

// Linux gives up after this many, which is how a loop of links is noticed.
const max_links = 40

pub fn Root.open(path: Path) -> Root {
  Root { folder: io.Folder.open_to_read(path), real_path: "{io.real_path(path).trim_suffix("/")}/" }
}

pub fn Root.set_directory(edit self, written: Str) {
  @directory = @from_top(written).trim_suffix("/")
}

// Returns the path as the user would type it on this machine.
pub fn Root.name_of(self, written: Str) -> Text {
  "{@folder.name.trim_suffix("/")}{@from_top(written)}"
}

pub fn Root.read(self, written: Str) -> List<u8> {
  claim never uses files except [io.Folder.read, io.Folder.stat, file_details.link_target_in]

  @folder.read(@resolve(@from_top(written))) catch io.Error(e) {
    fail Unreadable { reason: "{e.reason}" }
  }
}

fn Root.from_top(self, written: Str) -> Text {
  if written.starts_with("/") { written } else { "{@directory}/{written}" }
}

// Follows links and ".." as the system would, and returns a path that has neither. The library's
// `resolve_inside` won't do, since it refuses the folder /, which a user on the server would give.
fn Root.resolve(self, path: Str) -> Text {
  var reached = List<Text>(), ahead = steps_of(path), link_count = 0
  while ahead.pop() is some(step) {
    if step == ".." {
      _ = reached.pop() else fail @way_out()
      continue
    }

    if step == "" or step == "." { continue }

    reached.push(step)
    next = reached.join("/")
    details = @folder.stat(next) else fail @folder.error(next, :missing)
    if details.kind is not :link {
      if details.kind is not :folder and not ahead.is_empty() {
        fail @folder.error(next, :not_folder)
      }

      continue
    }

    _ = reached.pop()
    link_count += 1
    if link_count > max_links { fail Unreadable { reason: "its links go round in a loop" } }

    target = system.decode_file_name(file_details.link_target_in(@folder, next))
    if target.starts_with("/") {
      reached.clear()
      ahead.append(steps_of(@beneath(target) else fail @way_out()))
    } else {
      ahead.append(steps_of(target))
    }
  }

  if reached.is_empty() { fail @folder.error("", :is_folder) }
  reached.join("/")
}

// Takes an absolute path of this machine's, and returns the part of it that's beneath the folder.
fn Root.beneath(self, path: Str) -> Str? {
  if path == @real_path.trim_suffix("/") { "" } else { path.strip_prefix(@real_path) }
}

// The first step comes last, ready to be popped.
fn steps_of(path: Str) -> List<Text> { path.split('/').map(step => copy step).reversed() }

fn Root.way_out(self) -> Unreadable { Unreadable { reason: "it leads out of {@folder.name}" } }
