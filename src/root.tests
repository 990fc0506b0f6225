import system { FakeDisk }
import ./helpers

with Fs, Disk, FileInfo, FileControl = FakeDisk.new()

// Each file holds its own path.
fn server() -> Root {
  for path in ["hosts", "copy2/hosts", "copy/hosts", "copy/var/hosts", "copy/var/named/hosts"] {
    helpers.write(path, path)
  }

  Root.open("copy")
}

fn link(at: Str, target: Str) {
  file_details.make_symlink(system.any_path(target), system.any_path(at))
}

test "a path starts at the folder, or if it's relative at the directory, once there is one" {
  var root = server()
  expect root.read(each("hosts", "/hosts", "//var/.././hosts")) == "copy/hosts"

  root.set_directory(each("/var/named", "var/named/"))
  expect root.read("hosts") == "copy/var/named/hosts" and root.read("/hosts") == "copy/hosts"
  expect root.read("../hosts") == "copy/var/hosts"
  expect root.name_of("hosts") == "copy/var/named/hosts" and root.name_of("/a") == "copy/a"
}

test "a link that stays inside is followed, and .. goes up from where it leads" {
  root = server()
  link("copy/zones", each("var/named", "/here/copy/var/named/", "./var/../var/named"))
  link("copy/var/named/top", each("../..", "/here/copy"))
  expect root.read("zones/hosts") == "copy/var/named/hosts"
  expect root.read("zones/../hosts") == "copy/var/hosts"
  expect root.read("zones/top/hosts") == "copy/hosts"
}

test "a path that leads out can't be read, even if it comes back" {
  var root = server()
  link("copy/file", each("../hosts", "/here/hosts", "/here/copy2/hosts", "/here/copy/../hosts"))
  link("copy/up", "..")
  link("copy/var/top", "..")
  path = each("../hosts", "/../hosts", "../copy/hosts", "file", "up/hosts", "var/top/../hosts")
  expect root.read(path) fails Unreadable { reason: "it leads out of copy" }

  root.set_directory("..")
  expect root.read("hosts") fails Unreadable { reason: "it leads out of copy" }
}

test "what isn't a file can't be read" {
  root = server()
  link("copy/loop", "loop")
  link("copy/broken", "gone")
  file_details.make_pipe("copy/pipe", 0o600)
  path = each("", "/", "var", "gone", "gone/../hosts", "hosts/", "loop", "broken", "pipe", "a\0")
  expect root.read(path) fails Unreadable { .. }
}

test "the folder may be / itself" {
  _ = server()
  link("copy/file", "/here/hosts")
  root = Root.open("/")
  expect root.read("/here/copy/file") == "hosts" and root.name_of("etc/a") == "/etc/a"
}

test "through any links, it reads what the system would, and never from outside" (
  choices: [u8; 12],
) {
  root = server()
  parts = ["..", "..", ".", "var", "named", "a", "b", "copy"]
  steps = choices.map(choice => parts[choice % parts.size])
  link("copy/a", steps[0..1 + choices[0] / 8 % 3].join("/"))
  link("copy/var/b", "{if choices[3] < 64 { "/here/" } else { "" }}{steps[3..5].join("/")}")
  for count in 0..=6 {
    path = "./{steps[6..6 + count].join("/")}/hosts"
    found = root.read(path) catch _ { continue }
    expect found.starts_with("copy/") and found == io.read(system.any_path("copy/{path}"))
  }
}
