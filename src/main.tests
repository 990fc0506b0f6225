// These tests run the real main on a fake terminal. Time is simulated, so waiting takes no time.
import file_details
import sockets { FakeSignals }
import system { FakeDisk, FakeEnv, FakeLog, FakeStdin, FakeStdout }
import unix { FakeTerminal }
import ./helpers { head, primary, soa, write }
import ./rig { Rig, file_rows, sample }
import ./transfers { dig_heading, dig_soa }

fn disk_with_zone() -> FakeDisk {
  var disk = FakeDisk.new()
  disk.files["com.zone"] =
    copy "$TTL 1h\n@ SOA ns admin ( 1 2 3 4 5 )\n  NS ns\nwww CNAME @ ; note".bytes
  disk
}

with Env = FakeEnv { vars: Map(), arguments: ["com.zone"] },
  Fs, Disk, FileInfo, FileControl = disk_with_zone(),
  Log = FakeLog.new(),
  Signals = FakeSignals.new(),
  Stdin = FakeStdin { input: [], stays_open: true },
  Stdout, Console = FakeStdout.new(),
  Terminal = FakeTerminal.new()

test "q quits, and the terminal is put back" {
  // If the q were lost, the program would rightly keep running.
  run_as_written()
  Stdin.after(1s, "j")
  Stdin.after(2s, "q")
  expect main() == 0 and Terminal.mode is :normal
  expect Stdout.out.contains("NODATA")
}

test "Ctrl-C isn't a success" {
  run_as_written()
  Stdin.after(1s, "\x03")
  expect main() == 130
}

test "the terminal is put back after SIGTERM" {
  run_as_written()  // If the signal were lost, the program would rightly keep running.
  Signals.after(1s, :term)
  _ = main()
  expect Terminal.mode is :normal and Signals.exit_signal == :term
}

test "it says so if there's no terminal" {
  Terminal.attached = false
  expect main() == 1 and Log.lines.any(line => line.contains("can't use the terminal"))
}

test "if no zone can be loaded, it says why and doesn't start" {
  write("com.zone", "www A oops")
  expect main() == 1
  expect Log.lines
    == ["zones: com.zone: line 1: \"oops\" isn't an IPv4 address", "zones: no zone was loaded"]
}

test "a transfer that stopped after its first SOA is no zone" {
  Fs.files["com.zone"] = concat([dig_heading, dig_soa])
  Stdin.after(1s, "q")
  expect main() == 1
  expect Log.lines == [
    "zones: com.zone: line 1: the transfer didn't finish, so names may be missing",
    "zones: no zone was loaded",
  ]
}

test "it needs a path" {
  Env.arguments = []
  expect main() == 2
}

test "a file is included from beneath --root, and only with it" {
  run_as_written()
  Fs.files["com.zone"].extend("\n$INCLUDE /etc/hosts")
  write("copy/etc/hosts", "pc A 192.0.2.3")
  expect main() == 1 and Log.lines[0].contains("com.zone: line 5: \"$INCLUDE\" needs --root")

  Env.arguments = ["--root", "gone", "com.zone"]
  expect main() == 1 and Log.lines.last() == "zones: gone: no such file or folder"

  Env.arguments = ["--root", "copy", "com.zone"]
  Stdin.after(1s, "5")
  Stdin.after(2s, "q")
  expect main() == 0 and Stdout.out.contains("copy/etc/hosts")
}

fn write_zone(file: Str, lines: [Str]) { write("copy/var/named/{file}", lines.join("\n")) }

fn configure(lines: [Str], arguments: [Text] = []) {
  write("copy/etc/named.conf", "options \{ directory \"/var/named\"; };\n{lines.join("\n")}")
  Env.arguments = ["--root", "copy", "--config", "copy/etc/named.conf"]
  Env.arguments.extend(arguments)
}

// Loads what the arguments name, as main does, and gives a screen that can be read back.
pub fn start(size: (Int, Int) = (200, 40)) -> Rig {
  Rig.new(load_all(cli.read<Options>("zones")), size)
}

test "a server's zones are loaded under their names, and nothing else is" {
  configure([
    `include "/etc/rndc.key";`,
    `zone "." { type hint; file "root.hints"; };`,
    `zone "2.0.192.in-addr.arpa" IN { type master; file "db.192.0.2"; };`,
    `/* zone "example.net" { type master; file "net.bak"; }; */`,
    `// zone "a.test" { type master; file "net.bak"; };`,
    `# zone "b.test" { type master; file "net.bak"; };`,
    `include "/etc/named.conf.local";`,
  ])

  local = [
    `zone "example.net" { type slave; masters { 192.0.2.53 key "x"; };`,
    `file "/var/named/net.zone"; };`,
  ]

  write("copy/etc/named.conf.local", local.join("\n"))
  write_zone("db.192.0.2", [soa, "1 PTR www.example.net."])
  write_zone("net.zone", [soa, "www A 192.0.2.1"])
  write_zone("net.bak", [soa, "www A 192.0.2.66"])

  var rig = start()
  expect rig.press("/www.example.net\r").contains("A     192.0.2.1 ")
  expect rig.press("/1.2.0.192.in-addr.arpa PTR\r").contains("PTR   www.example.net. ")
  expect file_rows(rig.press("5"))
    == ["rndc.key: not loaded", "db.192.0.2: 2.0.192.in-addr.arpa.", "net.zone: example.net."]
}

fn configure_parked(arguments: [Text] = []) {
  zones = [primary("a.test", "parked"), primary("b.test", "parked"), primary("d.test", "d")]
  configure([zones.join("\n"), `zone "c.test" { type secondary; };`], arguments)
  write_zone("parked", [soa, "@ A 192.0.2.9", "www CNAME @"])
  write_zone("d", ["$ORIGIN e.test.", soa])
}

test "one file serves many zones, and a zone that isn't loaded is listed by name" {
  configure_parked()
  var rig = start()
  screen = rig.press("/www.b.test\r")
  expect screen.contains("(CNAME) for b.test.") and screen.contains("A     192.0.2.9 ")
  expect rig.press("/{each("c", "d", "e")}.test\r").contains("UNKNOWN")

  files = rig.press("5")
  expect file_rows(files) == [
    "d: d.test. not loaded",
    "named.conf: c.test. not loaded",
    "parked: a.test.",
    "parked: b.test.",
  ]
  expect files.contains("NOT LOADED: line 2: the SOA is at e.test., but the zone is d.test.")
  expect rig.press("j").contains("NOT LOADED: line 5: the zone has no file")
}

test "a draft replaces the server's copy, and includes files as that would" {
  configure_parked(["draft"])
  write("draft", "{head}{each("@ A 192.0.2.7", "$INCLUDE apex")}")
  write_zone("apex", ["@ A 192.0.2.7"])

  var rig = start()
  expect rig.press("/a.test\r").contains("A     192.0.2.7 ")
  expect rig.press("/www.a.test\r").contains("NO SUCH NAME")
  expect rig.press("/www.b.test\r").contains("A     192.0.2.9 ")
  expect file_rows(rig.press("5")).has("parked: a.test. passed over")
  expect rig.press("jj").contains("PASSED OVER: the zone a.test. comes from draft ")
}

fn configure_views(arguments: [Text]) {
  inside = [primary("a.test", "a.in"), primary("b.test", "bare"), primary("c.test", "bare")]
  outside = [primary("a.test", "a.out"), `zone "b.test" { in-view "inside"; };`]
  configure(
    [`view "inside" {`, inside.join(""), `}; view "outside" {`, outside.join(""), "};"],
    arguments,
  )
  write_zone("a.in", [soa, "www A 10.0.0.1"])
  write_zone("a.out", [soa, "www A 192.0.2.1"])
  write_zone("bare", [soa])
}

test "only the view that's named is loaded" {
  configure_views(["--view", "outside"])
  var outside = start()
  expect outside.press("/www.a.test\r").contains("A     192.0.2.1 ")
  expect outside.press("/c.test\r").contains("UNKNOWN")
  expect outside.press("/b.test SOA\r").contains("ANSWER")

  configure_views(["--view", "inside"])
  var inside = start()
  expect inside.press("/www.a.test\r").contains("A     10.0.0.1 ")
}

test "if no view is picked, it prints their names" {
  configure_views(if each(true, false) { ["--view", "lab"] } else { [] })
  expect main() == 2
  expect Log.lines == ["zones: --view has to name one of these views: inside, outside"]
}

test "if there are no views, it names the includes that could have held them" {
  write("srv/named.conf", `include "views.conf";`)
  Env.arguments = ["--root", "srv", "--config", "srv/named.conf", "--view", "inside"]
  expect main() == 2
  expect Log.lines == [
    "zones: --view was given, but the configuration has no views; srv/views.conf wasn't read: no such file or folder",
  ]
}

const hosts: List<Str> = ["pc A 192.0.2.3", "$ORIGIN x.a.test.", "y A 192.0.2.4"]

fn write_including_zone(directive: Str) {
  write_zone("a", [soa, "www A 192.0.2.1", directive, "  AAAA 2001:db8::1", "mail A 192.0.2.2"])
}

test "included records answer as written ones do" {
  configure([primary("a.test", "a")])
  write_including_zone("$INCLUDE hosts lab")
  write_zone("hosts", hosts)

  var rig = start()
  screen = rig.press("5")
  expect screen.contains("LOADED: 6 records") and screen.contains("copy/var/named/hosts")
  expect rig.press("/pc.lab.a.test\r").contains("A     192.0.2.3 ")
  expect rig.press("/y.x.a.test\r").contains("A     192.0.2.4 ")
  expect rig.press("/mail.a.test\r").contains("A     192.0.2.2 ")
  expect rig.press("/lab.a.test\r").contains("NO SUCH TYPE")
  expect rig.press("/www.a.test AAAA\r").contains("AAAA  2001:db8::1 ")
}

type Trouble = missing | mistaken | circular | linked | climbing

test "a zone is unknown if what it includes can't be used" {
  configure([primary("a.test", "a"), primary("test", "test")])
  write_zone("test", [soa, "a NS ns.example."])
  write_including_zone("$INCLUDE hosts lab")
  write("hosts", hosts.join("\n"))
  reason = match each(Trouble.all) {
    :missing => "copy/var/named/hosts can't be read: no such file or folder"
    :mistaken => {
      write_zone("hosts", [hosts[0], hosts[1], "y A 192.0.2.400"])
      `in copy/var/named/hosts: line 3: "192.0.2.400" isn't an IPv4 address`
    }
    :circular => {
      write_zone("hosts", hosts + ["$INCLUDE hosts"])
      "in copy/var/named/hosts: line 4: copy/var/named/hosts includes itself"
    }
    :linked => {
      file_details.make_symlink("/here/hosts", "copy/var/named/hosts")
      "copy/var/named/hosts can't be read: it leads out of copy"
    }
    :climbing => {
      write_including_zone("$INCLUDE ../../../hosts lab")
      "copy/var/named/../../../hosts can't be read: it leads out of copy"
    }
  }

  var rig = start()
  expect rig.press("/www.a.test\r").contains("UNKNOWN: the zone a.test. wasn't loaded.")
  expect rig.press("5").contains("NOT LOADED: line 3: {reason}")
}

test "a malformed configuration stops the program, and its secret isn't shown" {
  configure([`key "x" { secret "c2VjcmV0";`], ["com.zone"])
  expect main() == 1 and Log.lines == [`zones: copy/etc/named.conf: line 2: a { is never closed`]
}

test "a key file that's taken for a zone's is refused before its secret" {
  configure([primary("a.test", "/etc/rndc.key"), primary("b.test", "b")])
  write_zone("b", [soa, "$INCLUDE /etc/rndc.key"])
  gap = each(" ", "\n\t")
  write("copy/etc/rndc.key", "key \"x\" \{{gap}secret \"c2VjcmV0\";{gap}};")
  expect main() == 1 and Log.lines.size == 3
  expect not Log.lines.any(line => line.contains("c2VjcmV0"))
}

test "if none of a server's zones loads, each is named with its reason" {
  configure([primary("a.test", "gone")])
  expect main() == 1
  expect Log.lines[0] == "zones: a.test. in copy/var/named/gone: no such file or folder"

  Env.arguments = ["--root", "copy", "--config", "gone"]
  expect main() == 1 and Log.lines.last() == "zones: gone: no such file or folder"
}

test "an option that needs another says so" {
  (option, needed) = each(("--config", "--root"), ("--view", "--config"))
  Env.arguments = [option, "x", "com.zone"]
  expect main() == 2 and Log.lines.any(line => line.contains("{option} needs {needed}"))
}

test "whatever the disk does, a server's zone is loaded whole or else reported" {
  configure([`include "zones";`])
  write_zone("zones", [primary("a.test", "a")])
  write_including_zone("$INCLUDE hosts lab")
  write_zone("hosts", hosts)
  options = cli.read<Options>("zones")
  simulate(() => {
    loader = load_all(options) catch _ { return }
    [source] = loader.ledger.sources else panic("the zone or its include has one row")
    match source.status {
      :loaded(summary) => expect summary.record_count == 6
      :passed_over(_) => panic("the zone has only one file")
      :refused(_) => expect loader.zones.by_apex.is_empty()
    }
  })
}

const readme: [u8] = embed "../README.md"

test "the sample brings up the page that README.md shows" {
  for (path, bytes) in sample { Fs.files["sample/{path}"] = copy bytes }

  Env.arguments = ["sample"]
  var rig = start(size: (120, 50))
  cells = rig.press("/www.shop.test\r").lines().filter_map(line => line.cut_text("││").1)
  page = cells.map(cell => "{"   {cell.trim_suffix("│")}".trim_end()}").join("\n").trim_end()
  expect page.starts_with("    ANSWER") and readme.contains("\n\n{page}\n\nThe answer comes first.")
}

const sample_server = embed "../sample_server/"

test "the sample server answers as README.md says" {
  for (path, bytes) in sample_server { Fs.files["copy/{path}"] = copy bytes }

  (view_name, address, lab) =
    each(("inside", "10.0.0.2", "A     10.0.0.107 "), ("outside", "192.0.2.80", "NO SUCH NAME"))
  Env.arguments = ["--root", "copy", "--config", "copy/etc/named.conf", "--view", view_name]
  var rig = start()
  expect rig.press("/www.ofice.test\r").contains("A     {address} ")
  expect rig.press("/pc07.lab.office.test\r").contains(lab)
  expect file_rows(rig.press("5")).filter(row => row.contains("not loaded"))
    == ["rndc.key: not loaded"]
}
