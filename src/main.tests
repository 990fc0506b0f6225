// These tests run the real main on a fake terminal. Time is simulated, so waiting takes no time.
import sockets { FakeSignals }
import system { FakeDisk, FakeEnv, FakeLog, FakeStdin, FakeStdout }
import unix { FakeTerminal }
import ./helpers { dig_heading, dig_soa }

fn disk_with_zone() -> FakeDisk {
  var disk = FakeDisk.new()
  disk.files["com.zone"] =
    copy "$TTL 1h\n@ SOA ns admin ( 1 2 3 4 5 )\n  NS ns\nwww CNAME @ ; note".bytes
  disk
}

with Env = FakeEnv { vars: Map(), arguments: ["com.zone"] },
  Fs, Disk, FileInfo, FileControl = disk_with_zone(),
  Log = FakeLog.new(),
  Signals = FakeSignals.new(),
  Stdin = FakeStdin { input: [], stays_open: true },
  Stdout, Console = FakeStdout.new(),
  Terminal = FakeTerminal.new()

test "q quits, and the terminal is put back" {
  // If the q were lost, the program would rightly keep running.
  run_as_written()
  Stdin.after(1s, "j")
  Stdin.after(2s, "q")
  expect main() == 0 and Terminal.mode is :normal
  expect Stdout.out.contains("NODATA")
}

test "Ctrl-C isn't a success" {
  run_as_written()
  Stdin.after(1s, "\x03")
  expect main() == 130
}

test "the terminal is put back after SIGTERM" {
  run_as_written()  // If the signal were lost, the program would rightly keep running.
  Signals.after(1s, :term)
  _ = main()
  expect Terminal.mode is :normal and Signals.exit_signal == :term
}

test "it says so if there's no terminal" {
  Terminal.attached = false
  expect main() == 1 and Log.lines.any(line => line.contains("can't use the terminal"))
}

test "if no zone can be loaded, it says why and doesn't start" {
  Fs.files["com.zone"] = copy "www A oops".bytes
  expect main() == 1
  expect Log.lines
    == ["zones: com.zone: line 1: \"oops\" isn't an IPv4 address", "zones: no zone was loaded"]
}

test "a transfer that stopped after its first SOA is no zone" {
  Fs.files["com.zone"] = concat([dig_heading, dig_soa])
  Stdin.after(1s, "q")
  expect main() == 1
  expect Log.lines == [
    "zones: com.zone: line 1: the transfer didn't finish, so names may be missing",
    "zones: no zone was loaded",
  ]
}

test "it needs a path" {
  Env.arguments = []
  expect main() == 2
}

test "a file is included from beneath --root, and only with it" {
  run_as_written()
  Fs.files["com.zone"].extend("\n$INCLUDE /etc/hosts")
  Fs.files["copy/etc/hosts"] = copy "pc A 192.0.2.3".bytes
  expect main() == 1 and Log.lines[0].contains("com.zone: line 5: \"$INCLUDE\" needs --root")

  Env.arguments = ["--root", "gone", "com.zone"]
  expect main() == 1 and Log.lines.last() == "zones: gone: no such file or folder"

  Env.arguments = ["--root", "copy", "com.zone"]
  Stdin.after(1s, "5")
  Stdin.after(2s, "q")
  expect main() == 0 and Stdout.out.contains("copy/etc/hosts")
}
