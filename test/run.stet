// Types into the built program, PROGRAM, on a terminal of its own, and checks what it draws.
//
// The zone has 200,000 records, in the shapes that would make a careless filter take quadratic
// time.
import exec
import io
import net
import settings
import tasks
import extra/tui

const count = 50_000

// One loop of aliases, one chain of zones that each need the next, many hosts, and one crowded
// name.
fn large_zone() -> Text {
  var text = "@ SOA ns admin 1 2 3 4 5\nd{count} NS ns.d0\n"
  for at in 0..count {
    text.add("c{at} CNAME c{(at + 1) % count}\nd{at} NS ns.d{at + 1}\n")
    text.add("h{at} A 10.0.{at / 256}.{at % 256}\nmany TXT t{at}\n")
  }

  text
}

// Types the keys, and plays the program's output on `screen`, which is a terminal emulator, until
// that shows `text`.
fn press(terminal: net.Conn, edit screen: tui.Pane, keys: Str, text: Str) {
  terminal.add(keys.bytes)
  while not screen.frame(0).text().contains(text) {
    output = tasks.limit_waits(30s, () => terminal.next()) catch _ { none }
    _ = screen.push(output else panic("it didn't show {text}, but {screen.frame(0).text()}"))
  }
}

fn main() {
  program = settings.program("PROGRAM") else panic("PROGRAM isn't set")
  options = exec.Start {
    input: :terminal,
    output: :terminal,
    rows: 24,
    columns: 100,
    input_permit: exec.any_input(),
  }

  io.save("com.zone", large_zone())
  :started(child) = exec.start("{program} com.zone", options) else panic("it didn't start")
  terminal = Exec.stream(child, :input) else panic("it has no terminal")
  var screen = tui.Pane.new(100, 24, 0)
  press(terminal, edit screen, "", "Loops (50000)  3 Addresses (50001)  4 Disagreements (0)")
  press(terminal, edit screen, "jl", "ALIAS LOOP: the aliases come back to c0.com.")
  press(terminal, edit screen, "/h49999.com\r", "10.0.195.79")
  press(terminal, edit screen, "/many.com txt\r", "has 50,000 records")
  press(terminal, edit screen, "3j", "out of reach: ns.d2.com.")
  press(terminal, edit screen, "5", "LOADED: 200,002 records")
  terminal.add("q".bytes)

  // Read to the end, since it can't end while the terminal's buffer is full.
  while tasks.limit_waits(10s, () => terminal.next()) is not none {}
  if not exec.wait_for_end(child) is :exited(0) { panic("it didn't end cleanly") }
}
