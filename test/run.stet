// Types into the built program, PROGRAM, on a terminal of its own, and checks what it draws.
//
// The first zone has 200,000 records, in the shapes that would make a careless filter take
// quadratic time. Then comes a server with many zones, one of which is at both limits, and last
// some zones that are full of dead ends, or of records that lead into a loop of DNAMEs.
import exec
import io
import net
import settings
import tasks
import extra/tui

const count = 50_000

// One loop of aliases, one chain of zones that each need the next, many hosts, and one crowded
// name.
fn large_zone() -> Text {
  var text = "@ SOA ns admin 1 2 3 4 5\nd{count} NS ns.d0\n"
  for at in 0..count {
    text.add("c{at} CNAME c{(at + 1) % count}\nd{at} NS ns.d{at + 1}\n")
    text.add("h{at} A 10.0.{at / 256}.{at % 256}\nmany TXT t{at}\n")
  }

  text
}

// Types the keys, and plays the program's output on `screen`, which is a terminal emulator, until
// that shows `text`.
fn press(terminal: net.Conn, edit screen: tui.Pane, keys: Str, text: Str) {
  terminal.add(keys.bytes)
  while not screen.frame(0).text().contains(text) {
    output = tasks.limit_waits(30s, () => terminal.next()) catch _ { none }
    _ = screen.push(output else panic("it didn't show {text}, but {screen.frame(0).text()}"))
  }
}

// Runs the program until `converse` returns, and then quits it.
fn with_program<E>(
  command: exec.Command,
  columns: u8,
  converse: fn(net.Conn, edit tui.Pane) fails E,
) {
  options = exec.Start {
    input: :terminal,
    output: :terminal,
    rows: 24,
    columns,
    input_permit: exec.any_input(),
  }

  :started(child) = exec.start(command, options) else panic("it didn't start")
  terminal = Exec.stream(child, :input) else panic("it has no terminal")
  var screen = tui.Pane.new(columns, 24, 0)
  converse(terminal, edit screen)
  terminal.add("q".bytes)

  // Read to the end, since it can't end while the terminal's buffer is full.
  while tasks.limit_waits(10s, () => terminal.next()) is not none {}
  if not exec.wait_for_end(child) is :exited(0) { panic("it didn't end cleanly") }
}

// The zone big.test has 1,000 inclusions, one inside another, which generate 1,000,000 records.
fn save_large_server() {
  soa = "@ SOA ns admin 1 2 3 4 5"
  io.make_folders("server")
  io.save("server/parked", "{soa}\n@ A 192.0.2.9")
  io.save("server/big", "{soa}\n$INCLUDE part0")
  for at in 0..1000 {
    next = if at < 999 { "$INCLUDE part{at + 1}" } else { "" }
    text = "$GENERATE {at * 1000 + 1}-{at * 1000 + 1000} h$ A 192.0.2.1\n{next}"
    io.save("server/part{at}", text, durable: false)
  }

  var inside = `zone "big.test" { type primary; file "big"; };`
  var outside = `zone "big.test" { in-view inside; };`
  for at in 0..count {
    inside.add("zone p{at}.test \{ type primary; file parked; };\n")
    outside.add("zone p{at}.test \{ in-view inside; };\n")
  }

  io.save("server/conf", "view inside \{{inside}}; view outside \{{outside}};")
}

fn main() {
  program = settings.program("PROGRAM") else panic("PROGRAM isn't set")
  io.save("com.zone", large_zone())
  with_program("{program} com.zone", 100, (terminal, edit screen) => {
    press(terminal, edit screen, "", "Loops (50000)  3 Addresses (50001)  4 Disagreements (0)")
    press(terminal, edit screen, "jl", "ALIAS LOOP: the aliases come back to c0.com.")
    press(terminal, edit screen, "/h49999.com\r", "10.0.195.79")
    press(terminal, edit screen, "/many.com txt\r", "has 50,000 records")
    press(terminal, edit screen, "3j", "out of reach: ns.d2.com.")
    press(terminal, edit screen, "5", "LOADED: 200,002 records")
  })

  // A Command can't put options after a program that a setting names, so the shell starts this one.
  line = `exec "$PROGRAM" --root server --config server/conf --view outside`
  save_large_server()
  with_program("sh -c {exec.any_argument(line)}", 100, (terminal, edit screen) => {
    press(terminal, edit screen, "", "Files (50001)")
    press(terminal, edit screen, "5", "LOADED: 1,000,001 records")
    press(terminal, edit screen, "/h1000000.big.test\r", "192.0.2.1")
    press(terminal, edit screen, "/p49999.test\r", "192.0.2.9")
  })

  io.save("a.test", "@ SOA ns admin 1 2 3 4 5\n$GENERATE 1-1000000 h$ A 192.0.2.1")
  with_program("{program} a.test", 100, (terminal, edit screen) => {
    press(terminal, edit screen, "", "Files (1)")
    press(terminal, edit screen, "5", "LOADED: 1,000,001 records")
  })

  io.save("a.test", "@ SOA ns admin 1 2 3 4 5\n$GENERATE 1-{count} c$ CNAME c$\{1}")
  with_program("{program} a.test", 80, (terminal, edit screen) => {
    top = "1 Names  2 Loops (0)  3 Addre… (0)  4 Disag… (0)  5 Files (1)  6 Dead… (50000)"
    press(terminal, edit screen, "", top)
    press(terminal, edit screen, "6", "1 of 50000: c1.a.test.")
    press(terminal, edit screen, "", "NO SUCH NAME (NXDOMAIN): c50001.a.test.")
    press(terminal, edit screen, "\x1b[F", "50000 of 50000: c9999.a.test.")
  })

  // The apex has many dead ends, and many records point at one name that has many addresses.
  crowded = [
    "@ SOA ns admin 1 2 3 4 5",
    `$GENERATE 1-200000 @ MX "1 gone$"`,
    `$GENERATE 1-60000 host AAAA ::${0,0,x}`,
    `$GENERATE 1-200000 m$ MX "1 host"`,
  ]

  io.save("a.test", crowded.join("\n"))
  with_program("{program} a.test", 100, (terminal, edit screen) => {
    press(terminal, edit screen, "", "Dead ends (200000)")
  })

  for (lines, loop_count) in [
    ("old DNAME new\nnew DNAME old\n$GENERATE 1-200000 c$ CNAME h$.old", 200_002),
    ("old DNAME new\nnew DNAME old\n$GENERATE 1-200000 c$ MX \"1 h$.old\"", 2),
    ("@ DNAME v2\n$GENERATE 1-200000 c$ CNAME h$", 200_001),
  ] {
    io.save("a.test", "@ SOA ns admin 1 2 3 4 5\n{lines}")
    with_program("{program} a.test", 100, (terminal, edit screen) => {
      press(terminal, edit screen, "", "Loops ({loop_count})")
      press(terminal, edit screen, "", "Dead ends (0)")
    })
  }
}
