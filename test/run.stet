// Types into the built program, PROGRAM, on a terminal of its own, and checks what it draws. This
// covers what takes real time or memory: a long calculation, one that would never end, a large
// export or paste, the largest Hecke operator, and what stays on screen during slow work.
import exec
import io
import net
import settings
import tasks
import extra/tui

// Plays the program's output on `screen`, which is a terminal emulator, until that shows `text`.
fn wait_for(terminal: net.Conn, edit screen: tui.Pane, text: Str) {
  while not screen.frame(0).text().contains(text) {
    output = tasks.limit_waits(60s, () => terminal.next()) catch _ { none }
    _ = screen.push(output else panic("it didn't show {text}, but {screen.frame(0).text()}"))
  }
}

// Types each step's keys, waits for its text, and at the end quits.
fn play(steps: [(Text, Text)], variables: [exec.EnvVar] = [], exit_code: Int = 0) {
  program = settings.program("PROGRAM") else panic("PROGRAM isn't set")
  options = exec.Start {
    input: :terminal,
    output: :terminal,
    rows: 24,
    columns: 80,
    settings: variables,
    input_permit: exec.any_input(),
  }

  :started(child) = exec.start(program, options) else panic("it didn't start")
  terminal = Exec.stream(child, :input) else panic("it has no terminal")
  var screen = tui.Pane.new(80, 24, 0)
  for (keys, expected) in steps {
    terminal.add(keys.bytes)
    wait_for(terminal, edit screen, expected)
  }

  // Read to the end, since it can't end while the terminal's buffer is full.
  terminal.add("q".bytes)
  while tasks.limit_waits(60s, () => terminal.next()) is not none {}
  if not (exec.wait_for_end(child) is :exited(code) and code == exit_code) {
    panic("it didn't exit with {exit_code}")
  }
}

fn long_calculations() {
  steps: List<(Text, Text)> = [
    ("", "holds through q^99,"),
    // This result has to appear with no further key.
    ("r3001\r", "Delta = s11 mod 691      holds through q^3000,"),
    // A million rows would take days, and meanwhile nothing old is shown or exported.
    ("r1000000\r", "Delta is multiplicative  not checked yet"),
    ("x", "the table hasn't been worked out yet"),
    ("u", "holds through q^3000,"),
    ("x", "Exported to coefficients.csv"),
    ("r72057594037927936\r", "Stopped: the work ran out of memory"),
    // The work that was dropped or stopped doesn't hold up the next.
    ("r50\r", "holds through q^49,"),
    // This has 477,122 digits, and moving past it takes no longer than for a short number.
    ("abig = 3^1000000\r", "q^0: 179771011667"),
    ("{"\x1b[C\x1b[D".repeat(200)}\x1b[B", "q^1: 0"),
    ("r1000000\r", "Working out 1000000 rows"),
  ]
  play(steps)

  // Ramanujan's tau(1000), from the published table.
  exported = io.read_text("coefficients.csv")
  lines = exported.lines()
  row = lines[1001].split(',').list()
  if row[0] != "1000" or row[3] != "-30328412970240000" { panic("the export has {row}") }
}

// This sheet takes about 200 MB, and its export has 140 MB, so there's no room for copies of that.
fn export_with_little_memory() {
  io.remove("coefficients.csv")
  io.save("sheet.txt", "rows 140000\ncolumn f = 10^1000/(1 - q)\nclaim f = f\n")
  steps: List<(Text, Text)> = [("", "holds through q^139999,"), ("x", "Exported to")]
  play(steps, [exec.EnvVar { name: "STET_MEMORY", value: "500M" }])

  exported = io.read_text("coefficients.csv")
  lines = exported.lines()
  if lines[140000] != "139999,1{"0".repeat(1000)}"
      or lines.last() != "f = f,holds so far,139999,," {
    panic("the export doesn't reach its end")
  }
}

// The last row has 100 MB of digits, though the columns themselves fit.
fn export_that_runs_out_of_memory() {
  io.remove("coefficients.csv")
  copies = List.filled_by(100, index => "column c{index} = f\n").join("")
  io.save("sheet.txt", "rows 51\ncolumn f = 10^1000000*q^50\n{copies}")
  steps: List<(Text, Text)> = [
    ("", "known through q^50"),
    ("x", "NOT EXPORTED: coefficients.csv: the work ran out of memory"),
  ]
  play(steps, [exec.EnvVar { name: "STET_MEMORY", value: "220M" }], exit_code: 1)
}

fn long_paste() {
  io.save("sheet.txt", "rows 2\ncolumn g = []\n")
  digits = "1{"0".repeat(999_998)}7"
  play([
    ("", "g = []"),
    ("\x1b[200~{digits}\n\x1b[201~", "0007"),
    ("\r5\r", "known through q^1"),
    ("u", "Undid typing q^1 of g."),
  ])
  if io.read_text("sheet.txt") != "rows 2\ncolumn g = [{digits}]\n" {
    panic("the paste wasn't saved")
  }
}

fn large_hecke_operators() {
  io.save("sheet.txt", "rows 200000\ncolumn E4 = 1 + 240*sigma(3)\n")
  steps: List<(Text, Text)> = [
    ("", "known through q^199999"),
    ("h4\r", "E4 is an eigenform of weight 4  holds through q^199999,"),
    // This needs 2^(2^56 - 1), and can be dropped like any other endless work.
    ("h72057594037927936\r", "not checked yet"),
    ("u", "holds through q^199999,"),
    // The sum of the cubes of the divisors of a million.
    ("aA = hecke(1000000, E4, weight 4)\r", "known through q^0   q^0: 1152073183367326843"),
  ]
  play(steps)
}

const up = "\x1b[A"
const down = "\x1b[B"
const right = "\x1b[C"
const left = "\x1b[D"
const add_slow_column = "aP = 1/prod(1 - q^n)\r"

// P takes minutes at this size, so it's still being worked out at each later step.
fn reading_during_slow_work() {
  text = """
    rows 100000
    column s3 = sigma(3)
    column E4 = 1 + 240*s3
    column g = [0, 1, 9, 27]
    claim s3 is multiplicative
    claim g = s3
    """
  io.save("sheet.txt", text)
  io.remove("coefficients.csv")
  (holds, fails_first) =
    ("holds through q^99999, not checked further", "fails first at q^3: 27 is not 28")
  play([
    ("", holds),
    ("x", "Exported to"),
    (add_slow_column, "Working out 100000 rows…"),
    ("", "3 │     28✗     .    6720     27✗"),
    ("", "s3 is multiplicative  {holds}"),
    ("{right}g99999\r", "99999 │  1038392745572448      .  249214258937387520"),
    ("v", "q^99999: 249214258937387520"),
    ("", "known through q^99999"),
    ("v\t{down}\r", "3 │     28✗     .    6720     27✗"),
    ("{left}{left}m", "P is multiplicative   not checked yet"),
    ("\t{up}{up}d\t", "─\n✗ g = s3               {fails_first}"),
    ("e\x15P = 1/prod(1 + q^n)\r{right}d", "3 │     28✗     .     27✗"),
    ("u", "3 │     28✗     .    6720     27✗"),
    ("x", "the table hasn't been worked out yet"),
  ])

  // Nothing is kept from one run to the next.
  play([
    ("", "Working out 100000 rows…"),
    ("", "3 │      .      .      .      ."),
    ("", "g = s3               not checked yet"),
  ])

  before = io.read_text("coefficients.csv")
  io.remove("coefficients.csv")
  io.save("sheet.txt", text)
  play([
    ("", holds),
    ("{add_slow_column}x", "the table hasn't been worked out yet"),
    ("ux", "Exported to"),
  ])
  if io.read_text("coefficients.csv") != before { panic("undoing P changed the export") }
}

// With no limit, this power takes minutes to fill a large machine's memory.
fn reading_after_memory_runs_out() {
  io.remove("sheet.txt")
  steps: List<(Text, Text)> = [
    ("", "holds through q^99,"),
    ("abig = 2^72057594037927936\r", "Stopped: the work ran out of memory"),
    ("", "3 │    6720      .    -122976      252"),
    ("", "Delta = s11 mod 691      holds through q^99,"),
    ("", "guess = Delta            fails first at q^4: 576 is not -1472"),
  ]
  play(steps, [exec.EnvVar { name: "STET_MEMORY", value: "100M" }])
}

fn main() {
  long_calculations()
  export_with_little_memory()
  export_that_runs_out_of_memory()
  long_paste()
  large_hecke_operators()
  reading_during_slow_work()
  reading_after_memory_runs_out()
}
