// These tests run the real main on a simulated machine, so waiting takes no time.
import extra/tui
import server/scenarios {
  HostProcess, becomes_true, power_loss, read_file, read_file_bytes, remove_file, run_command,
  set_disk_fault, start_command, wait, write_file,
}
import ./keystrokes { down, escape, left, paste, right }

fn screen(program: HostProcess) -> Text {
  var pane = tui.Pane.new(80, 24, 0)
  _ = pane.push(program.terminal_output().bytes)
  pane.frame(0).text()
}

// Types the keys, and waits for the screen to show the text.
fn press(program: HostProcess, keys: Str, expected: Str) {
  program.type_text(keys)
  expect becomes_true(5s, () => screen(program).contains(expected))
}

fn launch(arguments: Str) -> HostProcess {
  program = start_command(arguments, has_terminal: true)
  press(program, "", "? help")
  program
}

// The ways to end the program, with its exit code when all is well, and when a save or an export
// failed.
table Ending | keys: Str | usual_code: Int | failure_code: Int {
  quit       | "q"       | 0               | 1
  ctrl_c     | "\x03"    | 130             | 1
  terminate  | ""        | 143             | 143
}

// Types the keys in `after`, ends the program with no pause, and waits for it to exit.
fn exit_code_at(program: HostProcess, ending: Ending, after: Str = "") -> Int? {
  program.type_text(after + ending.keys)
  if ending is :terminate { program.signal(:term) }
  program.wait_for_exit(10s)
}

// What the program left on the terminal when it ended.
fn printed(program: HostProcess) -> List<Text> {
  screen(program).lines().filter(line => not line.is_blank()).map(line => line.trim())
}

test "a new sheet shows the example, and looking at it writes nothing" with scenarios {
  scenarios.run(main, autostart: false, () => {
    program = launch("")
    press(program, "", "fails first at q^4: 576 is not -1472")
    expect exit_code_at(program, :quit) == 0 and read_file("sheet.txt") is none
    expect not screen(program).contains("Delta")
  })
}

const readme: Str = embed "../README.md"

// The lines as an indented block of Markdown, with an empty line on each side.
fn as_example(lines: [Str]) -> Text {
  "\n\n{lines.map(line => "    {line}".trim_end() + "\n").join("")}\n"
}

test "README.md's first sheet runs as shown" with scenarios {
  scenarios.run(main, autostart: false, () => {
    program = launch("week1.txt --empty --export week1.csv")
    keys = "r7\raDelta = q*prod(1 - q^n)^24\rmaguess = []\r0\r1\r-24\r252\r576\rcDelta\rx"
    press(program, keys, "Exported to week1.csv")
    expect readme.contains(as_example(screen(program).lines().filter(line => not line.is_blank())))
    expect exit_code_at(program, :quit) == 0
    exported = read_file("week1.csv") else panic("it wasn't exported")
    expect readme.contains(as_example(exported.lines()))
  })
}

test "terms that are typed in the wrong place write nothing" with scenarios {
  scenarios.run(main, autostart: false, () => {
    program = launch("")
    press(program, "{right.repeat(4)}g6\r-6048\r-16744\r", "a guess has no gaps, so type q^5 first")
    press(program, "{left}{left}4\r0\r", "only a guess has terms to type")
    expect exit_code_at(program, :quit) == 0 and read_file("sheet.txt") is none
  })
}

test "an edit that changes nothing can't be undone, and writes nothing" with scenarios {
  scenarios.run(main, autostart: false, () => {
    program = launch("")
    press(program, "e\rr100\ru", "Not done: there's nothing to undo")
    expect exit_code_at(program, :quit) == 0
    expect read_file("sheet.txt") is none and read_file("coefficients.csv") is none
  })
}

fn launch_and_edit() -> HostProcess {
  program = launch("week1.txt --empty")
  press(program, "af = sigma(1)\rm", "holds through q^99")
  program
}

fn expect_edit_survived() {
  expect read_file("week1.txt") == "rows 100\ncolumn f = sigma(1)\nclaim f is multiplicative\n"
  again = launch("week1.txt")
  press(again, "", "holds through q^99")
  expect exit_code_at(again, :quit) == 0
}

test "an edit that's on the screen survives however the program ends" with scenarios {
  ending = each(Ending.all)
  scenarios.run(main, autostart: false, () => {
    program = launch_and_edit()
    expect exit_code_at(program, ending) == ending.usual_code
    expect not screen(program).contains("sigma")
    expect_edit_survived()
  })
}

test "an edit that's on the screen survives a power cut" with scenarios {
  scenarios.run(main, autostart: false, () => {
    _ = launch_and_edit()
    power_loss()
    expect_edit_survived()
  })
}

test "two copies on one sheet can't overwrite each other" with scenarios {
  scenarios.run(main, autostart: false, () => {
    copies = [launch("--empty"), launch("--empty")]

    // Both get all their keys before either is waited for, so that their saves and exits race.
    copies[0].type_text("af = 0\rq")
    copies[1].type_text("af = 1\rq")
    codes = copies.map(program => program.wait_for_exit(10s))
    winner = codes.find(0) else panic("neither was saved")
    expect read_file("sheet.txt") == "rows 100\ncolumn f = {winner}\n"
    expect codes[1 - winner] == 1
    expect copies[1 - winner].terminal_output().contains("column f = {1 - winner}")
  })
}

test "a save that fails is shown, and tried again" with scenarios {
  scenarios.run(main, autostart: false, () => {
    program = launch("--empty")
    set_disk_fault(:full)
    press(program, "af = q\r", "NOT SAVED")
    set_disk_fault(:ok)
    expect exit_code_at(program, :quit) == 0
    expect read_file("sheet.txt") == "rows 100\ncolumn f = q\n"
  })
}

test "a saved sheet is printed at the end if its file has been replaced or removed" with scenarios {
  (theirs, reason): (Text?, Text) = each(
    (some("rows 10\n"), "sheet.txt was changed by something else"),
    (none, "sheet.txt: no such file or folder"),
  )
  scenarios.run(main, autostart: false, () => {
    program = launch("")
    press(program, "ab = [1, 2, 3]\r", "known through q^2")
    ours = read_file("sheet.txt") else panic("it wasn't saved")
    if theirs is some(text) { write_file("sheet.txt", text) } else { remove_file("sheet.txt") }
    expect exit_code_at(program, :quit) == 1 and read_file("sheet.txt") == theirs

    expect ours.contains("column b = [1, 2, 3]\n")
    complaint = "qsheet: the sheet is printed above, since it couldn't be saved: {reason}"
    expect printed(program).join("") == ours.lines().join("") + complaint
  })
}

test "a file that was written again with the same text still has the sheet" with scenarios {
  scenarios.run(main, autostart: false, () => {
    program = launch("")
    press(program, "ab = [1, 2, 3]\r", "known through q^2")
    ours = read_file("sheet.txt") else panic("it wasn't saved")
    remove_file("sheet.txt")
    write_file("sheet.txt", ours)
    expect exit_code_at(program, :quit) == 0 and printed(program).is_empty()
  })
}

test "a run that changed nothing ends quietly, whatever became of the file" with scenarios {
  scenarios.run(main, autostart: false, () => {
    write_file("sheet.txt", Sheet.example().text())
    program = launch("")
    write_file("sheet.txt", "rows 10\n")
    expect exit_code_at(program, :quit) == 0 and printed(program).is_empty()
    expect read_file("sheet.txt") == "rows 10\n"
  })
}

// The sheets here differ only in their rows, and there are few, so that a text often comes back.
type FewRows = Int where 1 <= it <= 3
type SaveStep = set_rows(FewRows, is_disk_full: Bool) | undo | overwrite(FewRows) | remove

test "a run that changed the sheet ends with it in the file, or else printed" (
  steps: List<SaveStep>,
  had_file: Bool,
  ending: Ending,
) with scenarios {
  scenarios.run(main, autostart: false, () => {
    if had_file { write_file("sheet.txt", "rows 100\n") }
    program = launch("--empty")
    var rows = 100, past = List<Int>(), has_changed = false
    for step in steps.first_items(6) {
      match step {
        :set_rows(count, is_disk_full) => if count != rows {
          if is_disk_full { set_disk_fault(:full, optional: true) }
          program.type_text("r{count}\r")
          past.push(replace(edit rows, count))
          has_changed = true
        }
        :undo => {
          program.type_text("u")
          rows = past.pop() else rows
        }
        :overwrite(count) => write_file("sheet.txt", "rows {count}\n")
        :remove => if read_file("sheet.txt") is not none { remove_file("sheet.txt") }
      }

      wait(1s)
      set_disk_fault(:ok)
    }

    (found, will_retry) = (read_file("sheet.txt"), screen(program).contains("NOT SAVED"))
    code = exit_code_at(program, ending)
    (remaining, ours) = (read_file("sheet.txt"), "rows {rows}\n")
    expect remaining == found or (will_retry and remaining == ours)
    if has_changed and remaining != ours {
      expect code == ending.failure_code and printed(program).first() == "rows {rows}"
    } else {
      expect code == ending.usual_code and printed(program).is_empty()
    }
  })
}

test "a file that isn't a sheet is left alone" with scenarios {
  scenarios.run(main, autostart: false, () => {
    write_file("list.txt", "milk and eggs")
    result = run_command("list.txt")
    expect result.exit_code == 1 and result.stderr.contains("list.txt: line 1: expected rows")
    expect read_file("list.txt") == "milk and eggs"
  })
}

test "a file that isn't text is left alone" with scenarios {
  scenarios.run(main, autostart: false, () => {
    bytes: List<u8> = [0xFF]
    write_file("sheet.txt", bytes)
    result = run_command("")
    expect result.exit_code == 1 and result.stderr == "qsheet: sheet.txt: it isn't UTF-8 text\n"
    expect read_file_bytes("sheet.txt") == bytes
  })
}

test "it says so if there's no terminal" with scenarios {
  scenarios.run(main, autostart: false, () => {
    result = run_command("")
    expect result.exit_code == 1 and result.stderr.contains("can't use the terminal")
  })
}

test "x exports the sheet as it is now" with scenarios {
  scenarios.run(main, autostart: false, () => {
    program = launch("--empty")
    press(program, "r2\raf = 1 + q\rx", "Exported to coefficients.csv")
    expect read_file("coefficients.csv") is some(text) and text.starts_with("n,f\n0,1\n1,1\n\n")
    expect exit_code_at(program, :quit, after: "e + q\rx") == 0
    expect read_file("coefficients.csv") is some(later) and later.starts_with("n,f\n0,1\n1,2\n\n")
  })
}

test "an export asks before it replaces a file, and says if it fails" with scenarios {
  scenarios.run(main, autostart: false, () => {
    write_file("out.csv", "precious")
    program = launch("--export out.csv")
    press(program, "x", "Replace it?")
    press(program, "n?", "FORMULAS")
    set_disk_fault(:full)
    press(program, "?xy", "Not done: can't export to out.csv")
    expect read_file("out.csv") == "precious"
    set_disk_fault(:ok)
    press(program, "xy", "Exported to out.csv")
    expect exit_code_at(program, :quit) == 0
  })
}

test "a pasted y doesn't answer the export's question, and Esc drops it" with scenarios {
  scenarios.run(main, autostart: false, () => {
    write_file("coefficients.csv", "precious")
    program = launch("")
    press(program, "x", "Replace it?")
    program.type_text(paste("y"))
    wait(1s)
    expect screen(program).contains("Replace it?")
    program.type_text(escape)
    expect becomes_true(5s, () => not screen(program).contains("Replace it?"))
    expect exit_code_at(program, :quit) == 0 and read_file("coefficients.csv") == "precious"
  })
}

test "an export asks again if its file has changed since the last one" with scenarios {
  scenarios.run(main, autostart: false, () => {
    program = launch("")
    press(program, "x", "Exported to coefficients.csv")
    write_file("coefficients.csv", "the table, with my notes")
    press(program, "x", "Replace it?")
    expect exit_code_at(program, :quit, after: "n") == 0
    expect read_file("coefficients.csv") == "the table, with my notes"
  })
}

fn top_line(program: HostProcess) -> Text { screen(program).cut('\n').0.trim() }

const usual_title = "Modular form coefficient sheet · sheet.txt"
const disk_full = "out.csv: the disk is full"
const no_folder = "no/x.csv: no such file or folder"

test "an export that failed stays on the top line, and is reported at the end" with scenarios {
  scenarios.run(main, autostart: false, () => {
    program = launch("--export no/x.csv")
    press(program, "x{down}", "q^1: 240")
    expect top_line(program) == "NOT EXPORTED: {no_folder}"
    expect exit_code_at(program, :quit) == 1
    expect printed(program) == ["qsheet: can't export to {no_folder}"]
  })
}

test "an export that fails just before the end is reported" with scenarios {
  ending = each(Ending.quit, :ctrl_c)
  scenarios.run(main, autostart: false, () => {
    program = launch("--export no/x.csv")
    expect exit_code_at(program, ending, after: "x") == 1
    expect printed(program) == ["qsheet: can't export to {no_folder}"]
  })
}

test "an export that succeeds makes up for one that failed" with scenarios {
  scenarios.run(main, autostart: false, () => {
    program = launch("--export no/x.csv")
    press(program, "x", "NOT EXPORTED")
    write_file("no/other.txt", "This makes the folder.")
    press(program, "x", "Exported to no/x.csv")
    expect top_line(program) == usual_title
    expect exit_code_at(program, :quit) == 0 and printed(program).is_empty()
  })
}

test "NOT SAVED goes before NOT EXPORTED, and both are reported at the end" with scenarios {
  scenarios.run(main, autostart: false, () => {
    program = launch("--empty --export no/x.csv")
    write_file("sheet.txt", "rows 10\n")
    press(program, "r5\rx", "Not done: can't export to {no_folder}")
    expect top_line(program) == "NOT SAVED: sheet.txt was changed by something else"
    expect exit_code_at(program, :quit) == 1
    lines = printed(program)
    expect lines[0] == "rows 5" and lines[1].starts_with("qsheet: the sheet is printed above")
    expect lines.last() == "qsheet: can't export to {no_folder}"
  })
}

type ExportStep = export(agrees: Bool) | export_to_full_disk | add_column | overwrite | remove

// What a step was seen to do.
type Seen { was_asked: Bool = false, was_exported: Bool = false }

// Takes the step in a program that exports to out.csv. A column that it adds is named c{index}.
fn take_step(program: HostProcess, step: ExportStep, index: Int) -> Seen {
  before = read_file("out.csv")
  var seen = Seen {}
  match step {
    :export(agrees) => seen = try_export(program, agrees)
    :export_to_full_disk => seen = try_export_to_full_disk(program)
    :add_column => press(program, "ac{index} = q\r", "known through")
    // The size stays the same, as when one digit is corrected.
    :overwrite => write_file("out.csv", "#".repeat(before?.size else 1))
    :remove => if before is not none { remove_file("out.csv") }
  }

  // An arrow clears the notice, so that the next step can't take it for its own.
  press(program, right, "? help")
  wait(1s)
  seen
}

// Presses x and answers any question, before which the file has to be untouched. Returns whether
// there was one.
fn press_export(program: HostProcess, agrees: Bool) -> Bool {
  before = read_file("out.csv")
  program.type_text("x")
  wait(1s)
  if not screen(program).contains("Replace it?") { return false }
  expect read_file("out.csv") == before
  program.type_text(if agrees { "y" } else { "n" })
  wait(1s)
  expect not screen(program).contains("Replace it?")
  true
}

fn try_export(program: HostProcess, agrees: Bool) -> Seen {
  was_asked = press_export(program, agrees)
  was_exported = screen(program).contains("Exported to out.csv")
  expect was_exported == (agrees or not was_asked)
  Seen { was_asked, was_exported }
}

fn try_export_to_full_disk(program: HostProcess) -> Seen {
  set_disk_fault(:full)
  was_asked = press_export(program, agrees: true)
  set_disk_fault(:ok)
  expect screen(program).contains("can't export to {disk_full}")
  Seen { was_asked }
}

// An export that fails leaves the file theirs, so the next one has to ask again.
test "an export asks exactly when its file isn't this run's" (steps: List<ExportStep>)
    with scenarios {
  scenarios.run(main, autostart: false, () => {
    program = launch("--empty --export out.csv")
    var ours: Text? = none, heading = "n"
    for index, step in steps.first_items(8) {
      before = read_file("out.csv")
      seen = take_step(program, step, index)
      if step is :add_column { heading += ",c{index}" }
      if step is not :export(_) | :export_to_full_disk { continue }

      expect seen.was_asked == (before is not none and before != ours)
      if seen.was_exported {
        ours = read_file("out.csv")
        expect ours is some(text) and text.starts_with("{heading}\n")
      } else {
        expect read_file("out.csv") == before
      }
    }
  })
}

test "a failed export stays on the top line until one works, or else is reported at the end" (
  steps: List<ExportStep>,
  ending: Ending,
) with scenarios {
  scenarios.run(main, autostart: false, () => {
    program = launch("--empty --export out.csv")
    var has_failed = false
    for index, step in steps.first_items(8) {
      if take_step(program, step, index).was_exported { has_failed = false }
      if step is :export_to_full_disk { has_failed = true }
      expect top_line(program) == if has_failed { "NOT EXPORTED: {disk_full}" } else { usual_title }
    }

    code = exit_code_at(program, ending)
    if has_failed {
      expect code == ending.failure_code
      expect printed(program) == ["qsheet: can't export to {disk_full}"]
    } else {
      expect code == ending.usual_code and printed(program).is_empty()
    }
  })
}

test "an export never replaces the sheet" with scenarios {
  scenarios.run(main, autostart: false, () => {
    program = launch("a.txt --export a.txt")
    press(program, "mx", "the export would replace the sheet itself")
    expect exit_code_at(program, :quit) == 0
  })
}

test "an export doesn't take the place of a sheet that has yet to be saved" with scenarios {
  arguments = each("a.txt --export a.txt", "a.txt --export ./a.txt", "coefficients.csv")
  scenarios.run(main, autostart: false, () => {
    program = launch(arguments)
    press(program, "x", "the export would replace the sheet itself")
    expect exit_code_at(program, :quit, after: "m") == 0
  })
}

test "eigenform claims are there after starting again, with the same verdicts" with scenarios {
  scenarios.run(main, autostart: false, () => {
    program = launch("")
    press(program, "r130\raf = q*prod(1 - q^n)^2*prod(1 - q^(11n))^2\rh2, level 11\rh2\r", "q^121")
    expect exit_code_at(program, :quit) == 0

    again = launch("")
    press(again, "\t{down.repeat(5)}", "f is an eigenform of weight 2, leve…  holds through q^129,")
    press(again, "x", "Exported to")
    expect exit_code_at(again, :quit) == 0
    verdicts = """
      "f is an eigenform of weight 2, level 11",holds so far,129,,
      f is an eigenform of weight 2,fails,121,121,"at q^121: a(1) * T11(11) = 1 * 12 = 12, but a(11) * a(11) = 1 * 1 = 1"
      """
    expect read_file("coefficients.csv") is some(text) and text.ends_with("{verdicts}\n")
  })
}
