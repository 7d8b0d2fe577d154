import system { FakeDisk }

with Fs, Disk, FileInfo, FileControl = FakeDisk.new()

fn version(number: Int) -> Frozen<Sheet> { Frozen.of(Sheet.parse("column f = {number}")) }

fn is_on_disk(number: Int) -> Bool { Fs.files.get("s.txt") == version(number).value.text().bytes }

fn put_on_disk(number: Int) {
  Fs.files["s.txt"] = version(number).value.text().into_bytes()
}

fn loaded() -> SheetFile { load("s.txt", Sheet.empty()).1 }

test "a sheet that was loaded is saved in its place, and only once it changes" {
  Fs.files["s.txt"] = copy "column f=0".bytes
  var file = loaded()
  file.save_or_check(Frozen.of(Sheet.parse("column f = 0")))
  expect io.read_text("s.txt") == "column f=0"
  file.save_if_changed(version(1))
  expect file.problem is none and is_on_disk(1)
}

test "a file that can't be read isn't taken for a new sheet" {
  put_on_disk(0)
  Fs.denied = ["s.txt"]
  expect loaded() fails Mistake { .. }
}

test "someone else's change is kept, even if it goes back to an earlier version" {
  put_on_disk(0)
  var file = loaded()
  file.save_if_changed(version(1))
  theirs = each(0, 9)
  put_on_disk(theirs)
  file.save_if_changed(version(2))
  file.save_or_check(version(2))
  expect file.problem == "s.txt was changed by something else" and is_on_disk(theirs)
}

test "a saved sheet counts as unsaved at the end if its file can't be read back" {
  var file = loaded()
  file.save_if_changed(version(1))
  Fs.denied = ["s.txt"]
  file.save_or_check(version(1))
  expect file.problem == "s.txt: access is denied"
}

test "what has taken a saved file's place isn't read at the end unless it's a file" {
  var file = loaded()
  file.save_if_changed(version(1))
  io.remove("s.txt")
  io.make_folders("s.txt")
  file.save_or_check(version(1))
  expect file.problem == "s.txt was changed by something else"
}

test "a saved sheet needs no more writing at the end" {
  var file = loaded()
  file.save_if_changed(version(1))
  Fs.failing_changes = List.filled_by(100, index => index)
  file.save_or_check(version(1))
  expect file.problem is none and is_on_disk(1)
}

test "whichever step of a save fails, it says so, and the next save works" {
  put_on_disk(0)
  var file = loaded()
  Fs.failing_changes = [each(0..12)]
  file.save_if_changed(version(1))
  expect is_on_disk(1) or (is_on_disk(0) and file.problem is not none)

  Fs.failing_changes = []
  file.save_if_changed(version(2))
  expect file.problem is none and is_on_disk(2)
}

test "a power cut leaves a whole sheet, which is the new one unless it said NOT SAVED" {
  put_on_disk(0)
  var file = loaded()
  Disk.power_loss_after = each(0..12)
  file.save_if_changed(version(1))
  Disk.restart(each(0..10))
  expect is_on_disk(1) or (is_on_disk(0) and file.problem is not none)
}
