// Loads a sheet, and saves it without overwriting what someone else has saved meanwhile.
import io
import ./mistake { Mistake }
import ./sheet { Sheet }

pub type SheetFile {
  pub readonly path: Path,
  // What the file holds if nobody else has changed it, where none means that it's missing. A save
  // that failed may have replaced it or not, so there can be several.
  expected: List<List<u8>?>,
  // The sheet that was loaded, or that the last save was given.
  latest: Frozen<Sheet>,
  has_saved: Bool = false,
  // Why that save failed, if it did, or why the file no longer had that sheet at the end.
  pub readonly problem: Text? = none,
}

// If the file is missing, the sheet is `fresh`, and nothing is written until it changes.
pub fn load(path: Path, take fresh: Sheet) -> (Sheet, SheetFile) {
  bytes = io.read(path) catch e {
    if e.reason is not :missing { fail Mistake { message: e.unquoted() } }
    return (fresh, SheetFile { path, expected: [none], latest: Frozen.of(fresh) })
  }

  text = bytes.utf8() else fail Mistake { message: "{path.display()}: it isn't UTF-8 text" }
  loaded = Sheet.parse(text) catch mistake {
    fail Mistake { message: "{path.display()}: {mistake.message}" }
  }

  (loaded, SheetFile { path, expected: [bytes], latest: Frozen.of(loaded) })
}

// Tries once for each new version of the sheet.
pub fn SheetFile.save_if_changed(edit self, current: Frozen<Sheet>) {
  if current.value != @latest.value { @save(current) }
}

// For the end of a run. It saves a sheet that has changed, or whose last save failed. If instead
// this run's last save worked, it checks that the file still has that sheet.
pub fn SheetFile.save_or_check(edit self, current: Frozen<Sheet>) {
  if current.value != @latest.value or @problem is not none {
    @save(current)
  } else if @has_saved {
    @check_file() catch e { @problem = @describe(e) }
  }
}

// This only reads, so that a full disk or a read-only folder doesn't fail it.
fn SheetFile.check_file(self) {
  stat = io.stat(@path) else fail io.error(@path, :missing)

  // Reading a pipe that has taken the file's place would never end.
  if stat.kind is not :file or not @is_ours(io.read(@path)) { fail io.error(@path, :changed) }
}

fn SheetFile.is_ours(self, found: [u8]?) -> Bool { @expected.any(ours => ours == found) }

fn SheetFile.save(edit self, current: Frozen<Sheet>) {
  bytes = current.value.text().into_bytes()
  @latest = current
  io.update(@path, wait: 2s, found => {
    if not @is_ours(found) { fail io.error(@path, :changed) }
    bytes
  }) catch e {
    @expected.push(bytes)
    @problem = @describe(e)
    return
  }

  @expected = [bytes]
  @has_saved = true
  @problem = none
}

fn SheetFile.describe(self, e: io.Error) -> Text {
  if e.reason is :changed {
    "{@path.display()} was changed by something else"
  } else {
    e.unquoted()
  }
}
