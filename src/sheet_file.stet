// Loads a sheet, and saves it without overwriting what someone else has saved meanwhile.
import io
import ./formula { Mistake }
import ./sheet { Sheet }

pub type SheetFile {
  // What the file holds if nobody else has changed it, where none means that it's missing. A save
  // that failed may have replaced it or not, so there can be several.
  expected: List<List<u8>?>,
  // The sheet that was loaded, or that the last save was given.
  latest: Frozen<Sheet>,
  // Why that save failed, if it did.
  pub readonly problem: Text? = none,
}

// If the file is missing, the sheet is `fresh`, and nothing is written until it changes.
pub fn load(path: Path, take fresh: Sheet) -> (Sheet, SheetFile) {
  bytes = io.read(path) catch e {
    if e.reason is not :missing { fail Mistake { message: e.unquoted() } }
    return (fresh, SheetFile { expected: [none], latest: Frozen.of(fresh) })
  }

  text = bytes.utf8() else fail Mistake { message: "{path.display()}: it isn't UTF-8 text" }
  loaded = Sheet.parse(text) catch mistake {
    fail Mistake { message: "{path.display()}: {mistake.message}" }
  }

  (loaded, SheetFile { expected: [bytes], latest: Frozen.of(loaded) })
}

// Tries once for each new version of the sheet.
pub fn SheetFile.save_if_changed(edit self, path: Path, current: Frozen<Sheet>) {
  if current.value != @latest.value { @save(path, current) }
}

// Also tries again if the last save failed.
pub fn SheetFile.save_at_exit(edit self, path: Path, current: Frozen<Sheet>) {
  if current.value != @latest.value or @problem is not none { @save(path, current) }
}

fn SheetFile.save(edit self, path: Path, current: Frozen<Sheet>) {
  bytes = current.value.text().into_bytes()
  @latest = current
  io.update(path, wait: 2s, found => {
    if not @expected.any(ours => ours == found) { fail io.error(path, :changed) }
    bytes
  }) catch e {
    @expected.push(bytes)
    @problem = if e.reason is :changed {
      "{path.display()} was changed by something else"
    } else {
      e.unquoted()
    }

    return
  }

  @expected = [bytes]
  @problem = none
}
