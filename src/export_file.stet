// Writes the export's file when the user asks, without replacing any other file unasked.
import io
import tasks
import ./app { App, ExportRequest }
import ./export
import ./results { Results }

pub type ExportFile {
  path: Path,
  sheet_path: Path,
  // The file as this run left it. While it stays so, it's replaced without asking.
  last_written: io.Stat? = none,
  // Why the last export that was tried couldn't be written, if it couldn't.
  pub readonly problem: Text? = none,
}

pub fn ExportFile.new(path: Path, sheet_path: Path) -> ExportFile {
  ExportFile { path, sheet_path }
}

type Attempt = written(io.Stat?) | failed(problem: Text) | would_replace_sheet | needs_consent

// Makes the export that the user has asked for, if any, and tells them how it went.
pub fn ExportFile.answer_request(edit self, edit state: App) {
  request = state.export_request.take() else return
  found = state.current_results() else return state.refuse("the table hasn't been worked out yet")
  attempt = @attempt(found, request) catch e {
    Attempt.failed(match e {
      io.Error(failure) => failure.unquoted()
      tasks.StopReport(report) => "{@path.display()}: {report.reason}"
    })
  }

  match attempt {
    :written(stat) => {
      (@last_written, @problem) = (stat, none)
      state.notice = :news("Exported to {@path.display()}")
    }
    :failed(problem) => {
      @problem = problem
      state.refuse(complaint(problem))
    }
    :would_replace_sheet => state.refuse("the export would replace the sheet itself")
    :needs_consent => state.mode = :confirming_export
  }
}

// An export's problem as a sentence, for the screen and for the end of the run.
pub fn complaint(problem: Str) -> Text { "can't export to {problem}" }

fn ExportFile.attempt(self, found: Frozen<Results>, request: ExportRequest) -> Attempt {
  // Only `is_within` works on a new sheet, whose file isn't there yet.
  if io.is_same_file(@sheet_path, @path) or io.is_within(@path, @sheet_path) {
    return :would_replace_sheet
  }

  if request is :if_free and io.exists(@path) and not @is_ours() { return :needs_consent }

  // If memory ran out in the view's own task, the key would be undone, with no record of a failure.
  tasks.isolated(() => io.save_with(@path, add => export.write_csv(found.value, add)))
  :written(io.stat(@path))
}

fn ExportFile.is_ours(self) -> Bool {
  @last_written is not none and io.stat(@path) == @last_written
}
