// Runs the view with no terminal, and works its sheet out in place of the calculator.
import big { Integer }
import extra/term_ui as ui
import extra/tui { Frame }
import ./app { App }
import ./readback { spaced }
import ./results { Results }
import ./sheet { Sheet }
import ./view

// The sheet is worked out at once after each change, unless `is_slow` is set.
pub data Screen { state: App, session: ui.Session, is_slow: Bool = false }

pub fn open(take start: Sheet, size: (Int, Int) = (80, 24)) -> Screen {
  Screen { state: App.new(start), session: ui.Session.new(size) }
}

// Works the sheet out, and then nothing more until `is_slow` is cleared.
pub fn open_slow(take start: Sheet, size: (Int, Int) = (80, 24)) -> Screen {
  var screen = open(start, size)
  _ = screen.frame_after("")
  screen.is_slow = true
  screen
}

// Types the keys, and returns the frame after them.
pub fn Screen.frame_after(edit self, keys: Str) -> Frame {
  @session.send_keys(keys)
  @session.render((edit provider) => with ui.View = edit provider {
    if @state.current_results() is none and not @is_slow {
      @state.receive(Frozen.of(Results.of(@state.sheet.value)))
    }

    view.show(edit @state)
  })
}

// Types an edit and goes back to the table, dropping the line if it was refused.
pub fn Screen.frame_after_edit(edit self, keys: Str) -> Frame {
  _ = @frame_after(keys)
  (@state.mode, @state.pane) = (:browsing, :grid)
  @frame_after("")
}

// Types the keys, and returns the screen's lines, with single spaces between their words.
pub fn Screen.press(edit self, keys: Str) -> List<Text> {
  @frame_after(keys).text().lines().map(line => spaced(line))
}

// The terms of the guess that the cursor is in.
pub fn Screen.guess(self) -> List<Integer> {
  some(:guess(terms)) = @state.selected_column()?.formula else panic("the cursor is in a guess")
  terms
}
