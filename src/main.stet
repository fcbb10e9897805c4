// feebands FOLDER
//
// Edits a mobile wallet's fee table on the terminal, and saves it in FOLDER as it changes.
// Exports go there too.
import cli
import io
import screen_io { ScreenIo }
import sockets
import terminal
import extra/term_ui as ui
import ./app { App, Notice }
import ./copies
import ./exports
import ./pricing { Pricing }
import ./table_file { TableFile }
import ./view

// There's no way around the checks on an export, or on replacing the table's file.
claim never uses files except [
  copies.keep,
  copies.latest,
  exports.write_tariff,
  exports.write_review,
  exports.write_changes,
  TableFile.load,
  TableFile.save,
]

// Only the user's Y says yes to a question.
claim never uses App.answer_yes except [view.answer]

// Edits the fee table in FOLDER, starting from a sample if there's none.
data Options { folder: cli.File }

Options is cli.Cli { folder as "FOLDER" }

// How long the program has to finish after a signal such as SIGTERM.
const time_to_stop = 5s

const save_interval = 250ms

type State {
  app: App,
  file: TableFile,
  // The table that this run started with.
  opened: Pricing,
  // The table that the file held when it was last read or written. It's none if there's no file
  // yet, or the last save failed.
  saved: Pricing?,
  // Whether any save so far has written a table other than `opened`.
  was_edit_ever_saved: Bool = false,
}

fn open(folder: Path) -> State {
  var file = TableFile.new()
  loaded = file.load(folder)
  var app = App(loaded else pricing.sample())
  app.notice = notice_of_copy(folder)
  opened = app.review.pricing
  State { opened, saved: if loaded is none { none } else { opened }, app, file }
}

fn notice_of_copy(folder: Path) -> Notice? {
  name = copies.latest(folder) catch e { return :warning("Can't look for unsaved edits: {e}") }
  :warning("Edits that couldn't be saved are in {try name}.")
}

// Whether the table on the screen is the one that was last read or written.
fn State.is_saved(self) -> Bool { @saved == @app.review.pricing }

fn State.differs_from_opened(self) -> Bool { @opened != @app.review.pricing }

// Whether the user has done anything that a failed save would lose. Once an edit has been saved,
// that includes undoing it.
fn State.has_edits_to_lose(self) -> Bool { @differs_from_opened() or @was_edit_ever_saved }

fn State.save(edit self, folder: Path) {
  claim before TableFile.save(_, into, written) {
    into == folder and written == old @app.review.pricing
  }

  claim @is_saved() == (TableFile.save returned _)
  claim @is_saved() == (@app.save_failure is none)

  // After a failure the file may hold either table, so even an undo has to be saved.
  @saved = none
  @file.save(folder, @app.review.pricing) catch e {
    @app.save_failure = "{e}"
    return
  }

  @saved = @app.review.pricing
  @app.save_failure = none
  if @differs_from_opened() { @was_edit_ever_saved = true }
}

// This runs after every key or timer.
fn run_pass(folder: Path, edit state: State) {
  export = view.show(edit state.app)
  handle_files(folder, edit state, export)
}

// Writes the export that a key has asked for, if any, and saves the table soon after it changes.
fn handle_files(folder: Path, edit state: State, export: view.Export?) {
  // What's exported is the table on the screen, whether or not that's been saved.
  claim before exports.write_tariff(into, file, exported) {
    into == folder and file == old state.file and exported == old state.app.review.pricing
  }

  claim before exports.write_review(into, file, exported) {
    into == folder and file == old state.file and exported.pricing == old state.app.review.pricing
  }

  claim before exports.write_changes(into, file, exported) {
    into == folder and file == old state.file and exported.pricing == old state.app.review.pricing
  }

  edit app = state.app
  match export {
    some(:tariff) => app.notice = exports.write_tariff(folder, state.file, app.review.pricing)
    some(:review) => app.notice = exports.write_review(folder, state.file, app.review)
    some(:changes) => app.notice = exports.write_changes(folder, state.file, app.review)
    none => {}
  }

  if not state.is_saved() and ui.every("save", save_interval) { state.save(folder) }
}

// Takes over the terminal, runs the view until it ends, and then puts the terminal back.
fn run_on_screen(folder: Path, edit state: State) -> ui.Ending {
  // Keys queue up while a change is checked, and Esc mustn't merge with the one behind it.
  options = ui.Options { theme: view.theme, uses_mouse: false, uses_alt: false }
  (ending, received) = terminal.full_screen(time_to_stop, screen => with ScreenIo = screen.io() {
    ui.run(edit state, options, (edit draft, edit provider) => with ui.View = edit provider {
      run_pass(folder, edit draft)
    })
  })

  // If a signal stopped the program, it exits by that signal once main has returned.
  if received is some(signal) { Signals.exit_with_signal(signal) }
  ending
}

fn main() -> u8 {
  options = cli.read<Options>("feebands") catch e { return cli.report(e) }
  folder = options.folder.path()
  var state = open(folder) catch e { return io.report(1, "feebands: can't open table.json: {e}") }
  ending = run_on_screen(folder, edit state) catch e {
    if state.has_edits_to_lose() { _ = close(folder, edit state) }
    return io.report(1, "feebands: can't use the terminal: {e}")
  }

  if not close(folder, edit state) { return 1 }
  match ending {
    :quit => 0
    :interrupted => 130  // as a shell reports Ctrl-C
  }
}

// The last thing that the editor does. Returns false if the table couldn't be saved. It's printed
// then, and copied if there are edits to lose.
fn close(folder: Path, edit state: State) -> Bool {
  claim if result { state.is_saved() } else { Console.print called }

  // An earlier save doesn't count, since anything may have happened to the file after it.
  claim if old state.differs_from_opened() { TableFile.save returned _ or Console.print called }

  // Printing isn't enough, since the terminal may have gone.
  claim if old state.differs_from_opened() { TableFile.save returned _ or io.save_new called }
  claim before copies.keep(into, kept) {
    into == folder
      and kept == old state.app.review.pricing
      and old state.has_edits_to_lose()
      and not (TableFile.save returned _)
  }

  // A signal mustn't cut this short. The print comes after it, since that can block.
  copied =
    sockets.ignore_signals([:hup, :int, :term, :quit], () => save_or_copy(folder, edit state))
  reason = state.app.save_failure else return true
  print_unsaved(state.app.review.pricing, reason, copied)
  false
}

type CopyResult = not_needed | written(Path) | failed(io.Error)

fn save_or_copy(folder: Path, edit state: State) -> CopyResult {
  if state.differs_from_opened() or not state.is_saved() { state.save(folder) }
  if state.is_saved() or not state.has_edits_to_lose() { return :not_needed }
  :written(copies.keep(folder, state.app.review.pricing) catch e { return :failed(e) })
}

fn print_unsaved(pricing: Pricing, reason: Str, copied: CopyResult) {
  about_copy: Text = match copied {
    :not_needed => ""
    :written(path) => "\nfeebands: a copy is in {path.display()}"
    :failed(e) => "\nfeebands: a copy couldn't be written either: {e}"
  }

  Console.print(table_file.text_of(pricing))
  io.print_error("feebands: can't save the table, so it's printed above: {reason}{about_copy}")
}
