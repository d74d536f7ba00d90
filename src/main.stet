// notice CLOSURE [--tables FOLDER]
//
// A form that makes Welsh and English road closure notices from one set of facts.
import cli
import io { Folder }
import json
import screen_io { ScreenIo }
import system
import terminal
import extra/term_ui as ui
import ./answers
import ./app { App }
import ./approval
import ./closure_folder
import ./draft { Draft }
import ./passage { Passage }
import ./places { OwnPlace }
import ./tables { BadTable, Tables }
import ./view

// Makes Welsh and English notices for a road closure, whose files are kept in the folder CLOSURE.
data Options {
  closure: cli.File,
  // the folder of templates, place names and letter tables, if it isn't ./tables
  tables: cli.File?,
}

Options is cli.Cli { closure as "CLOSURE", tables as "--tables FOLDER" }

// No other code can write a notice, or change one that's been published.
claim never uses files except [
  files.read,
  closure_folder.open,
  closure_folder.save_draft,
  closure_folder.publish,
]

// Reviews, publications and answers come only from the form, which claims that each waits for y.
claim never uses Passage.review except [show_form]
claim never uses closure_folder.publish except [show_form]
claim never uses App.take_answers except [show_form]

const save_interval = 500ms

// How long the program has to finish after a signal such as SIGTERM.
const time_to_stop = 5s

type Failure { message: LogLine }

// What's known of the draft, the translator's list and the sheet that are in the folder.
type Files = written_from(Draft) | need_writing

// The files need writing at the start, since new tables can change the translator's list. `tables`
// are the shared ones with `own_places` added, and are frozen because the state is copied at every
// key.
type State {
  app: App,
  files: Files = :need_writing,
  tables: Frozen<Tables>,
  own_places: Map<Text, OwnPlace> = Map(),
}

fn State.update_tables(edit self, shared_tables: Tables) {
  if @own_places == @app.draft.own_places { return }
  @own_places = @app.draft.own_places
  @tables = Frozen.of(shared_tables.with_places(@own_places.values()))
}

fn save_changes(folder: Folder, edit state: State) {
  if state.files is :written_from(draft) and draft == state.app.draft { return }
  state.files = :need_writing  // A save that fails may have changed some of the files.
  closure_folder.save_draft(folder, state.app.draft, state.tables.value)
  state.files = :written_from(state.app.draft)
}

// After a failure the officer can carry on typing, and the save is tried again.
fn autosave(folder: Folder, edit state: State) {
  if ui.every("save", save_interval) {
    state.app.save_error = none
    save_changes(folder, edit state) catch e { state.app.save_error = "{e}" }
  }
}

// Returns the message for the officer.
fn publish(folder: Folder, draft: Draft, tables: Tables) -> Text {
  // What's written is what was approved for this very draft.
  claim before closure_folder.publish(_, notices) {
    approval.approve(draft, tables) returned some(notices)
  }

  approved = approval.approve(draft, tables) else panic("the form only offers a draft that's ready")
  issue = {
    // The draft goes first, so that no crash leaves a notice that's newer than its draft.
    closure_folder.save_draft(folder, draft, tables)
    closure_folder.publish(folder, approved)
  } catch e {
    return "Publishing failed: {e}"
  }

  if issue.is_new {
    "Published both notices in {issue.name}."
  } else {
    "Nothing has changed since {issue.name}."
  }
}

fn show_form(folder: Folder, shared_tables: Tables, edit state: State) {
  // Nothing is marked as reviewed, published or taken, except in answer to y.
  claim before Passage.review(_) {
    last ui.is_pressed(key, mods, _) returned true and key == :char('y') and mods == :plain
  }

  claim before closure_folder.publish(_, _) {
    last ui.is_pressed(key, mods, _) returned true and key == :char('y') and mods == :plain
  }

  claim before App.take_answers(_, _) {
    last ui.is_pressed(key, mods, _) returned true and key == :char('y') and mods == :plain
  }

  tables = state.tables.value
  view.show(
    edit state.app,
    tables,
    draft => {
      state.files = :need_writing  // Publishing saves the draft too.
      publish(folder, draft, tables)
    },
    draft => answers.preview(closure_folder.load_reply(folder), draft, shared_tables),
  )

  state.update_tables(shared_tables)
  autosave(folder, edit state)
}

fn run_on_screen(folder: Folder, shared_tables: Tables, edit state: State) -> ui.Ending {
  (ending, received) = terminal.full_screen(time_to_stop, screen => with ScreenIo = screen.io() {
    ui.run(edit state, (edit current, edit provider) => with ui.View = edit provider {
      show_form(folder, shared_tables, edit current)
    })
  }) catch e {
    fail Failure { message: "can't use the terminal: {e}" }
  }

  // If a signal stopped the program, it exits by that signal once main has returned.
  if received is some(signal) { Signals.exit_with_signal(signal) }
  ending
}

fn load_tables(folder: Path) -> Tables {
  tables.load(folder) catch e {
    fail match e {
      io.Error(problem) => Failure { message: "can't read the tables: {problem}" }
      BadTable(bad) => Failure {
        message: "{bad.sheet.file_name()}: {system.unquoted_line(bad.message)}",
      }
    }
  }
}

fn run(closure: Path, tables_folder: Path) -> ui.Ending {
  // Every write goes through an open folder, and this is the only one that's open to edit.
  claim closure_folder.open.calls.size <= 1

  // However the form ends, the last save comes after it.
  claim after run_on_screen(_, _, _) returned _ { save_at_exit called }
  claim after run_on_screen(_, _, _) failed _ { save_at_exit called }

  shared_tables = Frozen.of(load_tables(tables_folder))
  (folder, _lock) = closure_folder.open(closure) catch e {
    if e.reason is :busy {
      fail Failure { message: "that closure is open in another form" }
    }

    fail Failure { message: "can't open the closure: {e}" }
  }

  draft = closure_folder.load_draft(folder) catch e {
    fail match e {
      io.Error(problem) => Failure { message: "can't read the draft: {problem}" }
      json.Error(problem) => Failure { message: "the draft is damaged: {problem}" }
    }
  }

  var state = State { app: App { draft }, tables: shared_tables }
  state.update_tables(shared_tables.value)

  // The draft is saved even if the terminal fails while it's in use.
  ending = run_on_screen(folder, shared_tables.value, edit state) catch failure {
    save_at_exit(folder, state)
    fail failure
  }

  save_at_exit(folder, state)
  ending
}

fn save_at_exit(folder: Folder, state: State) {
  // The draft is saved now or printed, since something else may have changed what was saved before.
  claim closure_folder.save_draft(draft: state.app.draft) returned _
    or Console.print(closure_folder.draft_json(state.app.draft)) called

  closure_folder.save_draft(folder, state.app.draft, state.tables.value) catch e {
    Console.print(closure_folder.draft_json(state.app.draft))
    fail Failure { message: "can't save the draft, so it's printed above: {e}" }
  }
}

fn main() -> u8 {
  options = cli.read<Options>("notice") catch e { return cli.report(e) }
  ending = run(options.closure.path(), options.tables?.path() else "tables") catch failure {
    return io.report(1, "notice: {failure.message}")
  }

  match ending {
    :quit => 0
    :interrupted => 130  // as a shell reports Ctrl-C
  }
}
