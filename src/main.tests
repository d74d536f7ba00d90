// Runs the real main on a simulated machine, where waiting takes no time. The tests of each rule
// use these helpers, and those here are just of starting the form.
import csv
import extra/tui
import server/scenarios {
  HostProcess, becomes_true, main_host, read_file, run_command, start_command, wait, write_file,
}
import ./samples { headings, table_files }
import /test/keyboard { quit, reply_keys }

// The keys that fill in the facts of `plain_draft`.
pub const plain_facts = "T1\rLove Lane\rBangor\r5/4/2027\r9/4/2027"

pub fn in_office(scene: fn()) {
  scenarios.run(main, autostart: false, () => {
    for (name, contents) in table_files { write_file("tables/{name}", contents) }
    scene()
  })
}

pub fn screen(form: HostProcess) -> Text {
  var pane = tui.Pane.new(80, 24, 0)
  _ = pane.push(form.terminal_output().bytes)
  pane.frame(0).text()
}

// Types the keys, and waits for the screen to show the text.
pub fn press(form: HostProcess, keys: Str, expected: Str) {
  form.type_text(keys)
  expect becomes_true(2s, () => screen(form).contains(expected))
}

pub fn open_form() -> HostProcess {
  form = start_command("closure", has_terminal: true)
  press(form, "", "quit")
  form
}

// Opens the form on a closure that was saved earlier.
pub fn open_closure(saved: Draft) -> HostProcess {
  write_draft(saved)
  open_form()
}

pub fn write_draft(draft: Draft) {
  write_file("closure/draft.json", closure_folder.draft_json(draft))
}

pub fn close_form(form: HostProcess) {
  form.type_text(quit)
  expect form.wait_for_exit(5s) == 0
}

pub fn notices(issue: Int) -> List<Text> {
  ["welsh", "english"].filter_map(language => read_file("closure/issue-{issue}/{language}.txt"))
}

pub fn short_notices(issue: Int) -> List<Text> {
  ["welsh", "english"].filter_map(
    language => read_file("closure/issue-{issue}/short-{language}.txt")
  )
}

// Every file below a folder, by its path.
pub fn files_in(folder: Str) -> Map<Text, List<u8>> {
  var files = main_host().edit_disk(disk => disk.files)
  files.retain((path, _) => path.starts_with("{folder}/"))
  files
}

pub fn saved_draft() -> Draft {
  wait(1s)
  json.decode_saved<Draft>(read_file("closure/draft.json") else panic("it's been saved"))
}

// The sheet's rows below its headings, once there's been time to save it.
pub fn saved_sheet() -> List<Text> {
  wait(1s)
  text = read_file("closure/for-translator.csv") else panic("there's always a sheet")
  expect text.starts_with("\u{feff}{headings}\r\n")
  csv.rows(text, ',')[1..].map(row => row.join(","))
}

pub const reply_path = "closure/from-translator.csv"

pub fn write_reply(lines: [Text]) {
  write_file(reply_path, "\u{feff}{headings}\r\n{lines.join("\r\n")}\r\n")
}

pub fn take_reply(form: HostProcess, shown: Str, count: Int) {
  press(form, reply_keys, shown)
  press(form, "y", "Took {count} answer")
}

test "a table that's missing or wrong is named" with scenarios {
  in_office(() => {
    expect run_command("closure --tables elsewhere").stderr.contains("elsewhere/mutations.csv")
    write_file("tables/places.csv", "english,welsh\nBala,\n")
    expect run_command("closure") == scenarios.CommandResult {
      exit_code: 1,
      stderr: "notice: \"places.csv\": line 2: a name is blank\n",
    }
  })
}

test "the form says so if there's no terminal" with scenarios {
  in_office(() => {
    outcome = run_command("closure")
    expect outcome.exit_code == 1 and outcome.stderr.contains("can't use the terminal")
  })
}
