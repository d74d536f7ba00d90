// The folder that holds one closure's files. It's held open, since its path may come to name
// another closure's folder.
import file_details
import file_trees
import io { Folder }
import json
import system
import ./approval { Approved }
import ./bilingual { Language }
import ./draft { Draft }
import ./tables { Tables }
import ./translator
import ./worksheet { BadReply, Row }

const draft_file = "draft.json"
const issue_prefix = "issue-"

// Makes the folder if it's new, and keeps other forms out of it until the lock is dropped.
pub fn open(path: Path) -> (Folder, io.Lock) {
  folder = Folder.open_or_create(path)
  lock = folder.lock(wait: 0s)
  (folder, lock)
}

// A damaged draft is a failure, since starting afresh would save over it.
pub fn load_draft(folder: Folder) -> Draft {
  saved = folder.read(draft_file) catch io.Error { reason: :missing, .. } { return Draft {} }

  json.decode_saved<Draft>(saved)
}

pub fn draft_json(draft: Draft) -> Text { json.pretty(json.encode(draft)) + "\n" }

// Saves the draft, and the translator's list and sheet that follow from it.
pub fn save_draft(folder: Folder, draft: Draft, tables: Tables) {
  claim never uses files except [Folder.save]

  folder.save(draft_file, draft_json(draft))
  folder.save(translator.list_file, translator.list(draft, tables))
  folder.save(translator.sheet_file, worksheet.write(translator.rows(draft, tables)))
}

// A Folder follows no link, so this gives the name that one leads to. A name outside the folder is
// still refused when it's used.
fn follow_link(folder: Folder, name: Str) -> Text {
  if folder.stat(name)?.kind is not some(:link) { return name }
  system.decode_file_name(file_details.link_target_in(folder, name))
}

pub fn load_reply(folder: Folder) -> List<Row> {
  reply = folder.read(follow_link(folder, translator.reply_file)) catch e {
    fail if e.reason is :missing { BadReply.missing } else { BadReply.unreadable("{e}") }
  }

  worksheet.read(reply)
}

// The name of the folder that holds the notices. `is_new` is false if they were there already.
pub data Issue { name: Text, is_new: Bool }

// Writes the notices in a new folder, which appears whole or not at all, and never replaces one.
pub fn publish(folder: Folder, approved: Approved) -> Issue {
  claim before file_trees.save_tree_in_with(_, _, options, _) { not options.replace_target }
  claim never uses files except [files.read, Folder.sync, file_trees.save_tree_in_with, add_file]

  // Each file is given its own language's notice, and a new issue has both.
  claim before add_file(_, name, text) {
    (name == "welsh.txt" and text == approved.notice(:welsh))
      or (name == "english.txt" and text == approved.notice(:english))
      or (approved.short is some(short)
        and ((name == "short-welsh.txt" and text == short.text.welsh + "\n")
          or (name == "short-english.txt" and text == short.text.english + "\n")))
  }

  claim if succeeds and result.is_new {
    add_file(name: "welsh.txt") returned _ and add_file(name: "english.txt") returned _
  }

  claim if succeeds and result.is_new and approved.short is not none {
    add_file(name: "short-welsh.txt") returned _ and add_file(name: "short-english.txt") returned _
  }

  latest = folder.list_names().filter_map(name => issue_number(name)).max() else 0
  if holds(folder, follow_link(folder, "{issue_prefix}{latest}"), approved) {
    folder.sync()  // The run that wrote it may have stopped before its name reached the disk.
    return Issue { name: "{issue_prefix}{latest}", is_new: false }
  }

  name = "{issue_prefix}{Int(latest) + 1}"
  options = system.TreeOptions { max_total_bytes: Size.largest(), mode: 0o666 }
  file_trees.save_tree_in_with(
    folder,
    name,
    options,
    (edit tree) => for language in Language.all {
      add_file(edit tree, notice_file(language), approved.notice(language))
      if approved.short is some(short) {
        add_file(edit tree, "short-{notice_file(language)}", short.text.side(language) + "\n")
      }
    },
  )
  Issue { name, is_new: true }
}

fn add_file(edit tree: file_trees.TreeWriter, name: Str, text: Str) {
  tree.add_file(name, fill: add => add(text))
}

fn notice_file(language: Language) -> Text { "{language.name}.txt" }

fn issue_number(name: Str) -> u32? {
  digits = try name.strip_prefix(issue_prefix)
  u32.of(try digits.parse_digits(10))
}

// Only the full notices count, since an earlier issue may have no short ones.
fn holds(folder: Folder, issue: Str, approved: Approved) -> Bool {
  for language in Language.all {
    file = "{issue}/{notice_file(language)}"
    published = folder.read(file) catch io.Error { reason: :missing, .. } { return false }
    if published != approved.notice(language) { return false }
  }

  true
}
