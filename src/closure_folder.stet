// The folder that holds one closure's files.
import io
import json
import ./draft { Draft }

const draft_file = "draft.json"

// Makes the folder if it's new, and keeps other forms out of it until the lock is dropped.
pub fn open(folder: Path) -> io.Lock {
  io.make_folders(folder)
  io.lock("{folder}/", wait: 0s)
}

// A damaged draft is a failure, since starting afresh would save over it.
pub fn load_draft(folder: Path) -> Draft {
  saved = io.read("{folder}/{draft_file}") catch io.Error { reason: :missing, .. } {
    return Draft {}
  }

  json.decode_saved<Draft>(saved)
}

pub fn draft_json(draft: Draft) -> Text { json.pretty(json.encode(draft)) + "\n" }

pub fn save_draft(folder: Path, draft: Draft) {
  io.save("{folder}/{draft_file}", draft_json(draft))
}
