// The magazine's folder. No other module touches a file.
import file_changes { Snapshot }
import io
import ./records { Records, with_new_notices }
import ./sheet { Sheet }

// Keeps other runs from sending or reminding until the result is dropped.
pub fn lock(folder: Path) -> io.Lock { io.lock("{folder}/") }

// Every file has to be there. A missing history that counted as empty would send everything again.
pub fn read_records(folder: Path) -> Records {
  Records {
    issues: read_sheet(folder, "issues.csv"),
    subscribers: read_sheet(folder, "subscribers.csv"),
    subscriptions: read_sheet(folder, "subscriptions.csv"),
    suspensions: read_sheet(folder, "suspensions.csv"),
    mailings: read_sheet(folder, "mailings.csv"),
  }
}

// There's no such file until the first notice has been recorded.
pub fn read_notices(folder: Path) -> Sheet? {
  read_sheet(folder, "notices.csv") catch io.Error { reason: :missing, .. } { return none }
}

fn read_sheet(folder: Path, name: Str) -> Sheet {
  Sheet { name, bytes: io.read("{folder}/{name}") }
}

// Adds all of `text` to the past mailings or none of it, and returns once they're safely on disk.
// It fails if somebody has edited the file since it was read as `mailings`.
pub fn add_to_history(folder: Path, mailings: Sheet, text: Str) {
  // The new rows go after exactly what was there before.
  claim before Snapshot.replace_if_unchanged(seen, _, bytes) {
    seen.bytes == mailings.bytes and bytes == mailings.bytes + text.bytes
  }

  claim if succeeds and not text.is_empty() { Snapshot.replace_if_unchanged returned _ }
  claim if succeeds and text.is_empty() { io.sync_parent returned _ }
  claim never uses files except [Snapshot.replace_if_unchanged, io.sync_parent]

  path: Path = "{folder}/mailings.csv"
  if text.is_empty() {
    // An earlier run may have been killed after it replaced the file, but before that was durable.
    io.sync_parent(path)
  } else {
    Snapshot { bytes: mailings.bytes }.replace_if_unchanged(path, mailings.bytes + text.bytes)
  }
}

// As `add_to_history`, for notices.csv. It creates the file if `saved` says that there was none.
pub fn add_to_notices(folder: Path, saved: Sheet?, text: Str) {
  claim before Snapshot.replace_if_unchanged(seen, _, bytes) {
    match saved {
      some(file) => seen.bytes == file.bytes and bytes == file.bytes + text.bytes
      none => seen.bytes is none and bytes == text.bytes
    }
  }

  claim if succeeds and not text.is_empty() { Snapshot.replace_if_unchanged returned _ }
  claim if succeeds and text.is_empty() { io.sync_parent returned _ }
  claim never uses files except [Snapshot.replace_if_unchanged, io.sync_parent]

  path: Path = "{folder}/notices.csv"
  if text.is_empty() {
    io.sync_parent(path)
  } else {
    bytes = with_new_notices(saved, text).bytes
    Snapshot { bytes: saved?.bytes }.replace_if_unchanged(path, bytes)
  }
}

// Saves a file that can be made again from the records, and returns its name within the folder.
pub fn save_report(folder: Path, name: Str, text: Str) -> Text {
  io.make_folders("{folder}/out")
  io.save("{folder}/out/{name}", text)
  "out/{name}"
}

// Returns the file's new name within the folder. It fails if that's taken.
pub fn rename_report(folder: Path, name: Str, new_name: Str) -> Text {
  io.rename_new("{folder}/out/{name}", "{folder}/out/{new_name}")
  "out/{new_name}"
}

// There are none until the first send has made their folder.
pub fn report_names(folder: Path) -> List<Text> {
  io.list_names("{folder}/out") catch io.Error { reason: :missing | :not_folder, .. } { [] }
}

pub fn read_report(folder: Path, name: Str) -> Sheet {
  Sheet { name: "out/{name}", bytes: io.read("{folder}/out/{name}") }
}
