// The magazine's folder. No other module touches a file.
import file_changes { Snapshot }
import io
import ./records { NoticeFile, Records }
import ./sheet { Sheet }

// Keeps other runs from sending or reminding until the result is dropped.
pub fn lock(folder: Path) -> io.Lock { io.lock("{folder}/") }

// Every file has to be there. A missing history that counted as empty would send everything again.
pub fn read_records(folder: Path) -> Records {
  Records {
    issues: read_sheet(folder, "issues.csv"),
    subscribers: read_sheet(folder, "subscribers.csv"),
    subscriptions: read_sheet(folder, "subscriptions.csv"),
    suspensions: read_sheet(folder, "suspensions.csv"),
    mailings: read_sheet(folder, "mailings.csv"),
  }
}

pub fn read_notices(folder: Path) -> NoticeFile {
  name = "notices.csv"
  found = read_sheet(folder, name) catch io.Error { reason: :missing, .. } {
    return NoticeFile { sheet: Sheet { name, bytes: [] }, is_missing: true }
  }

  NoticeFile { sheet: found }
}

fn read_sheet(folder: Path, name: Str) -> Sheet {
  Sheet { name, bytes: io.read("{folder}/{name}") }
}

pub fn add_to_history(folder: Path, mailings: Sheet, text: Str) {
  claim before append(_, as_read, added) { as_read == mailings.bytes and added == text }
  claim if succeeds { append returned _ }
  claim never uses files except [append]

  append("{folder}/mailings.csv", mailings.bytes, text)
}

pub fn add_to_notices(folder: Path, notices: NoticeFile, text: Str) {
  claim before append(_, as_read, added) {
    added == text
      and if notices.is_missing { as_read is none } else { as_read == notices.sheet.bytes }
  }

  claim if succeeds { append returned _ }
  claim never uses files except [append]

  append("{folder}/notices.csv", if notices.is_missing { none } else { notices.sheet.bytes }, text)
}

// Adds all of `text` to a file or none of it, and returns once the file is safely on disk.
// `as_read` is what the file held, or none if it was missing and is to be created. It fails if
// somebody has changed the file since.
fn append(path: Path, as_read: [u8]?, text: Str) {
  // The new rows go after exactly what was there before.
  claim before Snapshot.replace_if_unchanged(seen, _, bytes) {
    match as_read {
      some(earlier) => seen.bytes == earlier and bytes == earlier + text.bytes
      none => seen.bytes is none and bytes == text.bytes
    }
  }

  claim if succeeds and not text.is_empty() { Snapshot.replace_if_unchanged returned _ }
  claim if succeeds and text.is_empty() { io.sync_parent returned _ }
  claim never uses files except [Snapshot.replace_if_unchanged, io.sync_parent]

  if text.is_empty() {
    // An earlier run may have been killed after it replaced the file, but before that was durable.
    io.sync_parent(path)
  } else {
    Snapshot { bytes: as_read }.replace_if_unchanged(path, concat([as_read else [], text]))
  }
}

// Saves a file that can be made again from the records, and returns its name within the folder.
pub fn save_report(folder: Path, name: Str, text: Str) -> Text {
  io.make_folders("{folder}/out")
  io.save("{folder}/out/{name}", text)
  "out/{name}"
}

// Returns the file's new name within the folder. It fails if that's taken.
pub fn rename_report(folder: Path, name: Str, new_name: Str) -> Text {
  io.rename_new("{folder}/out/{name}", "{folder}/out/{new_name}")
  "out/{new_name}"
}

// There are none until the first send has made their folder.
pub fn report_names(folder: Path) -> List<Text> {
  io.list_names("{folder}/out") catch io.Error { reason: :missing | :not_folder, .. } { [] }
}

pub fn read_report(folder: Path, name: Str) -> Sheet {
  Sheet { name: "out/{name}", bytes: io.read("{folder}/out/{name}") }
}
