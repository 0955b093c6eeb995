// A draft is the hidden file that a salvage or an export fills, and then renames to NEW or OUT. If
// a killed command leaves one, the next save to that name removes it.
import file_details
import file_trees
import io
import system { OpenFile }

const drafts_to_clear = 8

// The file to read is named like a draft, so a save could remove it.
pub data SourceIsDraft {}

pub fn is_draft(path: Path) -> Bool {
  // Some links can be read through but not resolved, such as one to a pipe in /proc.
  name = last_name(file_details.resolve_link(path)) catch io.Error { reason: :denied, .. } {
    last_name(path)
  }

  file_trees.is_unfinished(name)
}

// A save that overlaps another gets a numbered draft, as exports did in earlier releases, and only
// a save that needs that number removes it. The program's limits don't let it list the folder. So
// this makes several drafts at once, and drops them. The file is saved by now, so it never fails.
pub fn clear_numbered(folder: OpenFile, name: [u8]) {
  var drafts = List<OpenFile>()
  while drafts.size < drafts_to_clear {
    :ok(draft) = Disk.draft(folder, name, :any_file, none) else break
    drafts.push(draft)
  }

  for draft in reverse drafts { _ = Disk.unlink(draft) }
}

// Returns the name that a file has in its folder.
pub fn last_name(path: Path) -> Text {
  whole = path.display()
  whole.cut_last('/').1 else whole
}
