// Saves a set of files that belong together.
//
// A press would print a mix of old and new plates without complaint, but nobody can overlook one
// that's missing. So the new files are finished as drafts, and all the old ones are removed before
// the first draft takes its name.
//
// The set's last file marks the others as results, which may be replaced. It's the last to go and
// the first to come, so a save that's cut short never leaves them without it.
import io

// The folder has some of the set's files but not its mark, so they may be someone's originals.
pub type UnmarkedFiles {}

// Replaces the files called `old_names` with those called `names`, which are some or all of them.
// Passes `fill` an empty file for each name. If it fails, the folder's files stay as they were.
pub fn save_together<E>(
  path: Path,
  old_names: [Text],
  names: [Text],
  fill: fn([io.File]) fails E | io.Error,
) {
  require old_names.size > 0, names.all(name => old_names.has(name))

  // Nothing is removed unless the mark was found, or none of the set was, or it's half renamed.
  claim before io.Folder.remove(_, _, _) {
    io.Folder.exists(path: old_names[old_names.size - 1]) returned true
      or every name in old_names { io.Folder.exists(path: name) returned false }
      or is_half_renamed returned true
  }

  // No old file is removed until the drafts are finished.
  claim before io.Folder.remove(_, removed, _) {
    write_drafts returned _ or any name in old_names { removed == draft_name(name) }
  }

  // No draft takes its name until they're all finished, and all the old files are gone for good.
  claim before io.Folder.rename(_, _, _, _, _) {
    write_drafts returned _
      and every name in old_names { io.Folder.remove(path: name, durable: true) returned _ }
  }

  folder = io.Folder.open_or_create(path)
  _lock = folder.lock()
  mark = old_names[old_names.size - 1]
  is_unmarked = not folder.exists(mark) and old_names.any(name => folder.exists(name))
  if is_unmarked and not is_half_renamed(folder, old_names) { fail UnmarkedFiles {} }

  remove_drafts(folder, old_names)
  write_drafts(folder, names, fill) catch failure {
    // The first failure is the one to report, and the next run removes any drafts that stay.
    remove_drafts(folder, old_names) catch _ {}
    fail failure
  }

  for name in old_names { folder.remove(name) }
  for name in reverse names { folder.rename(draft_name(name), name) }
}

// Whether saving these names in the folder would replace or remove this file.
pub fn would_replace(folder: Path, names: [Text], file: Path) -> Bool {
  names.any(name => {
    io.is_same_file(file, "{folder}/{name}") or io.is_same_file(file, "{folder}/{draft_name(name)}")
  })
}

// Earlier versions gave the mark its name last. This tells one of their saves that was cut short:
// each file is there under its name or as a draft, and not both. If the mark were the only draft,
// the others could just as well be originals.
fn is_half_renamed(folder: io.Folder, names: [Text]) -> Bool {
  names.count(name => folder.exists(draft_name(name))) > 1
    and names.all(name => folder.exists(name) != folder.exists(draft_name(name)))
}

fn draft_name(name: Str) -> Text { "{name}.partial" }

fn write_drafts<E>(folder: io.Folder, names: [Text], fill: fn([io.File]) fails E | io.Error) {
  files = names.map(name => folder.create_new(draft_name(name), replacing: name))
  fill(files)
  for file in files { file.sync() }
}

fn remove_drafts(folder: io.Folder, names: [Text]) {
  for name in names { folder.remove(draft_name(name), durable: false) }
}
