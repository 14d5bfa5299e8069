// Saves a set of files that belong together.
//
// A press would print a mix of old and new plates without complaint, but nobody can overlook one
// that's missing. So the new files are finished as drafts, and all the old ones are removed before
// the first draft takes its name.
import io

// All the files that a save may replace. The `mark` is what tells earlier results from someone's
// originals: the `guarded` files are replaced only if it's beside them.
pub data FileSet { mark: Text, guarded: List<Text> } where not guarded.has(mark)

pub fn FileSet.names(self) -> List<Text> { @guarded + [@mark] }

// The folder has some of the guarded files but not the mark, so they may be someone's originals.
pub type UnmarkedFiles {}

// Replaces the set's files with those called `names`, which are some or all of them, in any order.
// Passes `fill` an empty file for each name. If it fails, the folder's files stay as they were.
pub fn save_together<E>(
  path: Path,
  set: FileSet,
  names: [Text],
  fill: fn([io.File]) fails E | io.Error,
) {
  require names.all(name => name == set.mark or set.guarded.has(name))

  // Nothing is removed unless the mark was found, or none of the set was, or it's half renamed.
  claim before io.Folder.remove(_, _, _) {
    io.Folder.exists(path: set.mark) returned true
      or every name in set.names() { io.Folder.exists(path: name) returned false }
      or is_half_renamed returned true
  }

  // No old file is removed until the drafts are finished.
  claim before io.Folder.remove(_, removed, _) {
    write_drafts returned _ or any name in set.names() { removed == draft_name(name) }
  }

  // No draft takes its name until they're all finished, and all the old files are gone for good.
  claim before io.Folder.rename(_, _, _, _, _) {
    write_drafts returned _
      and every name in set.names() { io.Folder.remove(path: name, durable: true) returned _ }
  }

  // The mark is the first to take its name.
  claim before io.Folder.rename(to: named) {
    named == set.mark or not names.has(set.mark) or io.Folder.rename(to: set.mark) returned _
  }

  folder = io.Folder.open_or_create(path)
  _lock = folder.lock()
  if not contents_of(folder, set).may_replace { fail UnmarkedFiles {} }

  remove_drafts(folder, set)
  write_drafts(folder, names, fill) catch failure {
    // The first failure is the one to report, and the next run removes any drafts that stay.
    remove_drafts(folder, set) catch _ {}
    fail failure
  }

  remove_old_files(folder, set)
  name_drafts(folder, set.mark, names)
}

// Whether saving the set in the folder would replace or remove this file.
pub fn would_replace(folder: Path, set: FileSet, file: Path) -> Bool {
  set.names().any(name => {
    io.is_same_file(file, "{folder}/{name}") or io.is_same_file(file, "{folder}/{draft_name(name)}")
  })
}

// What a folder has of a set.
table Contents         | may_replace: Bool {
  nothing              | true
  marked_results       | true
  half_renamed_results | true
  possible_originals   | false
}

fn contents_of(folder: io.Folder, set: FileSet) -> Contents {
  if folder.exists(set.mark) { return :marked_results }
  if not set.guarded.any(name => folder.exists(name)) { return :nothing }
  if is_half_renamed(folder, set) { :half_renamed_results } else { :possible_originals }
}

// Earlier versions gave the mark its name last. This tells one of their saves that was cut short:
// each file is there under its name or as a draft, and not both. If the mark were the only draft,
// the others could just as well be originals.
fn is_half_renamed(folder: io.Folder, set: FileSet) -> Bool {
  set.guarded.any(name => folder.exists(draft_name(name)))
    and set.names().all(name => folder.exists(name) != folder.exists(draft_name(name)))
}

// The mark goes last, so that a save that's cut short doesn't leave results looking like originals.
fn remove_old_files(folder: io.Folder, set: FileSet) {
  claim before io.Folder.remove(path: removed) {
    removed != set.mark
      or every name in set.guarded { io.Folder.remove(path: name, durable: true) returned _ }
  }

  for name in set.guarded { folder.remove(name) }
  folder.remove(set.mark)
}

// The mark comes first, for the same reason.
fn name_drafts(folder: io.Folder, mark: Text, names: [Text]) {
  if names.has(mark) { folder.rename(draft_name(mark), mark) }
  for name in names {
    if name != mark { folder.rename(draft_name(name), name) }
  }
}

fn draft_name(name: Str) -> Text { "{name}.partial" }

fn write_drafts<E>(folder: io.Folder, names: [Text], fill: fn([io.File]) fails E | io.Error) {
  files = names.map(name => folder.create_new(draft_name(name), replacing: name))
  fill(files)
  for file in files { file.sync() }
}

fn remove_drafts(folder: io.Folder, set: FileSet) {
  for name in set.names() { folder.remove(draft_name(name), durable: false) }
}
