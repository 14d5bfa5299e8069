import system { FakeDisk }

with Fs, Disk, FileInfo, FileControl = FakeDisk.new()

// The mark is in the middle, to show that its place among the names doesn't matter.
const names: List<Text> = ["a", "b", "c"]
const all_three = FileSet { mark: "b", guarded: ["a", "c"] }

fn save(version: Str) {
  save_together(
    "out",
    all_three,
    names,
    files => for file in files {
      file.add(version)
      file.add(" and whole")
    },
  )
}

fn saved() -> List<Text> {
  names.filter(name => io.exists("out/{name}")).map(name => io.read_text("out/{name}"))
}

fn expect_one_run(is_finished: Bool) {
  found = saved()
  expect found.all(text => text == "old and whole") or found.all(text => text == "new and whole")
  if is_finished { expect found == List.filled(3, "new and whole") }

  // Whatever was left can still be replaced.
  save("last")
  expect saved() == List.filled(3, "last and whole") and io.list_names("out") == names
}

fn try_to_save() -> Bool {
  save("new") catch _ { return false }
  true
}

test "a power cut leaves only whole files, all from one run" {
  if each(true, false) { save("old") }
  changes = each(0..50)
  Disk.power_loss_after = changes
  is_finished = try_to_save()
  if changes == 49 { expect is_finished }  // So every earlier moment has been tried.
  Disk.restart(each(0..10))
  expect_one_run(is_finished)
}

test "a disk that fails once leaves only whole files, all from one run" {
  if each(true, false) { save("old") }
  Fs.failing_changes = [each(0..50)]
  is_finished = try_to_save()
  Fs.failing_changes = []
  expect_one_run(is_finished)
}

test "a full disk leaves the old files, and no drafts" {
  save("old")
  Fs.free_bytes = 20
  expect save("new") fails io.Error { reason: :full, .. }
  expect saved() == List.filled(3, "old and whole") and io.list_names("out") == names
}
