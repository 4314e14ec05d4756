import system { FakeDisk }

with Fs, Disk, FileInfo, FileControl = FakeDisk.new()

// Unlike a real disk, the fake one can open a folder that's only writable.
fn without_open_folder(name: Str) -> LockedFile {
  LockedFile { ..LockedFile.open(".", name), open_folder: none }
}

test "files are renamed and removed in a folder that can't be opened" {
  kept = without_open_folder("a.part")
  kept.rename("a", kept.file.stat())
  without_open_folder("b.part").remove()
  expect io.list_names(".") == ["a"]
}
