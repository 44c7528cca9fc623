import system { FakeDisk }

with Fs, Disk, FileInfo, FileControl = FakeDisk.new()

// The fake disk reports no births.
fn born_at(created: Int?) -> Fingerprint {
  FileInfo.id_of.answer_next(:ok(unix.FileIdentity { mount: 1, created }))
  at("file") else panic("the test made it")
}

test "a later file with the same inode is told apart, if both have a time of birth" {
  Fs.write_file("file", "data")
  marked = born_at(500)
  expect marked.may_be(born_at(500)) and not marked.may_be(born_at(501))
  expect marked.may_be(born_at(none)) and born_at(none).may_be(marked)
}

test "a file that can't be opened is still recognized" {
  Fs.write_file("file", "data")
  marked = born_at(500)
  file_details.chmod("file", 0)
  expect at("file") is some(closed) and marked.may_be(closed)
}
