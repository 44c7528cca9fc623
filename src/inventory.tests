import system { FakeDisk }

with Fs, Disk, FileInfo, FileControl = FakeDisk.new()

// Makes a scratch folder with a link in each of these folders.
fn folder_with(name: Str, parents: [Str]) -> Stamp {
  io.make_folders("/root")
  stamp = folders.create("/root", name)
  for parent in parents {
    io.make_folders(system.any_path("/root/{name}/{parent}"))
    file_details.make_symlink("/root/other", system.any_path("/root/{name}/{parent}/link"))
  }

  stamp
}

fn links_in_work(stamp: Stamp, others: [Stamp] = []) -> List<Text> {
  of("/root", [("work", stamp)], Set.of(others), [], :unlimited).links.map(link => link.path)
}

test "no link, mount or other run's folder is searched" {
  (stamp, guest) = (folder_with("work", ["a/b", "share"]), folder_with("guest", ["a"]))
  _ = folder_with("other", ["a"])
  io.rename("/root/guest", "/root/work/input")
  Fs.mount("/root/work/share")
  expect links_in_work(stamp, [guest]) == ["work/a/b/link"]
}

test "a folder that has taken the name isn't searched" {
  stamp = folder_with("work", ["a"])
  io.rename("/root/work", "/root/moved")
  if each(false, true) { _ = folder_with("work", ["a"]) }
  expect links_in_work(stamp) == []
}

test "a closed folder is searched, and gets its mode back" {
  stamp = folder_with("work", ["a"])
  mode = each(0, 0o300, 0o444, 0o555)
  folder: Path = if each(false, true) { "/root/work" } else { "/root/work/a" }
  file_details.chmod(folder, mode)
  expect links_in_work(stamp) == ["work/a/link"]
  expect file_details.metadata(folder, follow: false)?.mode == mode
}

test "a disk's error fails the search, since it may hide a link" {
  stamp = folder_with("work", ["a"])
  FileInfo.read_link_in.answer_next(:failed(:other))
  expect links_in_work(stamp) fails io.Error { reason: :other, .. }
}
