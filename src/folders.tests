import system { FakeDisk }

with Fs, Disk, FileInfo, FileControl = FakeDisk.new()

// Makes root/work with these files in it, beside a file that has to survive every test.
fn work_with(files: [Str]) -> Stamp {
  io.make_folders("root")
  put("home/thesis")
  stamp = create("root", "work")
  for file in files { put("root/work/{file}") }
  stamp
}

fn put(path: Str) { Fs.write_file(path, "data") }

fn left() -> List<Text> {
  expect io.read_text("home/thesis") == "data"
  io.walk("root", _ => true).map(entry => entry.name)
}

test "a folder goes with all that's in it, and its neighbors stay" {
  stamp = work_with(["a", "b/c/d", "b/.e"])
  put("root/other")
  expect remove("root", "work", stamp) == :removed
  expect remove("root", "work", stamp) == :missing
  expect left() == ["other"]
}

test "a folder that's already there isn't adopted" {
  put("root/work/a")
  expect create("root", "work") fails io.Error { reason: :exists, .. }
}

test "links are removed, and not followed" {
  stamp = work_with([])
  file_details.make_symlink("../../home", "root/work/folder")
  file_details.make_symlink("/here/home/thesis", "root/work/file")
  file_details.make_hard_link("home/thesis", "root/work/hard")
  expect remove("root", "work", stamp) == :removed
  expect left() == []
}

test "a folder or a link that has taken the name is left alone" {
  stamp = work_with(["a"])
  io.rename("root/work", "root/moved")
  if each(true, false) {
    put("root/work/a")
  } else {
    file_details.make_symlink("moved", "root/work")
  }

  before = left()
  expect remove("root", "work", stamp) == :replaced
  expect left() == before
}

test "a link that's swapped in partway doesn't lead the removal out" {
  stamp = work_with(["a/b/c", "d"])
  Fs.simulate_swap_attack("root/work", each(0..90))
  _ = remove("root", "work", stamp) catch _ {}  // The disk fails the test if the link is followed.
  expect Fs.files.has("home/thesis")
}

test "read-only and closed folders go too" {
  stamp = work_with(["a/b/c"])
  mode = each(0o500, 0o300, 0o400, 0)
  file_details.chmod("root/work/a/b", mode)
  file_details.chmod("root/work/a", mode)
  file_details.chmod("root/work", mode)
  expect remove("root", "work", stamp) == :removed
  expect left() == []
}

test "a mount isn't entered, and the rest still goes" {
  stamp = work_with(["a", "share/results", "z"])
  Fs.mount("root/work/share")
  expect remove("root", "work", stamp) fails io.Error { reason: :busy, .. }
  expect left() == ["work", "work/share", "work/share/results"]
}

// One name begins with the other, so a mark that matched by prefix would show.
type Word = a | ab
type Marked = List<Word> where it.size <= 3

test "just the files at or below a mark are left" (files: List<[Word; 3]>, marked: List<Marked>) {
  paths = files.map(words => words.map(word => word.name).join("/"))
  stamp = work_with(paths.map(path => path[..]))
  _ = remove(
    "root",
    "work",
    stamp,
    Set.of(marked.map(words => words.map(word => word.name).join("/"))),
  )
  for at, words in files {
    expect left().has("work/{paths[at]}") == marked.any(mark => words[..mark.size] == mark)
  }
}

test "a mark on something that was never made holds nothing back" {
  stamp = work_with(["a/b"])
  expect remove("root", "work", stamp, Set.of(["a/results"])) == :removed
}

test "a mark on . spares the folder, and nothing in it" {
  stamp = work_with(["a/b"])
  expect remove("root", "work", stamp, Set.of(["."])) == :spared
  expect left() == ["work"]
}

test "another scratch folder that was moved inside is left whole, and the rest goes" {
  stamp = work_with(["a/b/junk", "z"])
  other = create("root", "other")
  put("root/other/results")
  io.rename("root/other", "root/work/a/b/input")
  expect remove("root", "work", stamp, others: Set.of([other])) == :spared
  expect left() == ["work", "work/a", "work/a/b", "work/a/b/input", "work/a/b/input/results"]
}

// The fake disk reports neither mounts nor births. This sets those of the next folders examined,
// which in a removal are the root, the scratch folder and then each folder in it.
fn report_next(mounts_and_births: [(Int, Int)]) {
  for (mount, created) in mounts_and_births {
    FileInfo.id_of.answer_next(:ok(unix.FileIdentity { mount, created }))
  }
}

test "a folder that has the same inode is left alone if it was born later, or is a bind mount" {
  report_next([(1, 500)])
  stamp = work_with(["a"])
  report_next([(1, 100), each((1, 501), (2, 500))])
  expect remove("root", "work", stamp) == :replaced
  expect left() == ["work", "work/a"]
}

test "a bind mount inside the folder isn't entered" {
  report_next([(1, 500)])
  stamp = work_with(["a", "bound/results"])
  report_next([(1, 100), (1, 500), (2, 600)])
  expect remove("root", "work", stamp) fails io.Error { reason: :busy, .. }
  expect left() == ["work", "work/bound", "work/bound/results"]
}

test "a mount on the scratch folder itself isn't entered" {
  stamp = work_with(["results"])
  Fs.mount("root/work")
  expect remove("root", "work", stamp) fails io.Error { reason: :busy, .. }
  expect left() == ["work", "work/results"]
}
