import io
import system { FakeDisk }
import ./folders

with Fs, Disk, FileInfo, FileControl = FakeDisk.new()

const work = "/root/work"

fn at(path: Str) -> Path { system.any_path("{work}/{path}") }

// Makes a scratch folder with these files, and links from each name to its target.
fn work_with(files: [Text], links: [(Text, Text)]) -> folders.Stamp {
  io.make_folders("/root")
  stamp = folders.create("/root", "work")
  for file in files { Fs.write_file("{work}/{file}", file) }
  for (name, target) in links { file_details.make_symlink(system.any_path(target), at(name)) }
  stamp
}

// Marks a path, removes the folder, and returns what's left in it.
fn left_by(path: Str, stamp: folders.Stamp) -> List<Text> {
  route = resolve("{work}/{path}", "/root")
  kept = route.marks().filter(mark => mark.folder == "work").map(mark => mark.path)
  if folders.remove("/root", "work", stamp, Set.of(kept)) is :removed { return [] }
  io.walk(at("."), _ => true).map(entry => entry.name)
}

test "a mark on a link keeps each link in its chain" {
  stamp = work_with(["m", "junk"], [("best", "latest"), ("latest", "m"), ("other", "m")])
  expect left_by("best", stamp) == ["best", "latest", "m"]
}

test "a mark below a link keeps that link, but not the rest of its folder" {
  stamp = work_with(["e9/model", "e9/junk"], [("latest", each("e9", "e9/", "{work}/e9"))])
  expect left_by("latest/model", stamp) == ["e9", "e9/model", "latest"]
}

test "a folder that's left by .. stays, but is emptied" {
  stamp = work_with(["m", "e9/junk"], [("best", "e9/../m")])
  expect left_by("best", stamp) == ["best", "e9", "m"]
}

test "a link's target needn't exist yet, but a path's parent has to" {
  _ = work_with(["file"], [("best", "m"), ("lost", "nowhere/m")])
  expect resolve("{work}/best", "/root").ends.map(mark => mark.path) == ["best", "m"]
  expect resolve("{work}/lost", "/root").ends.map(mark => mark.path) == ["lost"]
  expect resolve("{work}/{each("best", "lost", "file", "nowhere")}/x", "/root").ends == []
}

test "a loop and a relative path are refused" {
  _ = work_with([], [("loop", "loop")])
  expect resolve("{work}/loop", "/root") fails Refused {
    reason: "that path has too many links, or a loop",
  }

  expect resolve("work", "/root") fails Refused { reason: "the path has to be absolute" }
}

// The disk itself says where a path leads, so this doesn't share the mistakes of `resolve`.
test "a marked file still opens by the same path, however it's linked, and no other file is left" {
  files: List<Text> = ["d/file", "d/e/file", "file"]
  first = each("d", "d/e", "d/e/..", "../work/d", "{work}/d/inner", "d/inner/..", "d/inner/file")
  inner = each("e", "..", "../d/e", "e/../..", "{work}/d")
  stamp = work_with(files, [("first", first), ("d/inner", inner), ("second", "first")])
  path = each("first", "second", "second/file", "second/../file", "d/inner/./file")

  contents = io.read_text(at(path)) catch _ { return }  // Some of these lead to no file.
  left = left_by(path, stamp)
  expect io.read_text(at(path)) == contents
  expect files.filter(file => left.has(file)) == [contents]
}
