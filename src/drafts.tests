import file_details
import system { FakeDisk }

with Fs, Disk, FileInfo, FileControl = FakeDisk.new()

expect Kind.only.name_for("tapes/1968/talk.raw") == "talk.wav"
expect Kind.left.name_for("dead.01") == "dead.01.left.wav"
expect Kind.right.name_for("/a.raw/b.raw.raw") == "b.raw.right.wav"
expect Kind.only.name_for("TALK.RAW") == "TALK.RAW.wav"

fn finished(folder: Folder, kind: Kind) -> Draft {
  var draft = Draft(folder, kind)
  draft.add("the ")
  draft.add(kind.name)
  draft.finish()
  draft
}

test "drafts are hidden until they're placed, on any kind of disk" {
  Fs.has_flock = each(true, false)
  Fs.supports_new_renames = each(true, false)
  folder = Folder.open_or_create("out")
  both = [finished(folder, :left), finished(folder, :right)]
  expect folder.list_names().all(name => name.starts_with(".") and name.ends_with(".part"))

  place(folder, "a.raw", both)
  expect folder.list_names() == ["a.left.wav", "a.right.wav"]
  expect folder.read_text("a.left.wav") == "the left"
  expect folder.read_text("a.right.wav") == "the right"
}

test "a file, a folder or a broken link takes a name" {
  folder = Folder.open_or_create("out")
  name = each("a.wav", "a.left.wav", "a.right.wav")
  match each(0..3) {
    0 => folder.save(name, "")
    1 => folder.make_folders(name)
    else => file_details.make_symlink("nowhere", "out/{name}")
  }

  expect confirm_names_are_free(folder, "a.raw") fails Taken { path: "out/{name}" }
  confirm_names_are_free(folder, "b.raw")
}

test "a file that arrives before a draft is placed is left as it is" {
  folder = Folder.open_or_create("out")
  name = each("a.wav", "a.left.wav")
  draft = finished(folder, :only)
  folder.save(name, "theirs")
  all = [draft]
  expect place(folder, "a.raw", all) fails Taken { .. }

  all[0].discard(folder, "a.raw")
  expect folder.list_names() == [name] and folder.read_text(name) == "theirs"
}

test "only the names that are used have to be short enough" {
  folder = Folder.open_or_create("out")
  long = "x".repeat(250)
  both = [finished(folder, :left), finished(folder, :right)]
  expect place(folder, long[4..], both) fails io.Error { reason: :invalid, .. }
  for draft in both { draft.discard(folder, long[4..]) }
  expect folder.list_names().is_empty()

  place(folder, long, [finished(folder, :only)])
  expect folder.list_names() == ["{long}.wav"]
}
