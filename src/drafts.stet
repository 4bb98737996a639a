// Puts a reel's copies in a folder. Each is written as a draft, under a hidden name, and only gets
// its own once it's whole.
import codec
import io { Folder }
import ./evidence { Side }

// `side` is the track that a copy has in a separated stretch.
pub table Kind | ending: Str  | side: Side {
  only         | ".wav"       | :left
  left         | ".left.wav"  | :left
  right        | ".right.wav" | :right
}

pub fn Kind.name_for(self, reel_name: Str) -> Text {
  (before, after) = reel_name.cut_last('/')
  "{(after else before).trim_suffix(".raw")}{@ending}"
}

// Something in the folder already has a name that's needed. `path` includes the folder.
pub data Taken { path: Text }

// Nothing can have a name that's too long, and a reel may not need the longest of its three.
fn look_up(folder: Folder, name: Str) -> io.Stat? {
  folder.stat(name) catch io.Error { reason: :invalid, .. } { none }
}

pub fn confirm_names_are_free(folder: Folder, reel_name: Str) {
  for kind in Kind.all {
    name = kind.name_for(reel_name)
    if look_up(folder, name) is not none { fail Taken { path: folder.name_of(name) } }
  }
}

pub type Draft {
  file: io.File,
  hidden_name: Text,
  pub readonly kind: Kind,
  pub readonly contents: ProofOnly<List<u8>> = proof_only([]),
  pub readonly is_finished: ProofOnly<Bool> = proof_only(false),
}

pub fn Draft.new(folder: Folder, kind: Kind) -> Draft {
  claim never uses files except [Folder.create_new]
  claim if succeeds { result.kind == kind and result.contents.is_empty() }

  hidden_name = ".tapecheck-{codec.hex(Random.bytes(8))}.part"
  Draft { file: folder.create_new(hidden_name, replacing: none), hidden_name, kind }
}

pub fn Draft.add(edit self, bytes: [u8]) {
  claim @kind == old @kind
  claim if succeeds { @contents == old @contents + bytes }

  // The contents are just what was written to the file.
  claim io.File.add.calls.size == 1
  claim if succeeds {
    any io.File.add(file, added) returned _ { file.name == @file.name and added == bytes }
  }

  @is_finished = proof_only(false)
  @file.add(bytes)
  @contents = proof_only(@contents + bytes)
}

// Without this, a power cut could leave part of the draft under its copy's name.
pub fn Draft.finish(edit self) {
  claim @kind == old @kind and @contents == old @contents
  claim if succeeds {
    @is_finished and any io.File.sync(file) returned _ { file.name == @file.name }
  }

  @file.sync()
  @is_finished = proof_only(true)
}

// Gives a reel's finished drafts their names. After a failure some may have them, so discard all.
pub fn place(folder: Folder, reel_name: Str, drafts: [Draft]) {
  proved require every draft in drafts { draft.is_finished }
  claim never uses files except [files.read, Folder.lock, Folder.rename_new, Folder.sync]
  claim if succeeds {
    Folder.rename_new.calls.size == drafts.size and Folder.rename_new never failed _
  }

  // A rename only guards its own name, so runs take turns for the sake of the reel's other names.
  lock = some(folder.lock()) catch io.Error { reason: :unsupported, .. } { none }
  confirm_names_are_free(folder, reel_name)
  for draft in drafts {
    name = draft.kind.name_for(reel_name)
    folder.rename_new(draft.hidden_name, name, durable: false) catch e {
      if e.reason is :exists { fail Taken { path: folder.name_of(name) } }
      fail e
    }
  }

  _ = take lock
  folder.sync()
}

// Removes a draft, under whichever name it has. Even a rename that failed may have moved it.
pub fn Draft.discard(self, folder: Folder, reel_name: Str) {
  folder.remove(@hidden_name, durable: false)
  name = @kind.name_for(reel_name)
  if look_up(folder, name) is some(found) and found.is_same_file(@file.stat()) {
    folder.remove(name, durable: false)
  }
}
