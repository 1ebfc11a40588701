// The save on the disk. No other module uses files.
import file_changes { Snapshot }
import file_details
import io
import sha256 { sha256 }
import ./progress { Progress }

// The usual one, less the umask. Without it, a new save would be private to its owner.
const new_file_mode = 0o666

// Why the game won't start.
pub type Unusable =
  | no_home
  | no_folder(Path)
  | in_use(Path)
  | cannot_lock(io.Error)
  | unreadable(io.Error)
  | not_a_save(Path)
  | damaged(Path)

pub Unusable is Shown {
  fn text(self) -> LogLine {
    match self {
      :no_home => "there's no folder for the save, since HOME isn't set"
      :no_folder(path) => "there's no folder for the save {path}"
      :in_use(path) => "another running copy is using the save {path}"
      :cannot_lock(cause) => "can't lock the save: {cause}"
      :unreadable(cause) => "can't read the save: {cause}"
      :not_a_save(path) => "{path} is not a save"
      :damaged(path) => "the save {path} is damaged"
    }
  }
}

// Why a write failed. The game goes on without it.
pub type NotSaved = changed(path: Text) | disk_error(io.Error)

pub NotSaved is Shown {
  fn text(self) -> LogLine {
    match self {
      :changed(path) => "the save changed while the game ran, so {path} was left as it is"
      :disk_error(cause) => "{cause}"
    }
  }
}

// Keeps other copies of the game out until the result is dropped, or this copy ends in any way.
pub fn lock(path: Path) -> io.Lock {
  claim never uses files except [files.read, io.lock]
  claim if succeeds { io.lock returned _ }

  // A file that isn't ours gets no lock beside it. What's read here may be stale once we have one.
  _ = load(path)

  // Each write replaces the save's file, so the lock is on another, which links to the save share.
  io.lock("{file_details.resolve_link(path)}.lock", wait: 0s) catch cause {
    fail match cause.reason {
      :busy => Unusable.in_use(path)
      :missing | :not_folder => Unusable.no_folder(path)
      else => Unusable.cannot_lock(cause)
    }
  }
}

// What this run last read or wrote in the save, and so may replace. There can be several versions,
// since a write that fails may have replaced the file all the same.
pub type OwnVersions { digests: List<[u8; 32]> = [] }

pub fn OwnVersions.new() -> OwnVersions { OwnVersions {} }

fn OwnVersions.only(contents: [u8]) -> OwnVersions { OwnVersions { digests: [sha256(contents)] } }

fn OwnVersions.has(self, contents: [u8]) -> Bool { @digests.has(sha256(contents)) }

// A write that fails leaves what it found or what it tried to write. If it found no file, the
// earlier versions are kept, since one may have been moved away and can still be put back.
fn OwnVersions.note_failed_write(edit self, found: List<u8>?, tried: [u8]) {
  if found is some(was) { self = OwnVersions.only(was) }
  @digests.push(sha256(tried))
}

// What's in the save's place.
type Found =
  | nothing
  | save(List<u8>)  // It begins as a save does, but may be damaged.
  | other_file
  | not_a_file(io.Error)  // It's a folder, a pipe or a device.

fn look_at(path: Path) -> Found {
  {
    // The name may be that of a pipe or of some huge file, so it isn't simply read.
    file = file_details.open_regular_file(path)
    if file.read_exact(0, progress.heading.size) != progress.heading.bytes { return :other_file }
    :save(file.read_all())
  } catch cause {
    match cause.reason {
      :missing | :not_folder => :nothing
      :is_folder | :not_file => :not_a_file(cause)
      else => fail cause
    }
  }
}

// Returns none if there's no save yet.
pub fn load(path: Path) -> (Progress, OwnVersions)? {
  claim never uses files except [files.read]

  found = look_at(path) catch cause { fail Unusable.unreadable(cause) }
  contents = match found {
    :nothing => return none
    :save(held) => held
    :other_file => fail Unusable.not_a_save(path)
    :not_a_file(cause) => fail Unusable.unreadable(cause)
  }

  saved = progress.decode(contents) else fail Unusable.damaged(path)
  (saved, OwnVersions.only(contents))
}

// Returns the version of the save that's on the disk, or none if there's no file.
fn read_own_version(path: Path, own: OwnVersions) -> List<u8>? {
  found = look_at(path) catch cause { fail NotSaved.disk_error(cause) }
  match take found {
    :nothing => none
    :save(contents) if own.has(contents) => contents
    :save(_) | :other_file | :not_a_file(_) => fail NotSaved.changed(path.display())
  }
}

// Fails with `:changed`, and writes nothing, if the file is there and isn't one of `own`.
pub fn store(path: Path, latest: Progress, edit own: OwnVersions) {
  // `replace_if_unchanged` leaves the old file or the new one, and never a part.
  claim never uses files except [files.read, Snapshot.replace_if_unchanged]
  claim before Snapshot.replace_if_unchanged(replaced, to, contents, _) {
    identical(to, path)
      and contents == progress.encode(latest)
      and if replaced.bytes is some(was) { (old own).has(was) }
  }

  claim if succeeds { Snapshot.replace_if_unchanged returned _ }

  // A write that fails leaves what it found or what it wrote, and the next try may replace either.
  claim every Snapshot.replace_if_unchanged(replaced, _, contents, _) failed _ {
    own.has(contents) and if replaced.bytes is some(was) { own.has(was) }
  }

  found = Snapshot { bytes: read_own_version(path, own) }
  contents = progress.encode(latest)
  found.replace_if_unchanged(path, contents, mode: new_file_mode) catch cause {
    own.note_failed_write(found.bytes, contents)

    // The file is looked at again just before it's replaced, and may have changed by then.
    if cause.reason is :changed { fail NotSaved.changed(cause.path) }
    fail NotSaved.disk_error(cause)
  }

  own = OwnVersions.only(contents)
}
