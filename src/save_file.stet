// The save on the disk. No other module uses files.
import file_changes { Snapshot }
import file_details
import io
import sha256 { sha256 }
import ./progress { Progress }

// The usual one, less the umask. Without it, a new save would be private to its owner.
const new_file_mode = 0o666

// Why the game won't start.
pub type Unusable =
  | no_home
  | no_folder(Path)
  | in_use(Path)
  | cannot_lock(io.Error)
  | unreadable(io.Error)
  | not_a_save(Path)
  | damaged(Path)

pub Unusable is Shown {
  fn text(self) -> LogLine {
    match self {
      :no_home => "there's no folder for the save, since HOME isn't set"
      :no_folder(path) => "there's no folder for the save {path}"
      :in_use(path) => "another running copy is using the save {path}"
      :cannot_lock(cause) => "can't lock the save: {cause}"
      :unreadable(cause) => "can't read the save: {cause}"
      :not_a_save(path) => "{path} is not a save"
      :damaged(path) => "the save {path} is damaged"
    }
  }
}

// Keeps other copies of the game out until the result is dropped, or this copy ends in any way.
pub fn lock(path: Path) -> io.Lock {
  claim never uses files except [files.read, io.lock]
  claim if succeeds { io.lock returned _ }

  // A file that isn't ours gets no lock beside it. What's read here may be stale once we have one.
  _ = load(path)

  // Each write replaces the save's file, so the lock is on another, which links to the save share.
  io.lock("{file_details.resolve_link(path)}.lock", wait: 0s) catch cause {
    fail match cause.reason {
      :busy => Unusable.in_use(path)
      :missing | :not_folder => Unusable.no_folder(path)
      else => Unusable.cannot_lock(cause)
    }
  }
}

// What this run last read or wrote in the save, and so may replace. There can be several versions,
// since a write that fails may have replaced the file all the same.
pub type OwnVersions { digests: List<[u8; 32]> = [] }

pub fn OwnVersions.new() -> OwnVersions { OwnVersions {} }

fn OwnVersions.only(contents: [u8]) -> OwnVersions { OwnVersions { digests: [sha256(contents)] } }

fn OwnVersions.has(self, contents: [u8]) -> Bool { @digests.has(sha256(contents)) }

// Returns none if there's no file.
fn read_contents(path: Path) -> List<u8>? {
  {
    // The name may be that of a pipe or of some huge file, so it isn't simply read.
    file = file_details.open_regular_file(path)
    if file.read_exact(0, progress.heading.size) != progress.heading.bytes {
      fail Unusable.not_a_save(path)
    }

    file.read_all()
  } catch io.Error(cause) {
    if cause.reason is :missing | :not_folder { return none }
    fail Unusable.unreadable(cause)
  }
}

// Returns none if there's no save yet.
pub fn load(path: Path) -> (Progress, OwnVersions)? {
  claim never uses files except [files.read]

  contents = try read_contents(path)
  saved = progress.decode(contents) else fail Unusable.damaged(path)
  (saved, OwnVersions.only(contents))
}

// Fails with `:changed`, and writes nothing, if the file is there and isn't one of `own`.
pub fn store(path: Path, latest: Progress, edit own: OwnVersions) {
  // `replace_if_unchanged` leaves the old file or the new one, and never a part.
  claim never uses files except [files.read, Snapshot.replace_if_unchanged]
  claim before Snapshot.replace_if_unchanged(replaced, to, contents, _) {
    identical(to, path)
      and contents == progress.encode(latest)
      and if replaced.bytes is some(was) { (old own).has(was) }
  }

  claim if succeeds { Snapshot.replace_if_unchanged returned _ }

  // A write that fails leaves what it found or what it wrote, and the next try may replace either.
  claim every Snapshot.replace_if_unchanged(replaced, _, contents, _) failed _ {
    own.has(contents) and if replaced.bytes is some(was) { own.has(was) }
  }

  found = read_contents(path) catch e {
    if e is :unreadable(cause) and cause.reason is not :is_folder | :not_file { fail cause }
    fail io.error(path, :changed)
  }

  if found is some(was) {
    if not own.has(was) { fail io.error(path, :changed) }
    own = OwnVersions.only(was)
  }

  contents = progress.encode(latest)
  own.digests.push(sha256(contents))
  Snapshot { bytes: found }.replace_if_unchanged(path, contents, mode: new_file_mode)
  own = OwnVersions.only(contents)
}

// Says why `store` failed.
pub fn explain(cause: io.Error) -> LogLine {
  if cause.reason is :changed {
    "the save changed while the game ran, so {cause.path} was left as it is"
  } else {
    "{cause}"
  }
}
