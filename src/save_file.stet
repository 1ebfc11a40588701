// The save on the disk. No other module uses files.
import file_details
import io
import ./progress { Progress }

// Why the game won't start.
pub type Unusable =
  | no_home
  | no_folder(Path)
  | in_use(Path)
  | cannot_lock(io.Error)
  | unreadable(io.Error)
  | not_a_save(Path)
  | damaged(Path)

pub Unusable is Shown {
  fn text(self) -> LogLine {
    match self {
      :no_home => "there's no folder for the save, since HOME isn't set"
      :no_folder(path) => "there's no folder for the save {path}"
      :in_use(path) => "another running copy is using the save {path}"
      :cannot_lock(cause) => "can't lock the save: {cause}"
      :unreadable(cause) => "can't read the save: {cause}"
      :not_a_save(path) => "{path} is not a save"
      :damaged(path) => "the save {path} is damaged"
    }
  }
}

// Keeps other copies of the game out until the result is dropped, or this copy ends in any way.
pub fn lock(path: Path) -> io.Lock {
  claim never uses files except [files.read, io.lock]
  claim if succeeds { io.lock returned _ }

  // A file that isn't ours gets no lock beside it. What's read here may be stale once we have one.
  _ = load(path)

  // Each write replaces the save's file, so the lock is on another, which links to the save share.
  io.lock("{file_details.resolve_link(path)}.lock", wait: 0s) catch cause {
    fail match cause.reason {
      :busy => Unusable.in_use(path)
      :missing | :not_folder => Unusable.no_folder(path)
      else => Unusable.cannot_lock(cause)
    }
  }
}

// Returns none if there's no save yet.
pub fn load(path: Path) -> Progress? {
  claim never uses files except [files.read]

  contents = {
    // The name may be that of a pipe or of some huge file, so it isn't simply read.
    file = file_details.open_regular_file(path)
    if file.read_exact(0, progress.heading.size) != progress.heading.bytes {
      fail Unusable.not_a_save(path)
    }

    file.read_all()
  } catch io.Error(cause) {
    if cause.reason is :missing | :not_folder { return none }
    fail Unusable.unreadable(cause)
  }

  progress.decode(contents) else fail Unusable.damaged(path)
}

pub fn store(path: Path, latest: Progress) {
  // `io.save` leaves the old file or the new one, and never a part.
  claim never uses files except [io.save]
  claim before io.save(to, contents, durable) {
    identical(to, path) and durable and contents == progress.encode(latest)
  }

  claim if succeeds { io.save returned _ }

  io.save(path, progress.encode(latest))
}
