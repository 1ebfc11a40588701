// The save on the disk. No other module uses files.
import file_details
import io
import ./progress { Progress }

// Why the game won't start.
pub type Unusable = no_home | unreadable(io.Error) | not_a_save(Path) | damaged(Path)

pub Unusable is Shown {
  fn text(self) -> LogLine {
    match self {
      :no_home => "there's no folder for the save, since HOME isn't set"
      :unreadable(cause) => "can't read the save: {cause}"
      :not_a_save(path) => "{path} is not a save"
      :damaged(path) => "the save {path} is damaged"
    }
  }
}

// Returns none if there's no save yet.
pub fn load(path: Path) -> Progress? {
  contents = {
    // The name may be that of a pipe or of some huge file, so it isn't simply read.
    file = file_details.open_regular_file(path)
    if file.read_exact(0, progress.heading.size) != progress.heading.bytes {
      fail Unusable.not_a_save(path)
    }

    file.read_all()
  } catch io.Error(cause) {
    if cause.reason is :missing | :not_folder { return none }
    fail Unusable.unreadable(cause)
  }

  progress.decode(contents) else fail Unusable.damaged(path)
}

pub fn store(path: Path, latest: Progress) { io.save(path, progress.encode(latest)) }
