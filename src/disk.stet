// The only module that touches files. They may be on a share that hangs, so each call is made on
// another thread, and is given up after `max_wait`, or at the caller's deadline if that's sooner.

import cores
import io
import system
import tasks

pub const max_wait = 30s

pub type Fault = stalled | failed(system.FsError)

pub Fault is Shown {
  fn text(self) -> Text {
    match self {
      :stalled => "it couldn't be read within {max_wait.seconds()} seconds"
      :failed(reason) => "{reason}"
    }
  }
}

pub data Snapshot { contents: List<u8>, written: Moment }

// The time comes from the open file, so it's that of these contents even if the name is given to
// another file meanwhile.
pub fn read(path: Path) -> Snapshot {
  in_time(() => {
    file = io.open(path)
    before = file.stat()
    contents = file.read_all()
    after = file.stat()

    // A pipe is written as it's read. For a file, a write during the read may not be in `contents`.
    written = if after.kind is :pipe {
      after.modified
    } else {
      min(before.modified, after.modified)
    }

    Snapshot { contents, written: written.moment() }
  })
}

pub fn list_names(folder: Path) -> List<Text> { in_time(() => io.list_names(folder)) }

pub fn stat(path: Path) -> io.Stat? { in_time(() => io.stat(path)) }

fn in_time<R: Owned>(call: concurrent fn() -> R fails io.Error) -> R {
  tasks.limit_waits(max_wait, () => cores.without_blocking(() => call())) catch e {
    fail match e {
      cores.Interrupted(_) => Fault.stalled
      io.Error(error) => Fault.failed(error.reason)
    }
  }
}
