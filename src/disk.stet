// The only module that touches files. They may be on a share that hangs, so each call is made on
// another thread, and is given up after `max_wait`, or at the caller's deadline if that's sooner.

import cores
import io
import system
import tasks

pub const max_wait = 30s

pub type Fault = stalled | failed(system.FsError)

pub Fault is Shown {
  fn text(self) -> Text {
    match self {
      :stalled => "it couldn't be read within {max_wait.seconds()} seconds"
      :failed(reason) => "{reason}"
    }
  }
}

pub fn read(path: Path) -> List<u8> { in_time(() => io.read(path)) }

pub fn list_names(folder: Path) -> List<Text> { in_time(() => io.list_names(folder)) }

pub fn stat(path: Path) -> io.Stat? { in_time(() => io.stat(path)) }

fn in_time<R: Owned>(call: concurrent fn() -> R fails io.Error) -> R {
  tasks.limit_waits(max_wait, () => cores.without_blocking(() => call())) catch e {
    fail match e {
      cores.Interrupted(_) => Fault.stalled
      io.Error(error) => Fault.failed(error.reason)
    }
  }
}
