// The folder where people leave requests and collect notices. All that the program writes is here.
import io

const board_name = "status.txt"

// `_lock` keeps a second watcher away. The system releases it however this process ends.
pub unique type Desk { path: Path, _lock: io.Lock }

pub data Occupied {}

pub Occupied is Shown {
  fn text(self) -> LogLine { "another watcher is using the desk" }
}

pub fn Desk.open(path: Path) -> Desk {
  folder = io.Folder.open_or_create(path)
  lock = folder.lock(0s) catch io.Error { reason: :busy, .. } { fail Occupied {} }
  desk = Desk { path, _lock: lock }
  _ = desk.subfolder("requests")
  desk
}

pub fn Desk.requests_path(self) -> Path { "{@path}/requests" }
pub fn Desk.requests(self) -> io.Folder { @subfolder("requests") }

// Colleagues can write here, so no link is followed, and a folder that they remove is made again.
fn Desk.subfolder(self, name: Str) -> io.Folder {
  top = io.Folder.open_to_edit(@path)
  if not top.exists(name) { top.make_folders(name) }
  top.subfolder(name)
}

// The board is made again in every round, so it needn't survive a power failure.
pub fn Desk.show_board(self, text: Str) {
  top = io.Folder.open_to_edit(@path)
  if not has_contents(top, board_name, text) { top.save(board_name, text, durable: false) }
}

fn has_contents(folder: io.Folder, name: Str, text: Str) -> Bool {
  found = folder.read(name, text.size) catch io.Error { reason: :missing | :too_large, .. } {
    return false
  }

  found == text.bytes
}
