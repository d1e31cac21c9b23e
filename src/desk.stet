// The folder where people leave requests and collect notices. All that the program writes is here.
import io
import json
import ./habits { Habits }
import ./leases
import ./notices { Notice }
import ./state { State }

const board_name = "status.txt"
const state_name = "state.json"

// `_lock` keeps a second watcher away. The system releases it however this process ends. `top` is
// kept open, since a colleague may be able to put a link to another folder at `path`.
pub unique type Desk { path: Path, top: io.Folder, _lock: io.Lock }

// Whether this is the very folder that the watcher locked, whatever its path leads to by now.
pub spec fn is_top_folder(folder: io.Folder) -> Bool {
  any io.Folder.lock(locked, _, _) returned _ { identical(locked, folder) }
}

pub spec fn is_notices_folder(folder: io.Folder) -> Bool {
  any io.Folder.subfolder(top, name) returned below {
    identical(below, folder) and name == "notices" and is_top_folder(top)
  }
}

pub data Occupied {}

pub Occupied is Shown {
  fn text(self) -> LogLine { "another watcher is using the desk" }
}

pub fn Desk.open(path: Path) -> Desk {
  top = io.Folder.open_or_create(path)
  lock = top.lock(0s) catch io.Error { reason: :busy, .. } { fail Occupied {} }
  desk = Desk { path, top, _lock: lock }
  for name in ["requests", "notices"] { _ = desk.subfolder(name) }
  desk
}

pub fn Desk.requests_path(self) -> Path { "{@path}/requests" }
pub fn Desk.requests(self) -> io.Folder { @subfolder("requests") }

// Colleagues can write here, so no link is followed, and a folder that they remove is made again.
fn Desk.subfolder(self, name: Str) -> io.Folder {
  if not @top.exists(name) { @top.make_folders(name) }
  @top.subfolder(name)
}

pub data DamagedState { cause: json.Error }

pub DamagedState is Shown {
  fn text(self) -> LogLine { "the desk's state.json is damaged: {@cause}" }
}

pub fn Desk.load(self) -> State {
  saved = @top.read(state_name) catch io.Error { reason: :missing, .. } { return State {} }
  json.decode_saved<State>(saved) catch cause { fail DamagedState { cause } }
}

pub fn Desk.save(self, state: State) {
  leases.save(@top, state_name, json.encode(state), durable: true)
}

pub fn Desk.show_board(self, text: Str) { show(@top, board_name, text) }

pub fn Desk.post(self, notice: Notice) { show(@subfolder("notices"), notice.name, notice.text) }

// Removes the notices that no longer apply. Someone who's reading one has a companion beside it.
pub fn Desk.remove_notices(self, keep: Set<Text>, habits: Habits) {
  folder = @subfolder("notices")
  for entry in folder.list() {
    name = entry.name
    if keep.has(name) or entry.stat.kind is not :file { continue }
    if notices.has_heading(name) and not habits.is_companion(name) { folder.remove(name) }
  }
}

// What's shown is made again after a restart, so it needn't survive a power failure.
fn show(folder: io.Folder, name: Str, text: Str) {
  if not has_contents(folder, name, text) { leases.save(folder, name, text, durable: false) }
}

fn has_contents(folder: io.Folder, name: Str, text: Str) -> Bool {
  file = leases.open(folder, name) catch io.Error { reason: :missing, .. } { return false }
  var found = List.filled(text.size + 1, u8(0))
  size = file.read_at(0, edit found)
  found[..size] == text.bytes
}
