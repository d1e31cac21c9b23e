// What colleagues do and see on the simulated machine.
import io
import system
import server/scenarios { HostProcess, main_host, power_loss, read_file, start_command, wait }

// These change the disk as another program would, so the watcher's kernel reports it. They
// return at once.
pub fn put(path: Str, contents: [u8] = "") {
  main_host().run_function(() => { expect Fs.write(system.any_path(path), contents) == :done })
}

pub fn remove(path: Str) {
  main_host().run_function(() => io.remove(system.any_path(path)))
}

pub fn move(from: Str, to: Str) {
  main_host().run_function(() => io.rename(system.any_path(from), system.any_path(to)))
}

pub fn make_folder(path: Str) {
  main_host().run_function(() => io.make_folders(system.any_path(path)))
}

pub fn remove_folder(path: Str) {
  main_host().run_function(() => io.remove_tree(system.any_path(path)))
}

pub fn ask(person: Str, document: Str) { put("desk/requests/{person}.txt", document) }

// Saves as office programs do, by putting a new file in the old one's place.
pub fn replace_with_copy(path: Str) {
  put("{path}.tmp", "saved")
  move("{path}.tmp", path)
}

// Locks a file as a program with no companion would, until `scene` ends.
pub fn while_locked(path: Str, scene: fn()) {
  var held: io.File? = main_host().run_function(() => {
    file = io.open_to_write(system.any_path(path))
    expect Disk.lock(file.handle, 0, 1, :exclusive) == :done
    file
  })

  scene()
  main_host().run_function(() => if held.take() is some(file) { file.close() })
}

// Makes the documents survive a power failure. The requests are the watcher's to look after.
pub fn sync_share() { main_host().run_function(() => io.sync_tree("share")) }

// The usual quiet time, and a few rounds for the watcher to notice a change and act on it.
pub const until_quiet = 14s

pub fn put_and_wait(path: Str, contents: [u8]) {
  put(path, contents)
  wait(until_quiet)
}

pub fn remove_and_wait(path: Str) {
  remove(path)
  wait(until_quiet)
}

pub fn move_and_wait(from: Str, to: Str) {
  move(from, to)
  wait(until_quiet)
}

pub fn ask_and_wait(person: Str, document: Str) {
  ask(person, document)
  wait(until_quiet)
}

// A watcher that starts after this is told of no change, as on a network disk.
pub fn turn_off_reports() { main_host().edit_disk((edit disk) => disk.max_watches = 0) }

pub fn start_watcher(options: Str = "") -> HostProcess {
  watcher = start_command("watch share --desk desk {options}")
  wait(2s)
  watcher
}

pub fn kill(watcher: HostProcess) {
  watcher.signal(:kill)
  _ = watcher.wait_for_exit(1s)
}

// Tries both a kill and a power cut.
pub fn crash(watcher: HostProcess) {
  if each(true, false) { watcher.signal(:kill) } else { power_loss() }
  _ = watcher.wait_for_exit(1s)
}

// Returns the board without the instructions at its foot.
pub fn status() -> Text {
  copy (read_file("desk/status.txt") else "").cut_text("\n\nTo wait").0
}

// Returns just the board's lines of people, run together.
pub fn queue() -> Text {
  status().lines().filter(line => line.starts_with("  ")).join("").trim()
}

pub fn notice_names() -> List<Text> {
  main_host().run_function(() => io.list_names("desk/notices"))
}

pub fn notice(name: Str) -> Text { read_file("desk/notices/{name}.txt") else "" }

pub fn wait_and_expect_notices(expected: [Text]) {
  wait(until_quiet)
  expect notice_names() == expected.map(name => "{name}.txt")
}
