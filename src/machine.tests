// What colleagues do and see on the simulated machine.
import io
import system
import server/scenarios { HostProcess, main_host, read_file, start_command, wait }

// These change the disk as another program would, so the watcher's kernel reports it.
pub fn put(path: Str, contents: [u8] = "") {
  main_host().run_function(() => { expect Fs.write(system.any_path(path), contents) == :done })
}

pub fn remove(path: Str) {
  main_host().run_function(() => io.remove(system.any_path(path)))
}

pub fn move(from: Str, to: Str) {
  main_host().run_function(() => io.rename(system.any_path(from), system.any_path(to)))
}

pub fn make_folder(path: Str) {
  main_host().run_function(() => io.make_folders(system.any_path(path)))
}

pub fn start_watcher(options: Str = "") -> HostProcess {
  watcher = start_command("watch share --desk desk {options}")
  wait(2s)
  watcher
}

pub fn ask(person: Str, document: Str) { put("desk/requests/{person}.txt", document) }

// Returns the board without the instructions at its foot.
pub fn status() -> Text {
  copy (read_file("desk/status.txt") else "").cut_text("\n\nTo wait").0
}

pub fn notice_names() -> List<Text> {
  main_host().run_function(() => io.list_names("desk/notices"))
}

pub fn notice(name: Str) -> Text { read_file("desk/notices/{name}.txt") else "" }

// Makes the documents survive a power failure. The requests are the watcher's to look after.
pub fn sync_share() { main_host().run_function(() => io.sync_tree("share")) }

// Saves as office programs do, by putting a new file in the old one's place.
pub fn replace_with_copy(path: Str) {
  put("{path}.tmp", "saved")
  move("{path}.tmp", path)
}

pub fn kill(watcher: HostProcess) {
  watcher.signal(:kill)
  _ = watcher.wait_for_exit(1s)
}

// Locks a file as a program with no companion would, until `scene` ends.
pub fn while_locked(path: Str, scene: fn()) {
  var held: io.File? = main_host().run_function(() => {
    file = io.open_to_write(system.any_path(path))
    expect Disk.lock(file.handle, 0, 1, :exclusive) == :done
    file
  })

  scene()
  main_host().run_function(() => if held.take() is some(file) { file.close() })
}
