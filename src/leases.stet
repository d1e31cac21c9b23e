// Uses files that another program may have a lease on, as a file server has for its clients. The
// usual calls wait for it to be given up, which would hold up every line. These fail with :busy.
// A claim in main.stet keeps the rest of the program from opening a file in any other way.
import io
import tasks

pub fn open(folder: io.Folder, path: Str) -> io.File {
  tasks.limit_waits(0s, () => folder.open(path))
}

pub fn is_open_for_writing(folder: io.Folder, path: Str) -> Bool? {
  tasks.limit_waits(0s, () => folder.is_open_for_writing(path))
}

// A save opens the old file for its permissions. It has to be able to wait for the disk, so it
// can't be given a limit as the others are, and the old file is tried first instead.
pub fn save(folder: io.Folder, name: Str, contents: [u8], durable: Bool) {
  if is_leased(folder, name) { fail folder.error(name, :busy) }
  folder.save(name, contents, durable: durable)
}

fn is_leased(folder: io.Folder, path: Str) -> Bool {
  _ = open(folder, path) catch e { return e.reason is :busy }
  false
}

// This only opens the folder, which can't be leased. It's here so that the claim in main.stet can
// allow that without allowing `io.Folder.sync`, which can also be given a file's path.
pub fn sync_names(folder: io.Folder) { folder.sync() }
