// Opens files that another program may have a lease on, as a file server has for its clients. The
// usual calls wait for it to be given up, which would hold up every line. These fail with :busy.
import io
import tasks

pub fn open(folder: io.Folder, path: Str) -> io.File {
  tasks.limit_waits(0s, () => folder.open(path))
}

pub fn is_open_for_writing(folder: io.Folder, path: Str) -> Bool? {
  tasks.limit_waits(0s, () => folder.is_open_for_writing(path))
}

// Ask this before a save, which opens the old file for its permissions.
pub fn is_leased(folder: io.Folder, path: Str) -> Bool {
  _ = open(folder, path) catch e { return e.reason is :busy }
  false
}
