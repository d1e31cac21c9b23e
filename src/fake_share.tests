// Changes the share on a fake disk, for the tests that don't run main. Paths are from the share's
// top, as the tree's are. machine.tests has the helpers for a simulated machine.
import file_details
import io
import system { FakeDisk, FileTime }

with Fs, Disk, FileInfo, FileControl = FakeDisk.new()

pub fn in_share(path: Str) -> Path { system.any_path("share/{path}") }

pub fn write_files(paths: [Str], contents: [u8] = "") {
  io.make_folders("share")
  for path in paths { Fs.write_file("share/{path}", contents) }
}

pub fn remove_file(path: Str) { io.remove(in_share(path)) }

pub fn set_age(path: Str, age: Duration) {
  time = FileTime.of(Clock.now() - age)
  file_details.set_times(in_share(path), time, time)
}
