// Asks the kernel whether a file is in use. To ask about writers is to take a lease for some
// microseconds, so a program that opens the file just then waits for it, or is told to try again.
import io
import ./leases

// Returns true if a program has a lock on the file, or has it open for writing. Linux only tells
// the second to root and to the file's owner, so false isn't proof that nobody is editing.
pub fn is_held(top: io.Folder, path: Str) -> Bool {
  ask_kernel(top, path) catch e {
    // Any other failure, such as a server's lease that's in the way, may well hide a holder.
    e.reason is not :missing | :denied | :link | :not_file | :not_folder | :is_folder | :unsupported
  }
}

fn ask_kernel(top: io.Folder, path: Str) -> Bool {
  if leases.is_open_for_writing(top, path) == true { return true }

  // Office programs lock bytes far past the end of the file.
  file = leases.open(top, path)
  match Disk.is_locked(file.handle, 0, 1 << 61) {
    :locked => true
    :unlocked => false
    :failed(reason) => fail file.error(reason)
  }
}
