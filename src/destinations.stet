// Finds out whether a file can be saved, before any time is spent on what goes in it.
import io

type Abandoned {}

// Fails as `io.save` would for a path that it can't write. It leaves no new file, and any old one
// as it was.
pub fn check(file: Path) {
  // It never finishes a save, and removes nothing but a file that it has just made.
  claim never uses files except [io.save_with, io.stat, io.create_new, io.remove]
  claim io.save_with never returned _
  claim before io.remove(removed, _) { io.create_new(removed, _) returned _ }

  io.save_with(file, _ => fail Abandoned {}) catch e {
    match e {
      Abandoned(_) => return
      // The error may name where a link leads, and not the path that was given.
      io.Error(refusal) => if refusal.reason is not :invalid { fail io.error(file, refusal.reason) }
    }
  }

  // "Invalid" may only mean that `io.save` writes this path in place, as it does /dev/stdout.
  if io.stat(file) is some(found) {
    if found.kind is :folder { fail io.error(file, :is_folder) }
  } else if file.display().ends_with("/") {
    fail io.error(file, :not_folder)
  } else {
    _ = io.create_new(file, none)
    io.remove(file, durable: false)
  }
}
