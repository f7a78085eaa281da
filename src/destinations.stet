// Finds out whether a file can be saved, before any time is spent on what goes in it.
import io

type Abandoned {}

// Fails as `io.save` would for a path that it can't write. It leaves no new file, and any old one
// as it was.
pub fn check(file: Path) {
  // It never finishes a save, and removes nothing but a file that it has just made.
  claim never uses files except [io.save_with, io.stat, io.create_new, io.remove]
  claim io.save_with never returned _
  claim before io.remove(removed, _) { io.create_new(removed, _) returned _ }

  // Only a real save meets all that can refuse one, such as permissions and links. So this begins
  // one, and fails it before its first byte, which makes `save_with` undo what it has done. Getting
  // that far shows that the file can be saved.
  io.save_with(file, _ => fail Abandoned {}) catch e {
    match e {
      Abandoned(_) => return
      // The error may name where a link leads, and not the path that was given.
      io.Error(refusal) => if refusal.reason is not :invalid { fail io.error(file, refusal.reason) }
    }
  }

  // "Invalid" has two meanings. Either the path can only name a folder, as "x/" and "x/." do, or
  // it's in /dev or /sys, where `io.save` writes in place and `save_with` won't. If it's a device
  // or a stream, such as /dev/stdout, it's let through, since only a write could try it.
  if io.stat(file) is some(found) {
    if found.kind is :folder { fail io.error(file, :is_folder) }
  } else if file.display().ends_with("/") {
    fail io.error(file, :not_folder)
  } else {
    // What's left is a new name in /dev or /sys, or a path such as "x/." where x isn't a folder.
    // Making the file either fails for the right reason, or shows that it can be done.
    _ = io.create_new(file, none)
    io.remove(file, durable: false)
  }
}
