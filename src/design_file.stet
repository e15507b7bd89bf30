// A hollow's file on the disk.
import io
import system { FsError }

// No well-formed file is half as long, so a longer one has its first fault within this many bytes,
// and can't be taken for a well-formed one.
const enough_bytes = 4096

// A file is known by its bytes, since a change can keep its size and its time.
pub type Contents = missing | unreadable | bytes(List<u8>)

pub fn read(path: Path) -> List<u8> {
  claim never uses files except [files.read]

  var input = io.reader(path)
  _ = input.fill(enough_bytes)
  copy input.buffered()
}

// What's there now. It doesn't read a pipe or a device, which could freeze the screen.
pub fn look(path: Path) -> Contents {
  claim never uses files except [files.read]

  {
    found = io.stat(path) else return :missing
    if found.kind == :file { Contents.bytes(read(path)) } else { Contents.unreadable }
  } catch _ {
    :unreadable
  }
}

pub data SaveFailure { reason: FsError, may_be_replaced: Bool }

pub fn SaveFailure.message(self) -> Text {
  outcome = if @may_be_replaced { "Written, but the disk may not keep it" } else { "Couldn't save" }
  "{outcome}: {@reason}"
}

// The file is replaced in one step, so it never holds a part of the bytes. `before` is what it
// has just been found to hold.
pub fn save(path: Path, bytes: [u8], before: Contents) {
  var has_begun = false
  io.save_with(path, add => {
    has_begun = true
    add(bytes)
  }) catch e {
    // A disk can fail after the file is replaced, but before that's safe from a power cut. The
    // error doesn't say which, so the old file counts as whole only if it's seen to be.
    after = look(path)
    may_be_replaced = has_begun and (after == :unreadable or after != before)
    fail SaveFailure { reason: e.reason, may_be_replaced }
  }
}
