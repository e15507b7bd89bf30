// A hollow's file on the disk.
import io
import ./design { Design }
import ./design_text

// No well-formed file is half as long, so a longer one has its first fault within this many bytes.
const enough_bytes = 4096

pub fn read(path: Path) -> Design {
  claim never uses files except [files.read]

  var input = io.reader(path)
  _ = input.fill(enough_bytes)
  design_text.parse(input.buffered())
}

// The file is replaced in one step, so it never holds a part of the text.
pub fn save(path: Path, made: Design) { io.save(path, design_text.write(made)) }
