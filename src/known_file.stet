// What a workshop knows of its file, and so what a save would erase.
import ./design { Design }
import ./design_file { Contents }

// What a save would erase, and so may only with the maker's consent.
pub table Risk   | question: Str {
  changed_file   | "The file has changed. Press y to replace it, or any other key to leave it."
  false_solution | "Saving erases the file's solution. Press y to save, or any other key not to."
}

// The file as it was opened or last written. It's never edited, only replaced as a whole.
pub type KnownFile {
  pub readonly contents: Contents,

  // The hollow that counts as saved, or none if the disk may not keep what was written.
  pub readonly saved: Design?,

  // Whether it holds a solution that doesn't win, which the workshop has dropped.
  pub readonly has_false_solution: Bool,

  pub readonly was_written_here: Bool,
}

// There are no bytes if there was no file.
pub fn KnownFile.opened(bytes: [u8]?, saved: Design, has_false_solution: Bool) -> KnownFile {
  contents = if bytes is some(found) { Contents.bytes(found) } else { Contents.missing }
  KnownFile { contents, saved, has_false_solution, was_written_here: false }
}

pub fn KnownFile.written(bytes: [u8], saved: Design?) -> KnownFile {
  KnownFile { contents: :bytes(bytes), saved, has_false_solution: false, was_written_here: true }
}

// Whether what was saved here has since been changed or removed.
pub fn KnownFile.has_lost_its_save(self, path: Path) -> Bool {
  @was_written_here and design_file.look(path) != @contents
}

// What the maker has yet to agree to before `made` may replace what was `found` in the file, or
// none if the save may go ahead.
pub fn KnownFile.risk_of_saving(self, made: Design, found: Contents, accepted: Risk?) -> Risk? {
  if found == :missing { return none }

  // A maker who agrees to replace a changed file gives up whatever is in it.
  if accepted == :changed_file { return none }
  if found != @contents { return :changed_file }

  erases_solution = @has_false_solution and made.solution is none
  if erases_solution and accepted != :false_solution { :false_solution } else { none }
}
