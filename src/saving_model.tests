// Drawn changes and saves, while others change the file, against a model of what may be lost.
import system { FakeDisk }
import ./samples { changed_question, gap, gap_with, quit_question }
import ./sittings { Sitting }

with Fs, Disk, FileInfo, FileControl = FakeDisk.new()

table Version | contents: Text {
  plain       | gap
  crlf        | gap.replace("\n", "\r\n")
  same_size   | gap.replace("Gap", "Gup")
  longer      | gap + "\n"
  empty       | ""
}

type Meddling = write(Version) | remove | restore
type Step = rename | undo | meddle(Meddling) | save(agrees: Bool)
type Steps = List<Step> where it.size <= 12

fn on_disk() -> Text? { (try Fs.files.get("gap.txt")).utf8_lossy() }

type Model {
  // The file as the maker opened it or last wrote it.
  mine: Text,
  has_written: Bool = false,

  // The hollow that counts as saved.
  saved: Text,
}

fn Model.meddle(self, meddling: Meddling) {
  match meddling {
    :write(version) => Fs.files["gap.txt"] = copy version.contents.bytes
    :remove => _ = Fs.files.swap_remove("gap.txt")
    :restore => Fs.files["gap.txt"] = copy @mine.bytes
  }
}

// What has to be asked before the file is written.
fn Model.question(self) -> Text? {
  if on_disk() is some(found) and found != @mine { changed_question } else { none }
}

fn Model.save(edit self, edit sitting: Sitting, agrees: Bool) {
  (before, question) = (on_disk(), @question())
  var screen = sitting.press("\x13")
  if question is some(text) {
    expect screen.lines()[23] == " {text}" and on_disk() == before
    screen = sitting.press(if agrees { "y" } else { "n" })
  }

  expect not screen.contains("Press y")
  if question is not none and not agrees {
    expect on_disk() == before and not screen.contains("Saved.")
    return
  }

  hollow = sitting.file_text()
  expect on_disk() == hollow and screen.contains("Saved.")
  (@mine, @has_written, @saved) = (hollow, true, hollow)
}

fn Model.check_quitting(self, edit sitting: Sitting) {
  is_unsaved = @saved != sitting.file_text()
  is_lost = is_unsaved or (@has_written and on_disk() != @mine)
  screen = sitting.press("q")
  expect screen.lines()[23].trim()
    == quit_question(if is_lost { "Your changes" } else { "Nothing" })
  expect screen.contains("unsaved changes") == is_unsaved
  sitting.session.send_keys("n")
}

test "whatever happens to the file, no work is lost without a question" (steps: Steps) {
  set_time_limit(120s)
  opened = each(Version.plain, :crlf).contents
  Fs.files["gap.txt"] = copy opened.bytes
  var sitting = Sitting.new(opened), model = Model { mine: opened, saved: sitting.file_text() }
  for step in steps {
    match step {
      :rename => _ = sitting.press("t\t!\r")
      :undo => _ = sitting.press("u")
      :meddle(meddling) => model.meddle(meddling)
      :save(agrees) => model.save(edit sitting, agrees)
    }

    model.check_quitting(edit sitting)
  }
}
