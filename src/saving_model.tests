// What a save may lose and what it says, while others change the file or the disk fails.
import system { FakeDisk }
import ./samples { changed_question, gap, gap_with, quit_question, solution_question }
import ./sessions { Maker }

with Fs, Disk, FileInfo, FileControl = FakeDisk.new()

table Version | has_false_solution: Bool | contents: Text {
  plain       | false                    | gap
  crlf        | false                    | gap.replace("\n", "\r\n")
  cut_short   | true                     | samples.slip
  refused     | true                     | gap.replace("o......>", "o...>")
  same_size   | false                    | gap.replace("Gap", "Gup")
  longer      | false                    | gap + "\n"
  empty       | false                    | ""
}

type Meddling = write(Version) | remove | restore

table Change    | keys: Text {
  nothing       | ""
  rename        | "t\t!\r"
  win           | "\rr{samples.short_win_keys}\x1b"
  drop_solution | "+-"
  undo          | "u"
}

// Each round ends with Ctrl-S. The file may be meddled with before that, or during its question.
data Round { change: Change, before: Meddling?, meanwhile: Meddling?, agrees: Bool }
type Rounds = List<Round> where 1 <= it.size <= 5

fn on_disk() -> Text? { (try Fs.files.get("gap.txt")).utf8_lossy() }

type Model {
  // The file as the maker opened it or last wrote it.
  mine: Text,
  has_written: Bool = false,

  // The hollow that counts as saved.
  saved: Text,
}

fn Model.meddle(self, meddling: Meddling) {
  match meddling {
    :write(version) => Fs.files["gap.txt"] = copy version.contents.bytes
    :remove => _ = Fs.files.swap_remove("gap.txt")
    :restore => Fs.files["gap.txt"] = copy @mine.bytes
  }
}

// What has to be asked before the file is written.
fn Model.question(self, hollow: Text) -> Text? {
  found = try on_disk()
  if found != @mine { return changed_question }

  is_false = Version.all.any(version => version.has_false_solution and version.contents == found)
  if is_false and not hollow.contains("\nsolution: ") { solution_question } else { none }
}

fn Model.save(edit self, edit maker: Maker, round: Round) {
  hollow = maker.file_text()
  var before = on_disk(), question = @question(hollow), screen = maker.press("\x13")
  while question is some(asked) {
    expect screen.lines()[23] == " {asked}" and on_disk() == before
    if round.meanwhile is some(meddling) { @meddle(meddling) }

    // Agreeing to erase the solution isn't agreeing to erase a change that has come since.
    asks_again = asked == solution_question and @question(hollow) == changed_question
    (before, question) = (on_disk(), if asks_again { changed_question } else { none })
    screen = maker.press(if round.agrees { "y" } else { "n" })
    if not round.agrees {
      expect on_disk() == before
        and not screen.contains("Saved.")
        and not screen.contains("Press y")
      return
    }
  }

  expect on_disk() == hollow and screen.contains("Saved.") and not screen.contains("Press y")
  (@mine, @has_written, @saved) = (hollow, true, hollow)
}

fn Model.check_quitting(self, edit maker: Maker) {
  is_unsaved = @saved != maker.file_text()
  is_lost = is_unsaved or (@has_written and on_disk() != @mine)
  screen = maker.press("q")
  expect screen.lines()[23].trim()
    == quit_question(if is_lost { "Your changes" } else { "Nothing" })
  expect screen.contains("unsaved changes") == is_unsaved
  maker.session.send_keys("n")
}

test "whatever happens to the file, no work is lost without a question" (rounds: Rounds) {
  set_time_limit(120s)
  opened = each(Version.plain, :crlf, :cut_short, :refused).contents
  Fs.files["gap.txt"] = copy opened.bytes
  var maker = Maker.new(opened), model = Model { mine: opened, saved: maker.file_text() }
  for round in rounds {
    _ = maker.press(round.change.keys)
    if round.before is some(meddling) { model.meddle(meddling) }
    model.check_quitting(edit maker)
    model.save(edit maker, round)
    model.check_quitting(edit maker)
  }
}

// The file as it's opened, the keys before the save, and the file by then.
fn each_situation() -> (Text, Text, Text?) {
  each(
    (gap, "", gap),
    (gap, "+", gap),
    (gap, "", none),
    (gap, "", Version.same_size.contents),
    (Version.crlf.contents, "", Version.crlf.contents),
    (samples.slip, "", samples.slip),
  )
}

// A save makes fewer calls than this, counting those that only look or read.
const most_calls = 30

test "whichever calls fail in a save, the screen tells the truth about the file" {
  set_time_limit(120s)
  (opened, keys, before) = each_situation()
  stays_down = each(false, true)
  var ready = Maker.new(opened)
  was_unsaved = ready.press(keys).contains("unsaved changes")
  hollow = ready.file_text()
  for calls_before in 0..=most_calls {
    var maker = Maker.at(ready.bench)
    Fs.files.clear()
    if before is some(text) { Fs.files["gap.txt"] = copy text.bytes }
    Fs.failing_calls = [calls_before] + List.filled(if stays_down { 100 } else { 0 }, 0)
    screen = maker.press("\x13yy")
    Fs.failing_calls = []

    if screen.contains("Couldn't save: ") {
      expect on_disk() == before and screen.contains("unsaved changes") == was_unsaved
    } else if screen.contains("Written, but the disk may not keep it") {
      // If the disk goes down during the save and stays down, there's no telling which file it has.
      expect on_disk() == hollow or (stays_down and calls_before > 0 and on_disk() == before)
      expect screen.contains("unsaved changes")
    } else {
      expect on_disk() == hollow and screen.contains("Saved.") and screen.contains("no changes")
    }

    if calls_before == most_calls { expect screen.contains("Saved.") }

    // The next save asks just if the file still has something to lose.
    if not stays_down {
      is_precious = on_disk() == samples.slip or on_disk() == Version.same_size.contents
      expect maker.press("\x13").contains("Press y") == is_precious
    }
  }
}
