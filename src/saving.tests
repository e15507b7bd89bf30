// What a save writes, asks and says. The tests `with scenarios` run the real main, and the others
// press keys in the workshop, on a fake disk. saving_model.tests has the model of saving.
import file_details
import system { FakeDisk }
import extra/tui
import server/scenarios { main_host, read_file, remove_file, write_file }
import ./playing
import ./program { Program, start, with_machine }
import ./samples { changed_question, gap, gap_with, quit_question, rename, slip, solution_question }
import ./sessions { Maker }

fn saves(shop: Program, keys: Text) -> Bool {
  shop.last_row_after(keys).ends_with("q quit") and shop.message().starts_with("Saved.")
}

test "Ctrl-S saves even a flawed hollow, and undo goes back past it"
    with Fs, Disk, FileInfo, FileControl = FakeDisk.new() {
  var maker = Maker.new()
  saved = maker.press("+".repeat(8) + "\x13")
  expect saved.contains("Saved.") and saved.contains("no changes")
  expect Fs.files["gap.txt"] == gap_with("125\n{samples.solution_line}", "165\n").bytes
  expect maker.press("q").contains("Nothing would be lost")
  expect maker.press("nu").contains("unsaved changes")
  expect maker.press("+").contains("no changes")
}

test "two workshops that save one file at once leave it whole" with scenarios {
  with_machine(() => {
    (first, second) = (start("--make gap.txt"), start("--make gap.txt"))
    first.process.type_text("+\x13")
    expect second.press("-\x13").contains("Saved.") and first.screen().contains("Saved.")
    expect ["130\n", "120\n"].any(
      body => read_file("gap.txt") == gap_with("125\n{samples.solution_line}", body)
    )
  })
}

test "a save asks before it replaces another workshop's, which then knows of its loss"
    with scenarios {
  with_machine(() => {
    (first, second) = (start("--make gap.txt"), start("--make gap.txt"))
    expect saves(first, "{rename}\x13")
    expect second.last_row_after("\x13") == changed_question
    expect second.press("+").contains("Body 125") and not second.screen().contains("Press y")
    expect read_file("gap.txt") == gap_with("The Narrow Gap", "Newer")

    expect saves(second, "\x13y") and second.process.exit_code() is none
    expect read_file("gap.txt") == gap
    expect saves(second, "\x13")
    expect first.last_row_after("q") == quit_question("Your changes")
  })
}

test "a file has changed if it has appeared or has other bytes, whatever its time" with scenarios {
  with_machine(() => {
    shop = start("--make new.txt")
    opened = shop.screen().lines()[23].trim()
    write_file("new.txt", gap)
    expect shop.last_row_after("\x13") == changed_question and shop.last_row_after("q") == opened
    write_file("new.txt", "hello")
    expect shop.last_row_after("\x13") == changed_question and shop.last_row_after("\x13") == opened
    expect read_file("new.txt") == "hello"

    remove_file("new.txt")
    expect saves(shop, "\x13")
    saved = "name: New Hollow\nbody: 125\nmap:\n{samples.gap_map}"
    write_file("new.txt", saved)
    expect saves(shop, "\x13")

    // This keeps the file's size and its time.
    main_host().edit_disk(disk => {
      disk.files["new.txt"] = copy saved.replace("125", "130").bytes
    })

    expect shop.last_row_after("\x13") == changed_question
    _ = shop.press("\x03")
    expect shop.process.exit_code() == 130 and read_file("new.txt") == saved.replace("125", "130")
  })
}

test "a file that can't be read counts as changed" with scenarios {
  with_machine(() => {
    shop = start("--make gap.txt")
    if each(false, true) {
      main_host().edit_disk(disk => { disk.denied = ["gap.txt"] })
    } else {
      remove_file("gap.txt")
      write_file("gap.txt/inside.txt", "")
    }

    expect shop.last_row_after("\x13") == changed_question
    expect shop.press("y").contains("Couldn't save: ")
    expect shop.last_row_after("\x13") == changed_question
  })
}

test "a save asks before it erases a solution that was dropped on opening" with scenarios {
  with_machine(() => {
    shop = start("--make slip.txt")
    expect shop.screen().contains("no changes")
    expect shop.last_row_after("q") == quit_question("Nothing")
    expect shop.last_row_after("n\x13") == solution_question
    expect not saves(shop, "n") and read_file("slip.txt") == slip

    expect shop.last_row_after("{rename}\x13") == solution_question and saves(shop, "y")
    expect read_file("slip.txt")
      == gap_with(samples.solution_line, "").replace("The Narrow Gap", "Newer")
    expect saves(shop, "\x13")
  })
}

test "a win replaces a dropped solution without a question, unless it's undone" with scenarios {
  with_machine(() => {
    shop = start("--make slip.txt")
    expect shop.last_row_after("\r{samples.short_win_keys}\ru\x13") == solution_question
    expect saves(shop, "n\r{samples.short_win_keys}\r\x13")
    expect read_file("slip.txt") == gap_with(samples.long_win_moves, samples.short_win_moves)
  })
}

test "if a file with a dropped solution has also changed, only that is asked" with scenarios {
  with_machine(() => {
    shop = start("--make slip.txt")
    write_file("slip.txt", slip.replace("closer", "nearer"))
    expect shop.last_row_after("\x13") == changed_question and saves(shop, "y")
    expect read_file("slip.txt") == gap_with(samples.solution_line, "")
  })
}

test "a y about the solution doesn't cover a later change, but a y about the change is final"
    with scenarios {
  with_machine(() => {
    shop = start("--make slip.txt")
    expect shop.last_row_after("\x13") == solution_question
    write_file("slip.txt", gap)
    expect shop.last_row_after("y") == changed_question and read_file("slip.txt") == gap
    write_file("slip.txt", "hello")
    expect saves(shop, "y") and read_file("slip.txt") == samples.without_solution(gap)
  })
}

test "a save goes through a link and keeps the file's mode, but can't replace a pipe"
    with scenarios {
  with_machine(() => {
    file_details.chmod("gap.txt", 0o640)
    file_details.make_symlink("gap.txt", "link.txt")
    shop = start("--make link.txt")
    expect saves(shop, "+\x13") and read_file("gap.txt") == gap_at_130
    expect file_details.link_target("link.txt") == "gap.txt".bytes
    expect file_details.metadata("gap.txt", follow: false)?.mode == 0o640

    remove_file("gap.txt")
    file_details.make_pipe("gap.txt", 0o640)
    expect shop.last_row_after("q") == quit_question("Your changes")
    expect shop.last_row_after("n\x13") == changed_question
    failed = shop.press("y")
    expect failed.contains("Couldn't save: ") and failed.contains("no changes")
    expect file_details.metadata("gap.txt", follow: false)?.kind == :pipe
  })
}

// A maker whom Ctrl-S has just asked about a changed file, and the screen before that.
fn asked_to_save() -> (Maker, Text) {
  var maker = Maker.new()
  screen = maker.press("")
  expect maker.press("\x13").lines()[..23] == screen.lines()[..23]
  (maker, screen)
}

test "when a save asks, any key but a plain y only declines"
    with Fs, Disk, FileInfo, FileControl = FakeDisk.new() {
  set_time_limit(120s)
  Fs.files["gap.txt"] = copy "hello".bytes
  (asking, screen) = asked_to_save()
  before = Fs.files["gap.txt"]
  var others =
    playing.every_key().filter(key => key != :char('y')).map(key => tui.Event.key(key, :plain))
  others.extend([:key(:char('y'), :ctrl), :key(:char('y'), :alt), :paste("y")])
  for event in others {
    var maker = Maker.at(asking.bench)
    maker.session.send_event(event)
    expect maker.press("") == screen and not maker.session.has_quit()
    expect Fs.files["gap.txt"] == before
  }
}

test "a save's question waits, even in a terminal that's too small, and y saves without quitting"
    with Fs, Disk, FileInfo, FileControl = FakeDisk.new() {
  Fs.files["gap.txt"] = copy "hello".bytes
  var (maker, _) = asked_to_save()
  maker.session.advance(1h)
  maker.session.resize(each((80, 24), (60, 20)))
  expect maker.press("").contains("Press y to ")
  expect not maker.press("y").contains("Press y to ") and not maker.session.has_quit()
  expect Fs.files["gap.txt"] == maker.file_text().bytes
}

test "wherever q asks, it knows that what was saved is gone or can't be read"
    with Fs, Disk, FileInfo, FileControl = FakeDisk.new() {
  var maker = Maker.new()
  _ = maker.press("\x13" + each("", "?", "\rd", "\r?"))
  if each(false, true) { Fs.denied = ["gap.txt"] } else { _ = Fs.files.swap_remove("gap.txt") }
  maker.session.resize(each((80, 24), (60, 20)))
  expect maker.press("q").contains("Your changes would be lost.")
}

test "a save that has no folder says why, and works once there is one" with scenarios {
  with_machine(() => {
    shop = start("--make maps/new.txt")
    failed = shop.press("+\x13")
    expect failed.contains("Couldn't save: no such file or folder")
    expect failed.contains("Body 130") and failed.contains("unsaved changes")

    write_file("maps/other.txt", "")
    expect shop.press("\x13").contains("Saved.")
    expect read_file("maps/new.txt") == "name: New Hollow\nbody: 130\nmap:\n{samples.gap_map}"
    shop.quit()
  })
}

test "a full disk is explained, and leaves the old file and the changes"
    with Fs, Disk, FileInfo, FileControl = FakeDisk.new() {
  (Fs.files["gap.txt"], Fs.free_bytes) = (copy gap.bytes, each(0, 100))
  var maker = Maker.new()
  screen = maker.press("+\x13")
  expect screen.contains("Couldn't save: ") and screen.contains("unsaved changes")
  expect Fs.files.keys() == ["gap.txt"] and Fs.files["gap.txt"] == gap.bytes
  expect maker.press("u").contains("no changes")
}

const gap_at_130 = gap.replace("125\n{samples.solution_line}", "130\n")

test "wherever the disk fails in a save, the file is whole and the screen says which one it is"
    with Fs, Disk, FileInfo, FileControl = FakeDisk.new() {
  Fs.files["gap.txt"] = copy gap.bytes
  Fs.failing_changes = [each(0..10)]
  var maker = Maker.new()
  screen = maker.press("+\x13")
  is_old = screen.contains("Couldn't save: ")
  expect Fs.files["gap.txt"] == (if is_old { gap } else { gap_at_130 }).bytes
  expect screen.contains("unsaved changes") == not screen.contains("Saved.")
  expect maker.press("u").contains("no changes") == is_old
}

test "a power cut during a save leaves the old file or the new one, and after it the new one"
    with Fs, Disk, FileInfo, FileControl = FakeDisk.new() {
  Fs.files["gap.txt"] = copy gap.bytes
  Disk.power_loss_after = each(0..10)
  var maker = Maker.new()
  screen = maker.press("+\x13")
  Disk.restart(each(0..10))
  kept = Fs.files["gap.txt"]
  expect kept == gap_at_130.bytes or (kept == gap.bytes and not screen.contains("Saved."))
}

// The title of each shows no changes, though a save would change the file.
fn start_unchanged() -> (Program, Str, Text) {
  write_file("crlf.txt", gap.replace("\n", "\r\n"))
  (file, keys) = each(("new.txt", "\x13"), ("crlf.txt", "\x13"), ("slip.txt", "\x13y"))
  (start("--make {file}"), file, keys)
}

// A save syncs the new file before it replaces the old one, and then syncs the folder.
fn press_with_failing_sync(shop: Program, keys: Text, syncs_before: Int) -> Text {
  main_host().edit_disk(disk => { disk.syncs_before_failure = syncs_before })
  screen = shop.press(keys)
  main_host().edit_disk(disk => { disk.syncs_before_failure = none })
  screen
}

test "if the disk fails after the file is replaced, it says so, even with no changes"
    with scenarios {
  with_machine(() => {
    (shop, file, keys) = start_unchanged()
    before = read_file(file)
    screen = press_with_failing_sync(shop, keys, syncs_before: 1)
    expect read_file(file) != before
    expect shop.message().starts_with("Written, but the disk may not keep it")
    expect screen.contains("unsaved changes")
    expect shop.last_row_after("q") == quit_question("Your changes") and saves(shop, "n\x13")
  })
}

test "if the disk fails before the file is replaced, the file is as it was" with scenarios {
  with_machine(() => {
    (shop, file, keys) = start_unchanged()
    before = read_file(file)
    screen = press_with_failing_sync(shop, keys, syncs_before: 0)
    expect screen.contains("Couldn't save") and screen.contains("no changes")
    expect read_file(file) == before
    expect (shop.last_row_after("\x13") == solution_question) == (file == "slip.txt")
  })
}
