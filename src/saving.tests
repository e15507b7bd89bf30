// What a save asks and says, through the real main.
import server/scenarios { main_host, read_file, remove_file, write_file }
import ./program { Program, start, with_machine }
import ./samples { changed_question, gap, gap_with, quit_question, rename, slip, solution_question }

fn saves(shop: Program, keys: Text) -> Bool {
  shop.last_row_after(keys).ends_with("q quit") and shop.message().starts_with("Saved.")
}

test "a save asks before it replaces another workshop's, which then knows of its loss"
    with scenarios {
  with_machine(() => {
    (first, second) = (start("--make gap.txt"), start("--make gap.txt"))
    expect saves(first, "{rename}\x13")
    expect second.last_row_after("\x13") == changed_question
    expect second.press("+").contains("Body 125") and not second.screen().contains("Press y")
    expect read_file("gap.txt") == gap_with("The Narrow Gap", "Newer")

    expect saves(second, "\x13y") and second.process.exit_code() is none
    expect read_file("gap.txt") == gap
    expect saves(second, "\x13")
    expect first.last_row_after("q") == quit_question("Your changes")
  })
}

test "a file has changed if it has appeared or has other bytes, whatever its time" with scenarios {
  with_machine(() => {
    shop = start("--make new.txt")
    opened = shop.screen().lines()[23].trim()
    write_file("new.txt", gap)
    expect shop.last_row_after("\x13") == changed_question and shop.last_row_after("q") == opened
    write_file("new.txt", "hello")
    expect shop.last_row_after("\x13") == changed_question and shop.last_row_after("\x13") == opened
    expect read_file("new.txt") == "hello"

    remove_file("new.txt")
    expect saves(shop, "\x13")
    saved = "name: New Hollow\nbody: 125\nmap:\n{samples.gap_map}"
    write_file("new.txt", saved)
    expect saves(shop, "\x13")

    // This keeps the file's size and its time.
    main_host().edit_disk(disk => {
      disk.files["new.txt"] = copy saved.replace("125", "130").bytes
    })

    expect shop.last_row_after("\x13") == changed_question
    _ = shop.press("\x03")
    expect shop.process.exit_code() == 130 and read_file("new.txt") == saved.replace("125", "130")
  })
}

test "a file that can't be read counts as changed" with scenarios {
  with_machine(() => {
    shop = start("--make gap.txt")
    if each(false, true) {
      main_host().edit_disk(disk => { disk.denied = ["gap.txt"] })
    } else {
      remove_file("gap.txt")
      write_file("gap.txt/inside.txt", "")
    }

    expect shop.last_row_after("\x13") == changed_question
    expect shop.press("y").contains("Couldn't save: ")
    expect shop.last_row_after("\x13") == changed_question
  })
}

test "a save asks before it erases a solution that was dropped on opening" with scenarios {
  with_machine(() => {
    shop = start("--make slip.txt")
    expect shop.screen().contains("no changes")
    expect shop.last_row_after("q") == quit_question("Nothing")
    expect shop.last_row_after("n\x13") == solution_question
    expect not saves(shop, "n") and read_file("slip.txt") == slip

    expect shop.last_row_after("{rename}\x13") == solution_question and saves(shop, "y")
    expect read_file("slip.txt")
      == gap_with(samples.solution_line, "").replace("The Narrow Gap", "Newer")
    expect saves(shop, "\x13")
  })
}

test "a win replaces a dropped solution without a question, unless it's undone" with scenarios {
  with_machine(() => {
    shop = start("--make slip.txt")
    expect shop.last_row_after("\r{samples.short_win_keys}\ru\x13") == solution_question
    expect saves(shop, "n\r{samples.short_win_keys}\r\x13")
    expect read_file("slip.txt") == gap_with(samples.long_win_moves, samples.short_win_moves)
  })
}

test "if a file with a dropped solution has also changed, only that is asked" with scenarios {
  with_machine(() => {
    shop = start("--make slip.txt")
    write_file("slip.txt", slip.replace("closer", "nearer"))
    expect shop.last_row_after("\x13") == changed_question and saves(shop, "y")
    expect read_file("slip.txt") == gap_with(samples.solution_line, "")
  })
}

// The title of each shows no changes, though a save would change the file.
fn start_unchanged() -> (Program, Str, Text) {
  write_file("crlf.txt", gap.replace("\n", "\r\n"))
  (file, keys) = each(("new.txt", "\x13"), ("crlf.txt", "\x13"), ("slip.txt", "\x13y"))
  (start("--make {file}"), file, keys)
}

// A save syncs the new file before it replaces the old one, and then syncs the folder.
fn press_with_failing_sync(shop: Program, keys: Text, syncs_before: Int) -> Text {
  main_host().edit_disk(disk => { disk.syncs_before_failure = syncs_before })
  screen = shop.press(keys)
  main_host().edit_disk(disk => { disk.syncs_before_failure = none })
  screen
}

test "if the disk fails after the file is replaced, it says so, even with no changes"
    with scenarios {
  with_machine(() => {
    (shop, file, keys) = start_unchanged()
    before = read_file(file)
    screen = press_with_failing_sync(shop, keys, syncs_before: 1)
    expect read_file(file) != before
    expect shop.message().starts_with("Written, but the disk may not keep it")
    expect screen.contains("unsaved changes")
    expect shop.last_row_after("q") == quit_question("Your changes") and saves(shop, "n\x13")
  })
}

test "if the disk fails before the file is replaced, the file is as it was" with scenarios {
  with_machine(() => {
    (shop, file, keys) = start_unchanged()
    before = read_file(file)
    screen = press_with_failing_sync(shop, keys, syncs_before: 0)
    expect screen.contains("Couldn't save") and screen.contains("no changes")
    expect read_file(file) == before
    expect (shop.last_row_after("\x13") == solution_question) == (file == "slip.txt")
  })
}
