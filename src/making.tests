// The workshop, through the real main.
import server/scenarios { read_file, write_file }
import ./playing { keys_for }
import ./program { refusal, start, with_machine }
import ./samples { gap, gap_with, long_win_moves, short_win_moves }

test "the workshop refuses a file that's malformed or can't be read" with scenarios {
  with_machine(() => {
    write_file("bad.txt", gap_with("M", "X"))
    expect refusal("--make bad.txt").starts_with("bridges-of-slime: bad.txt: line 10: ")
    write_file("bad.txt", gap_with("125", "1000"))
    expect refusal("--make bad.txt").starts_with("bridges-of-slime: bad.txt: line 3: ")
    write_file("folder/inside.txt", "")
    expect refusal("--make folder").starts_with("bridges-of-slime: folder: ")
  })
}

test "play and the workshop both refuse a space in the map, and a body of 0" with scenarios {
  (text, reason) = each(
    (
      gap_with("H.o....~", "H.o.... "),
      "line 10: The map has to be nine rows of 19 marks, each one of # ~ . H M o",
    ),
    (gap_with("125", "0"), "line 3: The body has to be a number from 1 to 999."),
  )
  with_machine(() => {
    write_file("gap.txt", text)
    for arguments in ["gap.txt", "--make gap.txt"] {
      expect refusal(arguments) == "bridges-of-slime: gap.txt: {reason}"
    }
  })
}

test "the workshop takes exactly one file" with scenarios {
  with_machine(() => {
    arguments = each("--make", "--make a b", "a --make b", "--make a --make b")
    expect refusal(arguments, exit_code: 2).contains("--make")
  })
}

test "a new hollow shows what each change of body does, and isn't written" with scenarios {
  with_machine(() => {
    shop = start("--make new.txt")
    expect shop.screen().contains("New Hollow")
      and shop.screen().contains("Body 125   Not won yet.")

    too_easy = shop.press("+".repeat(8))
    expect too_easy.contains("Body 165   The moss can be reached without moving a flake.")
    expect too_easy.contains("(●){"━".repeat(33)}(●)")
    expect shop.press("\r").lines()[..21] == too_easy.lines()[..21]
    expect shop.screen().contains("can't be tried")
    expect shop.press("u").contains("Body 160   Not won yet.")
    shop.quit()
    expect read_file("new.txt") is none
  })
}

test "the order in which flakes are painted changes neither the mold nor the file" with scenarios {
  with_machine(() => {
    (first, second) = (start("--make first.txt"), start("--make second.txt"))
    (above_first, below_first) = (first.press("wossow\x13"), second.press("sowwos\x13"))
    expect above_first == below_first and above_first.count("●") == 4
    expect read_file("first.txt") is some(saved) and read_file("second.txt") == saved
  })
}

test "the shortest win is saved as the solution, and the game plays the file" with scenarios {
  with_machine(() => {
    shop = start("--make new.txt")
    expect shop.press("\r.u{keys_for(long_win_moves)}\r").contains("Won in 40 turns.")
    expect shop.press("\r{keys_for(short_win_moves)}\r").contains("Won in 38 turns.")
    expect shop.press("\r{keys_for(long_win_moves)}\r").contains("Won in 38 turns.")
    expect read_file("new.txt") is none

    _ = shop.press("\x13")
    shop.quit()
    expect read_file("new.txt")
      == "name: New Hollow\nbody: 125\nsolution: {short_win_moves}\nmap:\n{samples.gap_map}"
    expect start("new.txt").press(keys_for(long_win_moves)).contains("Its maker took 38 turns.")
  })
}

test "she runs in a try, and the file has her steps one by one" with scenarios {
  with_machine(() => {
    shop = start("--make new.txt")
    opened = shop.screen()
    expect shop.press("D") == opened
    expect shop.press("\rH").lines()[10].char_list()[4] == 'Ж'
    expect shop.press("u{samples.short_win_keys}\r").contains("Won in 38 turns.")

    _ = shop.press("\x13")
    shop.quit()
    expect read_file("new.txt")
      == "name: New Hollow\nbody: 125\nsolution: >>o>>>>o....>>>>>>>>>><<<<<<<<<<<<<<<<\n"
        + "map:\n{samples.gap_map}"
    expect start("new.txt")
      .press(samples.short_win_keys)
      .contains("Home in 38 turns! Its maker took 38 turns.")
  })
}

test "a hollow that's renamed and changed is saved unwon, and opens only in the workshop"
    with scenarios {
  with_machine(() => {
    shop = start("--make gap.txt")
    expect shop.press("#").contains("no changes") and shop.press("w#").contains("Not won yet.")
    expect shop.press("u").contains("Won in 40 turns.")

    renamed = shop.press("t" + "\x7f".repeat(14) + "quay 2\r")
    expect renamed.contains("quay 2") and renamed.contains("Won in 40 turns.")

    _ = shop.press("s" + "d".repeat(12) + "M\x13")
    shop.quit()
    map = samples.gap_map.replace(".H.o....~~~~o....M.", ".H.o....~~~~oM.....")
    expect read_file("gap.txt") == "name: quay 2\n{samples.hint_line}body: 125\nmap:\n{map}"
    expect refusal("gap.txt") == "bridges-of-slime: gap.txt: It has no solution."
    expect start("--make gap.txt").screen().contains("quay 2")
  })
}

test "q doesn't lose changes, even from the help or in a terminal that's too small" with scenarios {
  with_machine(() => {
    shop = start("--make gap.txt")
    changed = shop.press("+")
    expect shop.press("q").contains("Your changes would be lost") and shop.press(".") == changed
    expect shop.press("?q").contains("Your changes would be lost") and shop.press("n?") == changed

    _ = shop.resize(60, 20)
    _ = shop.press("q")
    expect shop.process.exit_code() is none

    _ = shop.press("\x03")
    expect shop.process.exit_code() == 130 and read_file("gap.txt") == gap
  })
}
