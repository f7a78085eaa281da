import server/scenarios { CommandResult, run_command, write_file }
import ./main { files_on_disk, with_tool }

// A wrong option gets one line, which has each of these complaints, and nothing is done.
fn check_refusal(arguments: Str, complaints: [Str]) {
  with_tool(() => {
    refusal = run_command(arguments)
    expect refusal.exit_code == 2 and refusal.stdout == "" and files_on_disk().is_empty()
    expect refusal.stderr.lines().size == 1
    for complaint in complaints { expect refusal.stderr.contains(complaint) }
  })
}

test "a wrong option is refused" with scenarios {
  option = each("--width 2", "--height 0", "--width 1000001", "--grade cruel", "--seed -1")
  check_refusal("puzzle {option}", [option.cut(' ').0])
}

// The grid is small the other way, so that this ends soon even if the side is accepted.
test "a side of 61 is refused" with scenarios {
  (option, other) = each(("--width", "--height"), ("--height", "--width"))
  check_refusal("puzzle --grade easy --seed 1 {option} 61 {other} 3", [option])
}

test "the limit on a side is in the help, and holds for save too" with scenarios {
  with_tool(() => { expect run_command("--help").stdout.count("(3 to 60)") == 2 })
  check_refusal("puzzle --width 61", ["--width"])
  check_refusal("save book --width 10 --height 100000", ["--height"])
}

test "--save-paper is in book's help, and is a wrong option for any other command" with scenarios {
  command = each("puzzle", "necklace", "steps", "save out")
  with_tool(() => {
    expect run_command("book --help").stdout.contains("--save-paper")
  })

  check_refusal("{command} --seed 1 --save-paper", ["--save-paper"])
}

test "a wrong option for a book is refused before any work or warning" with scenarios {
  (arguments, complaint) = each(
    ("", "SECTION"),
    ("easy:7x7:2 easy:26x10:1", `"easy:26x10:1"`),
    ("easy:25x32:1 easy:7x33:1", `"easy:7x33:1"`),
    ("easy:7x7:0", `"easy:7x7:0"`),
    ("7x7", `"7x7"`),
    ("easy:7x7:300 medium:7x7:201", "at most 500"),
    ("easy:25x32:1 easy:7x7:2 --seed {Int.max_value() - 1}", "largest seed"),
    ("easy:7x7:2 --paper a5", "--paper"),
    ("easy:7x7:2 --save-paper=yes", "--save-paper"),
    ("easy:7x7:2 --grade medium", "--grade"),
    ("easy:7x7:2 --width 10", "--width"),
    ("easy:7x7:2 --width 30", "--width"),
    ("easy:7x7:2 --height 10", "--height"),
    ("easy:7x7:2 --count 2", "--count"),
  )
  check_refusal("book gift.html {arguments}", [complaint])
}

// Each case has more than one fault.
test "a book's faults are reported in a set order" with scenarios {
  (arguments, complaint) = each(
    ("easy:7x7:6 --grade hard", "the file's name comes first"),
    ("gift.html easy:7x7:6 --grade hard --height 5 --width 5", "--width"),
    ("gift.html easy:7x7:6 --grade hard --height 5", "--height"),
    ("easy:7x7:6 easy:7x7:6 --grade hard", "--grade"),
    ("easy:7x7:6 easy:7x33:1", "the file's name comes first"),
    ("gift.html easy:7x7:500 easy:7x7:1 easy:7x33:1", `"easy:7x33:1"`),
    ("gift.html easy:7x7:500 easy:7x7:1 --seed {Int.max_value()}", "at most 500"),
    ("nodir/x.html easy:7x33:1", `"easy:7x33:1"`),
  )
  check_refusal("book {arguments}", [complaint])
}

// The missing folder stops it, but only once its options have been accepted.
test "a book may have 500 puzzles, and end on the largest seed" with scenarios {
  with_tool(() => {
    stopped =
      run_command("book nodir/x.html easy:7x7:300 medium:7x7:200 --seed {Int.max_value() - 499}")
    stderr = "error: \"nodir/x.html\": no such file or folder\n"
    expect stopped == CommandResult { exit_code: 1, stderr }
  })
}

test "a section in place of a book's file is a wrong option" with scenarios {
  (file, rest) = each(
    ("easy:7x7:6", "hard:8x8:4"),
    ("medium:7x7", "easy:6x6:2"),
    ("hard:", "easy:25x32:1"),
    ("easy:7x7:6", "gift.html"),
    ("easy:7x7:6", ""),
  )
  check_refusal("book --seed 1 {file} {rest}", ["\"{file}\"", "the file's name comes first"])
}

test "a book's file may have any other name" with scenarios {
  file = each("easy.html", "./easy:7x7:6", "easy", "Easy:7x7:6", "uneasy:7x7:6", "hardy:1")
  stdout = """
    1. easy-6x6-1: page 2, answer on page 4
    2. easy-6x6-2: page 2, answer on page 4
    4 pages

    """
  with_tool(() => {
    expect run_command("book {file} easy:6x6:2 --seed 1") == CommandResult { stdout }
    expect files_on_disk().keys() == [file.trim_prefix("./")]
  })
}

// Files, options and sections come in every order, and any of them may be left out.
test "a book has every section that was typed, or else changes no file" with scenarios {
  set_time_limit(120s)
  choices = ["", "gift.html", "--save-paper", "easy:5x4:2", "medium:5x5:1", "hard:6x5:1"]
  typed = List.filled_by(3, _ => each(choices))
  wanted = typed.filter_map(word => Section.read(word)).flat_map(section => {
    List.filled(section.count, "{section.grade}-{section.extent.width}x{section.extent.height}")
  })

  with_tool(() => {
    write_file("gift.html", "mine")
    before = files_on_disk()
    made = run_command("book {typed.join(" ")} --seed 1")
    if made.exit_code == 0 {
      listed = made.stdout.lines().filter_map(line => line.cut_text(". ").1)
      expect listed.map(line => "{line.cut_last('-').0}") == wanted
    } else {
      expect files_on_disk() == before
    }
  })
}
