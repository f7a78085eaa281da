import server/scenarios { CommandResult, run_command }
import ./main { files_on_disk, with_tool }

const warning = "pearls: a grid this large may take minutes or much longer\n"
const book_warning = "pearls: a book this large may take minutes or much longer\n"

test "a grid of more than 400 squares gets a warning, and is then made" with scenarios {
  set_time_limit(120s)
  with_tool(() => {
    saved = run_command("save book --grade easy --width 7 --height 60 --seed 1 --count 1")
    expect saved == CommandResult { stdout: "easy-7x60-1: 94 pearls\n", stderr: warning }
  })
}

test "save warns of a large grid before it refuses a count" with scenarios {
  stderr = "{warning}pearls: --count goes past the largest seed (see --help)\n"
  with_tool(() => {
    refusal = run_command("save out --width 30 --seed {Int.max_value()} --count 2")
    expect refusal == CommandResult { exit_code: 2, stderr } and files_on_disk().is_empty()
  })
}

test "a large grid in any section of a book gets the warning" with scenarios {
  set_time_limit(120s)
  stdout = """
    1. easy-6x6-5: page 2, answer on page 5
    2. easy-25x17-6: page 3, answer on page 5
    5 pages

    """
  with_tool(() => {
    made = run_command("book gift.html easy:6x6:1 easy:25x17:1 --seed 5")
    expect made == CommandResult { stdout, stderr: warning }
  })
}

test "a large grid gets the same warning with --save-paper" with scenarios {
  set_time_limit(120s)
  stdout = """
    1. easy-8x8-5: page 2, answer on page 4
    2. easy-8x8-6: page 2, answer on page 4
    3. easy-8x8-7: page 2, answer on page 4
    4. easy-8x8-8: page 2, answer on page 4
    5. easy-8x8-9: page 2, answer on page 5
    6. easy-8x8-10: page 2, answer on page 5
    7. easy-25x17-11: page 3, answer on page 5
    5 pages

    """
  with_tool(() => {
    made = run_command("book gift.html easy:8x8:6 easy:25x17:1 --seed 5 --save-paper")
    expect made == CommandResult { stdout, stderr: warning }
  })
}

test "a book of more than 2,000 squares gets a warning, and is then made" with scenarios {
  set_time_limit(120s)
  stdout = """
    1. easy-20x20-1: page 2, answer on page 9
    2. easy-20x20-2: page 3, answer on page 9
    3. easy-20x20-3: page 4, answer on page 9
    4. easy-20x20-4: page 5, answer on page 9
    5. easy-20x20-5: page 6, answer on page 10
    6. easy-3x3-6: page 7, answer on page 10
    10 pages

    """
  with_tool(() => {
    made = run_command("book gift.html easy:20x20:5 easy:3x3:1 --seed 1")
    expect made == CommandResult { stdout, stderr: book_warning }
  })
}

// The first section runs out of puzzles, so the others are never made.
test "a book's squares are added over its sections, and it never gets two warnings" with scenarios {
  (asked, expected) = each(
    ("easy:3x3:30 hard:10x10:17 easy:5x6:1", ""),            // 2,000 squares
    ("easy:3x3:29 hard:10x10:17 easy:5x8:1", book_warning),  // 2,001
    ("easy:3x3:223", book_warning),
    ("easy:3x3:30 easy:13x31:1", warning),
    ("easy:3x3:30 easy:20x20:5 easy:13x31:1", warning),
  )
  with_tool(() => {
    given_up = run_command("book gift.html {asked} --seed 0")
    expect given_up.stderr.starts_with("{expected}error: found 15 of ")
    expect given_up.stderr.ends_with("Try a larger grid\n")

    unsaved = run_command("book nodir/gift.html {asked} --seed 0")
    expect unsaved.stderr == "error: \"nodir/gift.html\": no such file or folder\n"
  })
}
