import server/scenarios { CommandResult, read_file, run_command, write_file }
import ./main { files_on_disk, with_tool }
import ./standalone_pictures
import ./reader
import ./samples

test "book lists its puzzles with their pages, and --save-paper moves the answers up"
    with scenarios {
  set_time_limit(120s)
  (option, first_answers) = each(("", 8), (" --save-paper", 7))
  stdout = """
    1. easy-7x7-1: page 2, answer on page {first_answers}
    2. easy-7x7-2: page 2, answer on page {first_answers}
    3. easy-7x7-3: page 2, answer on page {first_answers}
    4. easy-7x7-4: page 2, answer on page {first_answers}
    5. easy-7x7-5: page 2, answer on page {first_answers}
    6. easy-7x7-6: page 2, answer on page {first_answers}
    7. easy-7x7-7: page 3, answer on page {first_answers}
    8. medium-10x10-8: page 4, answer on page {first_answers}
    9. medium-10x10-9: page 4, answer on page {first_answers}
    10. medium-10x10-10: page 4, answer on page {first_answers}
    11. medium-10x10-11: page 4, answer on page {first_answers}
    12. medium-10x10-12: page 5, answer on page {first_answers}
    13. hard-8x8-13: page 6, answer on page {first_answers + 1}
    {first_answers + 1} pages

    """
  with_tool(() => {
    made = run_command("book gift.html easy:7x7:7 medium:10x10:5 hard:8x8:1 --seed 1{option}")
    expect made == CommandResult { stdout }
  })
}

test "each section of a book has the layout that fits it, with --save-paper or without"
    with scenarios {
  set_time_limit(120s)
  (option, first_answers) = each(("", 9), (" --save-paper", 8))
  stdout = """
    1. easy-12x9-40: page 2, answer on page {first_answers}
    2. easy-12x9-41: page 2, answer on page {first_answers}
    3. easy-12x9-42: page 2, answer on page {first_answers}
    4. easy-12x9-43: page 2, answer on page {first_answers}
    5. easy-12x9-44: page 2, answer on page {first_answers + 1}
    6. easy-13x9-45: page 3, answer on page {first_answers + 1}
    7. easy-13x9-46: page 3, answer on page {first_answers + 1}
    8. easy-13x9-47: page 4, answer on page {first_answers + 1}
    9. easy-12x15-48: page 5, answer on page {first_answers + 2}
    10. easy-12x15-49: page 5, answer on page {first_answers + 2}
    11. easy-12x15-50: page 5, answer on page {first_answers + 2}
    12. easy-4x16-51: page 6, answer on page {first_answers + 2}
    13. easy-4x16-52: page 7, answer on page {first_answers + 3}
    {first_answers + 3} pages

    """
  with_tool(() => {
    made = run_command(
      "book gift.html easy:12x9:5 easy:13x9:3 easy:12x15:3 easy:4x16:2 --seed 40 --paper letter{option}"
    )
    expect made == CommandResult { stdout }
  })
}

test "book skips seed 15, which has the pearls of a puzzle two sections back" with scenarios {
  set_time_limit(120s)
  stdout = """
    1. hard-5x5-1: page 2, answer on page 7
    2. hard-5x5-2: page 2, answer on page 7
    3. easy-5x5-3: page 3, answer on page 7
    4. easy-5x5-4: page 3, answer on page 7
    5. easy-5x5-5: page 3, answer on page 7
    6. easy-5x5-6: page 3, answer on page 7
    7. easy-5x5-7: page 3, answer on page 7
    8. easy-5x5-8: page 3, answer on page 7
    9. easy-5x5-9: page 4, answer on page 7
    10. easy-5x5-10: page 4, answer on page 7
    11. easy-5x5-11: page 4, answer on page 7
    12. easy-5x5-12: page 4, answer on page 7
    13. easy-5x5-13: page 4, answer on page 8
    14. easy-5x5-14: page 4, answer on page 8
    15. hard-5x5-16: page 5, answer on page 8
    8 pages

    """
  with_tool(() => {
    made = run_command("book gift.html hard:5x5:2 easy:5x5:12 hard:5x5:1 --seed 1")
    expect made == CommandResult { stdout }
  })
}

test "book replaces its file with the book that was asked for, on either paper" with scenarios {
  (option, paper) = each(("", Paper.a4), (" --paper a4", :a4), (" --paper letter", :letter))
  entries = book_search.collect(samples.asking("easy:5x4:2 hard:6x5:1"), 5).entries
  with_tool(() => {
    write_file("gift.html", "an older and much longer book ".repeat(1000))
    expect run_command("book gift.html easy:5x4:2 hard:6x5:1 --seed 5{option}").exit_code == 0
    expect read_file("gift.html") == book_html.html(entries, Plan.of(entries), paper)
  })
}

fn saved_puzzles(file: Str) -> List<reader.Figure> {
  reader.figures_on(reader.pages_of(read_file(file) else panic("it wasn't saved"))[1])
}

test "a fresh book is new, and each of its captions remakes the puzzle below it" with scenarios {
  with_tool(() => {
    for file in ["one.html", "two.html"] {
      expect run_command("book {file} easy:7x6:2").exit_code == 0
    }

    figures = saved_puzzles("one.html") + saved_puzzles("two.html")
    expect Set.of(figures.map(figure => figure.puzzle)).size == 4
    for figure in figures {
      caption = figure.label[2]
      [grade, _, width, _, height, _, _, seed] = caption.words().list() else panic("not a caption")
      remade = run_command("puzzle --grade {grade} --width {width} --height {height} --seed {seed}")
      expect remade.stdout == standalone_pictures.puzzle_svg(figure.puzzle, caption)
    }
  })
}

test "a book only loses its page if that's asked for" with scenarios {
  set_time_limit(120s)
  (option, first_answers) = each((" --save-paper", 6), ("", 7))
  lines = List.filled_by(24, at => {
    name = "{if at < 12 { "easy-6x6" } else { "medium-7x7" }}-{200 + at}"
    "{at + 1}. {name}: page {2 + at / 6}, answer on page {first_answers + at / 12}\n"
  })

  with_tool(() => {
    made = run_command("book gift.html easy:6x6:12 medium:7x7:12 --seed 200{option}")
    expect made == CommandResult { stdout: "{lines.join("")}{first_answers + 1} pages\n" }
  })
}

test "--save-paper saves the shorter book, on either paper" with scenarios {
  paper = each(Paper.all)
  entries = book_search.collect(samples.asking("easy:5x4:4 easy:3x16:1"), 5).entries
  with_tool(() => {
    made =
      run_command("book gift.html --save-paper easy:5x4:4 easy:3x16:1 --seed 5 --paper {paper}")
    expect made.exit_code == 0 and made.stdout.ends_with("\n5 pages\n")
    expect read_file("gift.html")
      == book_html.html(entries, Plan.of(entries, save_paper: true), paper)
  })
}

test "--save-paper changes nothing in a book that needs its page" with scenarios {
  asked = each("easy:5x5:1", "easy:5x5:11 easy:5x4:2")
  with_tool(() => {
    plain = run_command("book plain.html {asked} --seed 1")
    expect plain.exit_code == 0
    expect run_command("book saving.html {asked} --seed 1 --save-paper") == plain
    expect read_file("saving.html") == read_file("plain.html")
  })
}

test "two pages of puzzles keep the divider before their one page of answers" with scenarios {
  lines =
    List.filled_by(12, at => "{at + 1}. easy-7x7-{at + 1}: page {2 + at / 6}, answer on page 5\n")
  with_tool(() => {
    made = run_command("book gift.html easy:7x7:12 --save-paper --seed 1")
    expect made == CommandResult { stdout: "{lines.join("")}5 pages\n" }
  })
}

test "a book that gives up says how far it got, and writes nothing" with scenarios {
  stderr =
    "error: found 17 of 32, and then no new puzzle for section 2, easy:3x3:30. Try a larger grid\n"
  (has_old_file, option) = (each(true, false), each("", " --save-paper"))
  with_tool(() => {
    if has_old_file { write_file("gift.html", "mine") }
    before = files_on_disk()
    given_up = run_command("book gift.html easy:5x5:2 easy:3x3:30 --seed 0{option}")
    expect given_up == CommandResult { exit_code: 1, stderr } and files_on_disk() == before
  })
}

// A full disk gets past the early check, as the book that gives up shows, so it's the write that
// fails.
test "a book that can't be written prints no list, and leaves the files as they were"
    with scenarios {
  has_old_file = each(true, false)
  with_tool(() => {
    if has_old_file { write_file("gift.html", "mine") }
    before = files_on_disk()
    scenarios.main_host().edit_disk(disk => { disk.free_bytes = 1000 })
    expect run_command("book gift.html easy:3x3:30 --seed 0").stderr.contains("found 15 of 30")

    failure = run_command("book gift.html easy:5x5:1")
    stderr = "error: \"gift.html\": the disk is full\n"
    expect failure == CommandResult { exit_code: 1, stderr } and files_on_disk() == before
  })
}

test "a book that's saved hasn't failed, even if its list is lost" with scenarios {
  with_tool(() => {
    write_file("gift.html", "mine")
    run = scenarios.start_command("book gift.html easy:5x5:1", has_piped_output: true)
    run.close_output()
    expect run.wait_for_exit(60s) == 0 and saved_puzzles("gift.html").size == 1
    expect run.stderr().starts_with("pearls: the book was saved, but its list was lost: ")
  })
}
