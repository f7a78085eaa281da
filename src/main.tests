// These tests run the real main on a simulated machine.
import file_details
import system
import server/scenarios { CommandResult, read_file, run_command, write_file }
import ./booklet
import ./books
import ./deductions { Grade }
import ./layouts { Paper }
import ./pictures
import ./plans { Plan }
import ./reader
import ./samples
import ./sections { Section }
import ./solver { Solved }
import ./viewer

fn with_tool(scene: fn()) { scenarios.run(main, autostart: false, scene) }

fn files_on_disk() -> Map<Text, List<u8>> { scenarios.main_host().edit_disk(disk => disk.files) }

// A wrong option gets one line, which has each of these complaints, and nothing is done.
fn check_refusal(arguments: Str, complaints: [Str]) {
  with_tool(() => {
    refusal = run_command(arguments)
    expect refusal.exit_code == 2 and refusal.stdout == "" and files_on_disk().is_empty()
    expect refusal.stderr.lines().size == 1
    for complaint in complaints { expect refusal.stderr.contains(complaint) }
  })
}

// It comes straight from the maker, so that an option can't be lost on the way there unnoticed.
fn sample() -> Solved { samples.made(6, 5, :hard, 7) }

const sample_options = "--width 6 --height 5 --grade hard --seed 7"

test "puzzle prints the puzzle that the options ask for" with scenarios {
  svg = pictures.puzzle_svg(sample().puzzle, "hard · 6 × 5 · seed 7")
  with_tool(() => {
    expect run_command("puzzle {sample_options}") == CommandResult { stdout: svg }
  })
}

test "necklace prints that puzzle's answer" with scenarios {
  solved = sample()
  svg = pictures.necklace_svg(solved.puzzle, solved.answer, "hard · 6 × 5 · seed 7")
  with_tool(() => {
    expect run_command("necklace {sample_options}") == CommandResult { stdout: svg }
  })
}

test "two necklaces in one web page each show their own string" with scenarios {
  with_tool(() => {
    svgs = [1, 2].map(seed => run_command("necklace --grade easy --width 6 --seed {seed}").stdout)
    expect viewer.view_pasted(svgs)[1] == viewer.view(svgs[1])
  })
}

test "steps prints that puzzle's deductions" with scenarios {
  text = walkthrough.explain(sample(), "hard · 6 × 5 · seed 7")
  expect text.contains("[hard]")
  with_tool(() => {
    expect run_command("steps {sample_options}") == CommandResult { stdout: text }
  })
}

const recorded_steps: [u8] = embed "golden/hard-5x5-1-steps.txt"
const recorded_necklace: [u8] = embed "golden/hard-5x5-1-necklace.svg"

test "a hard puzzle's steps and necklace are the recorded ones, byte for byte" with scenarios {
  (command, recorded) = each(("steps", recorded_steps), ("necklace", recorded_necklace))
  with_tool(() => {
    printed = run_command("{command} --grade hard --width 5 --seed 1")
    expect printed == CommandResult { stdout: recorded.utf8_lossy() }
  })
}

test "the default puzzle of seed 22 is still the one that was printed" with scenarios {
  printed = samples.drawn("""
    .o.o....o.
    ....oo....
    x......o..
    ..xo.....x
    o...x...o.
    ..o.x..o.o
    .....x..o.
    ....o.....
    ...x......
    .........x
    """)
  svg = pictures.puzzle_svg(printed, "medium · 10 × 10 · seed 22")
  with_tool(() => {
    expect run_command("puzzle --seed 22") == CommandResult { stdout: svg }
  })
}

test "a fresh puzzle shows the seed that repeats it" with scenarios {
  with_tool(() => {
    fresh = run_command("puzzle")
    rest = fresh.stdout.cut_text("medium · 10 × 10 · seed ").1 else panic("there's no caption")
    expect run_command("puzzle --seed {rest.cut('<').0}") == fresh
  })
}

test "without a seed, each run makes a new puzzle" with scenarios {
  with_tool(() => {
    // The heading is left out, since a new seed in the caption isn't a new puzzle.
    drawings = List.filled_by(4, _ => {
      svg = run_command("puzzle --grade easy").stdout
      svg.lines().filter(line => line.starts_with("<circle")).join("")
    })

    expect Set.of(drawings).size == 4
  })
}

test "a wrong option is refused" with scenarios {
  option = each("--width 2", "--height 0", "--width 1000001", "--grade cruel", "--seed -1")
  check_refusal("puzzle {option}", [option.cut(' ').0])
}

// The grid is small the other way, so that this ends soon even if the side is accepted.
test "a side of 61 is refused" with scenarios {
  (option, other) = each(("--width", "--height"), ("--height", "--width"))
  check_refusal("puzzle --grade easy --seed 1 {option} 61 {other} 3", [option])
}

test "the limit on a side is in the help, and holds for save too" with scenarios {
  with_tool(() => { expect run_command("--help").stdout.count("(3 to 60)") == 2 })
  check_refusal("puzzle --width 61", ["--width"])
  check_refusal("save book --width 10 --height 100000", ["--height"])
}

const warning = "pearls: a grid this large may take minutes or much longer\n"

test "a grid of more than 400 squares gets a warning, and is then made" with scenarios {
  set_time_limit(120s)
  with_tool(() => {
    saved = run_command("save book --grade easy --width 7 --height 60 --seed 1 --count 1")
    expect saved == CommandResult { stdout: "easy-7x60-1: 94 pearls\n", stderr: warning }
  })
}

test "save warns of a large grid before it refuses a count" with scenarios {
  stderr = "{warning}pearls: --count goes past the largest seed (see --help)\n"
  with_tool(() => {
    refusal = run_command("save out --width 30 --seed {Int.max_value()} --count 2")
    expect refusal == CommandResult { exit_code: 2, stderr } and files_on_disk().is_empty()
  })
}

test "it never passes off an easier puzzle when the grid is too small" with scenarios {
  set_time_limit(120s)
  with_tool(() => {
    stderr = "error: found no hard puzzle of 3 by 3 in 2000 loops. Try a larger grid\n"
    expect run_command("puzzle --width 3 --grade hard") == CommandResult { exit_code: 1, stderr }
  })
}

test "save writes each puzzle beside its necklace" with scenarios {
  with_tool(() => {
    saved = run_command("save book/one --count 2 {sample_options}")
    expect saved.exit_code == 0
    report = [7, 8].map(seed => {
      svg = read_file("book/one/hard-6x5-{seed}-puzzle.svg") else panic("it wasn't saved")
      "hard-6x5-{seed}: {svg.count("<circle")} pearls\n"
    })

    expect saved.stdout == report.join("")
    for seed in [7, 8] {
      for kind in ["puzzle", "necklace"] {
        printed = run_command("{kind} --width 6 --height 5 --grade hard --seed {seed}").stdout
        expect read_file("book/one/hard-6x5-{seed}-{kind}.svg") == printed
      }
    }
  })
}

test "save reports a folder that it can't make, and seeds that run out" with scenarios {
  with_tool(() => {
    write_file("taken", "mine")
    expect run_command("save taken").exit_code == 1
    expect read_file("taken") == "mine"
    expect run_command("save book --seed {Int.max_value()}").exit_code == 0
    expect run_command("save book --seed {Int.max_value()} --count 2").exit_code == 2
  })
}

// What `save` prints for puzzles of these seeds, with these numbers of pearls.
fn listing(kind: Str, saved: [(Int, Int)]) -> Text {
  saved.map(((seed, pearls)) => "{kind}-{seed}: {pearls} pearls\n").join("")
}

test "save skips seed 15, which has the pearls of seed 1" with scenarios {
  set_time_limit(120s)
  pearls = [4, 5, 4, 4, 7, 6, 5, 5, 5, 4, 4, 6, 6, 7]
  stdout = listing("hard-5x5", List.filled_by(14, at => (at + 1, pearls[at])) + [(16, 4)])
  with_tool(() => {
    saved = run_command("save book --grade hard --width 5 --height 5 --seed 1 --count 15")
    expect saved == CommandResult { stdout }
  })
}

fn giving_up(saved: Int, count: Int) -> Text {
  "error: saved {saved} of {count}, and then found no new puzzle. Try a larger grid\n"
}

// These are all turned or mirrored copies of a few puzzles, and nine seeds in a row are skipped.
test "save gives up when a grid runs out of puzzles, whatever an earlier run saved" with scenarios {
  seeds = [0, 1, 2, 3, 4, 5, 6, 8, 9, 10, 11, 12, 14, 21, 31]
  stdout = listing("easy-3x3", seeds.map(seed => (seed, 2)))
  with_tool(() => {
    for _ in 0..2 {
      saved = run_command("save book --grade easy --width 3 --height 3 --seed 0 --count 30")
      expect saved == CommandResult { exit_code: 1, stdout, stderr: giving_up(15, 30) }
    }
  })
}

test "save lists what it found before the seeds ran out" with scenarios {
  first = Int.max_value() - 11
  stdout = listing("easy-3x3", [0, 1, 2, 3, 5, 6, 7, 8].map(offset => (first + offset, 2)))
  with_tool(() => {
    saved = run_command("save out --grade easy --width 3 --seed {first} --count 9")
    expect saved == CommandResult { exit_code: 1, stdout, stderr: giving_up(8, 9) }
  })
}

// Runs `save`, and compares all that it prints and writes with a batch that's put together by hand
// from what `puzzle` and `necklace` print.
fn check_batch(grade: Grade, width: Int, height: Int, first: Int, count: Int) {
  options = "--grade {grade} --width {width} --height {height}"
  with_tool(() => {
    var files = Map<Text, List<u8>>(), drawings = List<Text>(), expected = CommandResult {}
    var seed = first, last_saved = first - 1
    loop {
      puzzle = run_command("puzzle {options} --seed {seed}").stdout
      drawing = puzzle.lines().filter(line => line.starts_with("<circle")).join("")
      if puzzle != "" and not drawings.has(drawing) {
        name = "{grade}-{width}x{height}-{seed}"
        necklace = run_command("necklace {options} --seed {seed}").stdout
        files["book/{name}-puzzle.svg"] = copy puzzle.bytes
        files["book/{name}-necklace.svg"] = copy necklace.bytes
        expected.stdout += "{name}: {puzzle.count("<circle")} pearls\n"
        drawings.push(drawing)
        last_saved = seed
      }

      if drawings.size == count or seed - last_saved == 10 or seed == Int.max_value() { break }
      seed += 1
    }

    if drawings.size < count {
      expected.exit_code = 1
      expected.stderr = giving_up(drawings.size, count)
    }

    expect run_command("save book {options} --seed {first} --count {count}") == expected
    expect files_on_disk() == files
  })
}

type SmallSide = Int where 3 <= it <= 4
type SmallCount = Int where 1 <= it <= 20

test "a batch is the new puzzles of its seeds" (height: SmallSide, first: u32, count: SmallCount)
    with scenarios {
  set_time_limit(120s)
  check_batch(:easy, 3, height, first, count)
}

// These 12 seeds have 8 different puzzles.
test "a batch may use the largest seed, and gives up there" with scenarios {
  check_batch(:easy, 3, 3, Int.max_value() - 11, each(8, 9, 12))
}

// Seeds 116 to 125 are repeats, and 126 would be new.
test "a batch gives up after exactly ten skips" with scenarios { check_batch(:easy, 3, 3, 96, 14) }

test "book lists its puzzles with their pages, and --save-paper moves the answers up"
    with scenarios {
  set_time_limit(120s)
  (option, first_answers) = each(("", 8), (" --save-paper", 7))
  stdout = """
    1. easy-7x7-1: page 2, answer on page {first_answers}
    2. easy-7x7-2: page 2, answer on page {first_answers}
    3. easy-7x7-3: page 2, answer on page {first_answers}
    4. easy-7x7-4: page 2, answer on page {first_answers}
    5. easy-7x7-5: page 2, answer on page {first_answers}
    6. easy-7x7-6: page 2, answer on page {first_answers}
    7. easy-7x7-7: page 3, answer on page {first_answers}
    8. medium-10x10-8: page 4, answer on page {first_answers}
    9. medium-10x10-9: page 4, answer on page {first_answers}
    10. medium-10x10-10: page 4, answer on page {first_answers}
    11. medium-10x10-11: page 4, answer on page {first_answers}
    12. medium-10x10-12: page 5, answer on page {first_answers}
    13. hard-8x8-13: page 6, answer on page {first_answers + 1}
    {first_answers + 1} pages

    """
  with_tool(() => {
    made = run_command("book gift.html easy:7x7:7 medium:10x10:5 hard:8x8:1 --seed 1{option}")
    expect made == CommandResult { stdout }
  })
}

test "each section of a book has the layout that fits it, with --save-paper or without"
    with scenarios {
  set_time_limit(120s)
  (option, first_answers) = each(("", 9), (" --save-paper", 8))
  stdout = """
    1. easy-12x9-40: page 2, answer on page {first_answers}
    2. easy-12x9-41: page 2, answer on page {first_answers}
    3. easy-12x9-42: page 2, answer on page {first_answers}
    4. easy-12x9-43: page 2, answer on page {first_answers}
    5. easy-12x9-44: page 2, answer on page {first_answers + 1}
    6. easy-13x9-45: page 3, answer on page {first_answers + 1}
    7. easy-13x9-46: page 3, answer on page {first_answers + 1}
    8. easy-13x9-47: page 4, answer on page {first_answers + 1}
    9. easy-12x15-48: page 5, answer on page {first_answers + 2}
    10. easy-12x15-49: page 5, answer on page {first_answers + 2}
    11. easy-12x15-50: page 5, answer on page {first_answers + 2}
    12. easy-4x16-51: page 6, answer on page {first_answers + 2}
    13. easy-4x16-52: page 7, answer on page {first_answers + 3}
    {first_answers + 3} pages

    """
  with_tool(() => {
    made = run_command(
      "book gift.html easy:12x9:5 easy:13x9:3 easy:12x15:3 easy:4x16:2 --seed 40 --paper letter{option}"
    )
    expect made == CommandResult { stdout }
  })
}

test "book skips seed 15, which has the pearls of a puzzle two sections back" with scenarios {
  set_time_limit(120s)
  stdout = """
    1. hard-5x5-1: page 2, answer on page 7
    2. hard-5x5-2: page 2, answer on page 7
    3. easy-5x5-3: page 3, answer on page 7
    4. easy-5x5-4: page 3, answer on page 7
    5. easy-5x5-5: page 3, answer on page 7
    6. easy-5x5-6: page 3, answer on page 7
    7. easy-5x5-7: page 3, answer on page 7
    8. easy-5x5-8: page 3, answer on page 7
    9. easy-5x5-9: page 4, answer on page 7
    10. easy-5x5-10: page 4, answer on page 7
    11. easy-5x5-11: page 4, answer on page 7
    12. easy-5x5-12: page 4, answer on page 7
    13. easy-5x5-13: page 4, answer on page 8
    14. easy-5x5-14: page 4, answer on page 8
    15. hard-5x5-16: page 5, answer on page 8
    8 pages

    """
  with_tool(() => {
    made = run_command("book gift.html hard:5x5:2 easy:5x5:12 hard:5x5:1 --seed 1")
    expect made == CommandResult { stdout }
  })
}

test "a large grid in any section of a book gets the warning" with scenarios {
  set_time_limit(120s)
  stdout = """
    1. easy-6x6-5: page 2, answer on page 5
    2. easy-25x17-6: page 3, answer on page 5
    5 pages

    """
  with_tool(() => {
    made = run_command("book gift.html easy:6x6:1 easy:25x17:1 --seed 5")
    expect made == CommandResult { stdout, stderr: warning }
  })
}

const book_warning = "pearls: a book this large may take minutes or much longer\n"

test "a book of more than 2,000 squares gets a warning, and is then made" with scenarios {
  set_time_limit(120s)
  stdout = """
    1. easy-20x20-1: page 2, answer on page 9
    2. easy-20x20-2: page 3, answer on page 9
    3. easy-20x20-3: page 4, answer on page 9
    4. easy-20x20-4: page 5, answer on page 9
    5. easy-20x20-5: page 6, answer on page 10
    6. easy-3x3-6: page 7, answer on page 10
    10 pages

    """
  with_tool(() => {
    made = run_command("book gift.html easy:20x20:5 easy:3x3:1 --seed 1")
    expect made == CommandResult { stdout, stderr: book_warning }
  })
}

// The first section runs out of puzzles, so the others are never made.
test "a book's squares are added over its sections, and it never gets two warnings" with scenarios {
  (asked, expected) = each(
    ("easy:3x3:30 hard:10x10:17 easy:5x6:1", ""),            // 2,000 squares
    ("easy:3x3:29 hard:10x10:17 easy:5x8:1", book_warning),  // 2,001
    ("easy:3x3:223", book_warning),
    ("easy:3x3:30 easy:13x31:1", warning),
    ("easy:3x3:30 easy:20x20:5 easy:13x31:1", warning),
  )
  with_tool(() => {
    given_up = run_command("book gift.html {asked} --seed 0")
    expect given_up.stderr.starts_with("{expected}error: found 15 of ")
    expect given_up.stderr.ends_with("Try a larger grid\n")

    unsaved = run_command("book nodir/gift.html {asked} --seed 0")
    expect unsaved.stderr == "error: \"nodir/gift.html\": no such file or folder\n"
  })
}

test "book replaces its file with the book that was asked for, on either paper" with scenarios {
  (option, paper) = each(("", Paper.a4), (" --paper a4", :a4), (" --paper letter", :letter))
  entries = books.collect(samples.asking("easy:5x4:2 hard:6x5:1"), 5).entries
  with_tool(() => {
    write_file("gift.html", "an older and much longer book ".repeat(1000))
    expect run_command("book gift.html easy:5x4:2 hard:6x5:1 --seed 5{option}").exit_code == 0
    expect read_file("gift.html") == booklet.html(entries, Plan.of(entries), paper)
  })
}

fn saved_puzzles(file: Str) -> List<reader.Figure> {
  reader.figures_on(reader.pages_of(read_file(file) else panic("it wasn't saved"))[1])
}

test "a fresh book is new, and each of its captions remakes the puzzle below it" with scenarios {
  with_tool(() => {
    for file in ["one.html", "two.html"] {
      expect run_command("book {file} easy:7x6:2").exit_code == 0
    }

    figures = saved_puzzles("one.html") + saved_puzzles("two.html")
    expect Set.of(figures.map(figure => figure.puzzle)).size == 4
    for figure in figures {
      caption = figure.label[2]
      [grade, _, width, _, height, _, _, seed] = caption.words().list() else panic("not a caption")
      remade = run_command("puzzle --grade {grade} --width {width} --height {height} --seed {seed}")
      expect remade.stdout == pictures.puzzle_svg(figure.puzzle, caption)
    }
  })
}

test "a book that gives up says how far it got, and writes nothing" with scenarios {
  stderr =
    "error: found 17 of 32, and then no new puzzle for section 2, easy:3x3:30. Try a larger grid\n"
  (has_old_file, option) = (each(true, false), each("", " --save-paper"))
  with_tool(() => {
    if has_old_file { write_file("gift.html", "mine") }
    before = files_on_disk()
    given_up = run_command("book gift.html easy:5x5:2 easy:3x3:30 --seed 0{option}")
    expect given_up == CommandResult { exit_code: 1, stderr } and files_on_disk() == before
  })
}

test "a book that gives up leaves its name free for a folder" with scenarios {
  with_tool(() => {
    given_up = run_command("book gift easy:3x3:30 --seed 0")
    expect given_up.exit_code == 1 and given_up.stderr.contains("found 15 of 30")
    saved = run_command("save gift --grade easy --width 5 --seed 1")
    expect saved == CommandResult { stdout: "easy-5x5-1: 5 pearls\n" }
  })
}

// A full disk gets past the early check, as the book that gives up shows, so it's the write that
// fails.
test "a book that can't be written prints no list, and leaves the files as they were"
    with scenarios {
  has_old_file = each(true, false)
  with_tool(() => {
    if has_old_file { write_file("gift.html", "mine") }
    before = files_on_disk()
    scenarios.main_host().edit_disk(disk => { disk.free_bytes = 1000 })
    expect run_command("book gift.html easy:3x3:30 --seed 0").stderr.contains("found 15 of 30")

    failure = run_command("book gift.html easy:5x5:1")
    stderr = "error: \"gift.html\": the disk is full\n"
    expect failure == CommandResult { exit_code: 1, stderr } and files_on_disk() == before
  })
}

test "a book that's saved hasn't failed, even if its list is lost" with scenarios {
  with_tool(() => {
    write_file("gift.html", "mine")
    run = scenarios.start_command("book gift.html easy:5x5:1", has_piped_output: true)
    run.close_output()
    expect run.wait_for_exit(60s) == 0 and saved_puzzles("gift.html").size == 1
    expect run.stderr().starts_with("pearls: the book was saved, but its list was lost: ")
  })
}

// The grid is large, so any work would come after a warning.
test "a book says at once that its folder is missing, or that its file is a folder" with scenarios {
  (file, problem) = each(
    ("nodir/x.html", "no such file or folder"),
    ("nodir/", "it isn't a folder"),
    ("booklets/old.html/x.html", "it isn't a folder"),
    ("booklets", "it's a folder"),
    ("booklets/", "it's a folder"),
  )
  with_tool(() => {
    write_file("booklets/old.html", "old\n")
    failure = run_command("book {file} easy:13x31:1 --seed 1")
    expect failure == CommandResult { exit_code: 1, stderr: "error: \"{file}\": {problem}\n" }

    // A wrong option still comes first.
    expect run_command("book {file} easy:13x31:0").exit_code == 2
  })
}

fn make_places() {
  for file in ["old.html", "locked.html", "shelf/old.html", "locked/old.html", "/dev/printer"] {
    write_file(file, "mine")
  }

  scenarios.main_host().run_function(() => {
    file_details.make_symlink("shelf", "to-shelf")
    file_details.make_symlink("../old.html", "locked/to-old")
    file_details.make_symlink("shelf/new.html", "to-new")
    file_details.make_symlink("nodir/new.html", "to-nowhere")
    file_details.make_symlink("locked/new.html", "to-locked")
    file_details.chmod("locked.html", 0o444)
    file_details.chmod("locked", 0o555)
  })
}

// A plain save says which files can be written. Where it can't, the book has a large grid, so any
// work would come after a warning.
test "a book goes wherever a file can be saved, and elsewhere fails before any work"
    with scenarios {
  set_time_limit(120s)
  folder = each("", "shelf/", "to-shelf/", "locked/", "nodir/", "old.html/", "/dev/", "/dev/nodir/")
  name = each(
    "new.html",
    "old.html",
    "locked.html",
    "shelf",
    "shelf/",
    "nodir/",
    "old.html/",
    ".",
    "null",
    "printer",
    "to-shelf",
    "to-old",
    "to-new",
    "to-nowhere",
    "to-locked",
  )
  file = folder + name
  with_tool(() => {
    make_places()
    before = files_on_disk()
    given_up = run_command("book {file} easy:3x3:30 --seed 0")
    expect given_up.exit_code == 1 and files_on_disk() == before

    made = run_command("book {file} easy:3x3:1 --seed 1")
    can_save = scenarios.main_host().run_function(() => {
      io.save(system.any_path(file), "") catch io.Error(_) { return false }
      true
    })

    expect made.exit_code == if can_save { 0 } else { 1 }
    if not can_save {
      failure = run_command("book {file} easy:13x31:1 --seed 1")
      expect failure.exit_code == 1 and failure.stdout == "" and files_on_disk() == before
      expect failure.stderr.starts_with("error: \"{file}\": ") and failure == given_up
    }
  })
}

// This seed has no puzzle, so a search that came first would end by giving up.
test "save says that its folder may not be written to before it looks for a puzzle" with scenarios {
  set_time_limit(120s)
  with_tool(() => {
    make_places()
    failure = run_command("save locked --grade hard --width 3 --seed {Int.max_value()}")
    expect failure.exit_code == 1 and failure.stderr.contains("access is denied")
  })
}

test "a wrong option for a book is refused before any work or warning" with scenarios {
  (arguments, complaint) = each(
    ("", "SECTION"),
    ("easy:7x7:2 easy:26x10:1", `"easy:26x10:1"`),
    ("easy:25x32:1 easy:7x33:1", `"easy:7x33:1"`),
    ("easy:7x7:0", `"easy:7x7:0"`),
    ("7x7", `"7x7"`),
    ("easy:7x7:300 medium:7x7:201", "at most 500"),
    ("easy:25x32:1 easy:7x7:2 --seed {Int.max_value() - 1}", "largest seed"),
    ("easy:7x7:2 --paper a5", "--paper"),
    ("easy:7x7:2 --save-paper=yes", "--save-paper"),
    ("easy:7x7:2 --grade medium", "--grade"),
    ("easy:7x7:2 --width 10", "--width"),
    ("easy:7x7:2 --width 30", "--width"),
    ("easy:7x7:2 --height 10", "--height"),
    ("easy:7x7:2 --count 2", "--count"),
  )
  check_refusal("book gift.html {arguments}", [complaint])
}

// Each case has more than one fault.
test "a book's faults are reported in a set order" with scenarios {
  (arguments, complaint) = each(
    ("easy:7x7:6 --grade hard", "the file's name comes first"),
    ("gift.html easy:7x7:6 --grade hard --height 5 --width 5", "--width"),
    ("gift.html easy:7x7:6 --grade hard --height 5", "--height"),
    ("easy:7x7:6 easy:7x7:6 --grade hard", "--grade"),
    ("easy:7x7:6 easy:7x33:1", "the file's name comes first"),
    ("gift.html easy:7x7:500 easy:7x7:1 easy:7x33:1", `"easy:7x33:1"`),
    ("gift.html easy:7x7:500 easy:7x7:1 --seed {Int.max_value()}", "at most 500"),
    ("nodir/x.html easy:7x33:1", `"easy:7x33:1"`),
  )
  check_refusal("book {arguments}", [complaint])
}

test "a section in place of a book's file is a wrong option" with scenarios {
  (file, rest) = each(
    ("easy:7x7:6", "hard:8x8:4"),
    ("medium:7x7", "easy:6x6:2"),
    ("hard:", "easy:25x32:1"),
    ("easy:7x7:6", "gift.html"),
    ("easy:7x7:6", ""),
  )
  check_refusal("book --seed 1 {file} {rest}", ["\"{file}\"", "the file's name comes first"])
}

// Files, options and sections come in every order, and any of them may be left out.
test "a book has every section that was typed, or else changes no file" with scenarios {
  set_time_limit(120s)
  choices = ["", "gift.html", "--save-paper", "easy:5x4:2", "medium:5x5:1", "hard:6x5:1"]
  typed = List.filled_by(3, _ => each(choices))
  wanted = typed.filter_map(word => Section.read(word)).flat_map(section => {
    List.filled(section.count, "{section.grade}-{section.extent.width}x{section.extent.height}")
  })

  with_tool(() => {
    write_file("gift.html", "mine")
    before = files_on_disk()
    made = run_command("book {typed.join(" ")} --seed 1")
    if made.exit_code == 0 {
      listed = made.stdout.lines().filter_map(line => line.cut_text(". ").1)
      expect listed.map(line => "{line.cut_last('-').0}") == wanted
    } else {
      expect files_on_disk() == before
    }
  })
}

test "a book's file may have any other name" with scenarios {
  file = each("easy.html", "./easy:7x7:6", "easy", "Easy:7x7:6", "uneasy:7x7:6", "hardy:1")
  stdout = """
    1. easy-6x6-1: page 2, answer on page 4
    2. easy-6x6-2: page 2, answer on page 4
    4 pages

    """
  with_tool(() => {
    expect run_command("book {file} easy:6x6:2 --seed 1") == CommandResult { stdout }
    expect files_on_disk().keys() == [file.trim_prefix("./")]
  })
}

// The missing folder stops it, but only once its options have been accepted.
test "a book may have 500 puzzles, and end on the largest seed" with scenarios {
  with_tool(() => {
    stopped =
      run_command("book nodir/x.html easy:7x7:300 medium:7x7:200 --seed {Int.max_value() - 499}")
    stderr = "error: \"nodir/x.html\": no such file or folder\n"
    expect stopped == CommandResult { exit_code: 1, stderr }
  })
}

test "a book only loses its page if that's asked for" with scenarios {
  set_time_limit(120s)
  (option, first_answers) = each((" --save-paper", 6), ("", 7))
  lines = List.filled_by(24, at => {
    name = "{if at < 12 { "easy-6x6" } else { "medium-7x7" }}-{200 + at}"
    "{at + 1}. {name}: page {2 + at / 6}, answer on page {first_answers + at / 12}\n"
  })

  with_tool(() => {
    made = run_command("book gift.html easy:6x6:12 medium:7x7:12 --seed 200{option}")
    expect made == CommandResult { stdout: "{lines.join("")}{first_answers + 1} pages\n" }
  })
}

test "a large grid gets the same warning with --save-paper" with scenarios {
  set_time_limit(120s)
  stdout = """
    1. easy-8x8-5: page 2, answer on page 4
    2. easy-8x8-6: page 2, answer on page 4
    3. easy-8x8-7: page 2, answer on page 4
    4. easy-8x8-8: page 2, answer on page 4
    5. easy-8x8-9: page 2, answer on page 5
    6. easy-8x8-10: page 2, answer on page 5
    7. easy-25x17-11: page 3, answer on page 5
    5 pages

    """
  with_tool(() => {
    made = run_command("book gift.html easy:8x8:6 easy:25x17:1 --seed 5 --save-paper")
    expect made == CommandResult { stdout, stderr: warning }
  })
}

test "--save-paper saves the shorter book, on either paper" with scenarios {
  paper = each(Paper.all)
  entries = books.collect(samples.asking("easy:5x4:4 easy:3x16:1"), 5).entries
  with_tool(() => {
    made =
      run_command("book gift.html --save-paper easy:5x4:4 easy:3x16:1 --seed 5 --paper {paper}")
    expect made.exit_code == 0 and made.stdout.ends_with("\n5 pages\n")
    expect read_file("gift.html")
      == booklet.html(entries, Plan.of(entries, save_paper: true), paper)
  })
}

test "--save-paper changes nothing in a book that needs its page" with scenarios {
  asked = each("easy:5x5:1", "easy:5x5:11 easy:5x4:2")
  with_tool(() => {
    plain = run_command("book plain.html {asked} --seed 1")
    expect plain.exit_code == 0
    expect run_command("book saving.html {asked} --seed 1 --save-paper") == plain
    expect read_file("saving.html") == read_file("plain.html")
  })
}

test "two pages of puzzles keep the divider before their one page of answers" with scenarios {
  lines =
    List.filled_by(12, at => "{at + 1}. easy-7x7-{at + 1}: page {2 + at / 6}, answer on page 5\n")
  with_tool(() => {
    made = run_command("book gift.html easy:7x7:12 --save-paper --seed 1")
    expect made == CommandResult { stdout: "{lines.join("")}5 pages\n" }
  })
}

test "--save-paper is in book's help, and is a wrong option for any other command" with scenarios {
  command = each("puzzle", "necklace", "steps", "save out")
  with_tool(() => {
    expect run_command("book --help").stdout.contains("--save-paper")
  })

  check_refusal("{command} --seed 1 --save-paper", ["--save-paper"])
}
