// These tests run the real main on a simulated machine.
import server/scenarios { CommandResult, read_file, run_command, write_file }
import ./pictures
import ./samples
import ./solver { Solved }

fn with_tool(scene: fn()) { scenarios.run(main, autostart: false, scene) }

// It comes straight from the maker, so that an option can't be lost on the way there unnoticed.
fn sample() -> Solved { samples.made(6, 5, :hard, 7) }

const sample_options = "--width 6 --height 5 --grade hard --seed 7"

test "puzzle prints the puzzle that the options ask for" with scenarios {
  svg = pictures.puzzle_svg(sample().puzzle, "hard · 6 × 5 · seed 7")
  with_tool(() => {
    expect run_command("puzzle {sample_options}") == CommandResult { stdout: svg }
  })
}

test "necklace prints that puzzle's answer" with scenarios {
  solved = sample()
  svg = pictures.necklace_svg(solved.puzzle, solved.answer, "hard · 6 × 5 · seed 7")
  with_tool(() => {
    expect run_command("necklace {sample_options}") == CommandResult { stdout: svg }
  })
}

test "steps prints that puzzle's deductions" with scenarios {
  text = walkthrough.explain(sample(), "hard · 6 × 5 · seed 7")
  expect text.contains("[hard]")
  with_tool(() => {
    expect run_command("steps {sample_options}") == CommandResult { stdout: text }
  })
}

test "the default puzzle of seed 22 is still the one that was printed" with scenarios {
  printed = samples.drawn("""
    .o.o....o.
    ....oo....
    x......o..
    ..xo.....x
    o...x...o.
    ..o.x..o.o
    .....x..o.
    ....o.....
    ...x......
    .........x
    """)
  svg = pictures.puzzle_svg(printed, "medium · 10 × 10 · seed 22")
  with_tool(() => {
    expect run_command("puzzle --seed 22") == CommandResult { stdout: svg }
  })
}

test "a fresh puzzle shows the seed that repeats it" with scenarios {
  with_tool(() => {
    fresh = run_command("puzzle")
    rest = fresh.stdout.cut_text("medium · 10 × 10 · seed ").1 else panic("there's no caption")
    expect run_command("puzzle --seed {rest.cut('<').0}") == fresh
  })
}

test "without a seed, each run makes a new puzzle" with scenarios {
  with_tool(() => {
    // The heading is left out, since a new seed in the caption isn't a new puzzle.
    drawings = List.filled_by(4, _ => {
      svg = run_command("puzzle --grade easy").stdout
      svg.lines().filter(line => line.starts_with("<circle")).join("")
    })

    expect Set.of(drawings).size == 4
  })
}

test "a wrong option is refused" with scenarios {
  option = each("--width 2", "--height 0", "--width 1000001", "--grade cruel", "--seed -1")
  with_tool(() => {
    refusal = run_command("puzzle {option}")
    expect refusal.exit_code == 2 and refusal.stdout == ""
    expect refusal.stderr.contains(option.cut(' ').0)
  })
}

// The grid is small the other way, so that this ends soon even if the side is accepted.
test "a side of 61 is refused" with scenarios {
  (option, other) = each(("--width", "--height"), ("--height", "--width"))
  with_tool(() => {
    refusal = run_command("puzzle --grade easy --seed 1 {option} 61 {other} 3")
    expect refusal.exit_code == 2 and refusal.stdout == "" and refusal.stderr.contains(option)
  })
}

test "the limit on a side is in the help, and holds for save too" with scenarios {
  with_tool(() => {
    expect run_command("--help").stdout.count("(3 to 60)") == 2
    for (arguments, option) in [
      ("puzzle --width 61", "--width"),
      ("save book --width 10 --height 100000", "--height"),
    ] {
      refusal = run_command(arguments)
      expect refusal.exit_code == 2 and refusal.stdout == "" and refusal.stderr.contains(option)
    }
  })
}

const warning = "pearls: a grid this large may take minutes or much longer\n"

test "a grid of more than 400 squares gets a warning, and is then made" with scenarios {
  set_time_limit(120s)
  with_tool(() => {
    saved = run_command("save book --grade easy --width 7 --height 60 --seed 1 --count 1")
    expect saved == CommandResult { stdout: "easy-7x60-1: 94 pearls\n", stderr: warning }
  })
}

test "it never passes off an easier puzzle when the grid is too small" with scenarios {
  set_time_limit(120s)
  with_tool(() => {
    stderr = "error: found no hard puzzle of 3 by 3 in 2000 loops. Try a larger grid\n"
    expect run_command("puzzle --width 3 --grade hard") == CommandResult { exit_code: 1, stderr }
  })
}

test "save writes each puzzle beside its necklace" with scenarios {
  with_tool(() => {
    saved = run_command("save book/one --count 2 {sample_options}")
    expect saved.exit_code == 0
    report = [7, 8].map(seed => {
      svg = read_file("book/one/hard-6x5-{seed}-puzzle.svg") else panic("it wasn't saved")
      "hard-6x5-{seed}: {svg.count("<circle")} pearls\n"
    })

    expect saved.stdout == report.join("")
    for seed in [7, 8] {
      for kind in ["puzzle", "necklace"] {
        printed = run_command("{kind} --width 6 --height 5 --grade hard --seed {seed}").stdout
        expect read_file("book/one/hard-6x5-{seed}-{kind}.svg") == printed
      }
    }
  })
}

test "save reports a folder that it can't make, and seeds that run out" with scenarios {
  with_tool(() => {
    write_file("taken", "mine")
    expect run_command("save taken").exit_code == 1
    expect read_file("taken") == "mine"
    expect run_command("save book --seed {Int.max_value()}").exit_code == 0
    expect run_command("save book --seed {Int.max_value()} --count 2").exit_code == 2
  })
}

// What `save` prints for puzzles of these seeds, with these numbers of pearls.
fn listing(kind: Str, saved: [(Int, Int)]) -> Text {
  saved.map(((seed, pearls)) => "{kind}-{seed}: {pearls} pearls\n").join("")
}

test "save skips seed 15, which has the pearls of seed 1" with scenarios {
  set_time_limit(120s)
  pearls = [4, 5, 4, 4, 7, 6, 5, 5, 5, 4, 4, 6, 6, 7]
  stdout = listing("hard-5x5", List.filled_by(14, at => (at + 1, pearls[at])) + [(16, 4)])
  with_tool(() => {
    saved = run_command("save book --grade hard --width 5 --height 5 --seed 1 --count 15")
    expect saved == CommandResult { stdout }
  })
}

fn giving_up(saved: Int, count: Int) -> Text {
  "error: saved {saved} of {count}, and then found no new puzzle. Try a larger grid\n"
}

// These are all turned or mirrored copies of a few puzzles, and nine seeds in a row are skipped.
test "save gives up when a grid runs out of puzzles, whatever an earlier run saved" with scenarios {
  seeds = [0, 1, 2, 3, 4, 5, 6, 8, 9, 10, 11, 12, 14, 21, 31]
  stdout = listing("easy-3x3", seeds.map(seed => (seed, 2)))
  with_tool(() => {
    for _ in 0..2 {
      saved = run_command("save book --grade easy --width 3 --height 3 --seed 0 --count 30")
      expect saved == CommandResult { exit_code: 1, stdout, stderr: giving_up(15, 30) }
    }
  })
}

// Runs `save`, and compares all that it prints and writes with a batch that's put together by hand
// from what `puzzle` and `necklace` print.
fn check_batch(grade: Grade, width: Int, height: Int, first: Int, count: Int) {
  options = "--grade {grade} --width {width} --height {height}"
  with_tool(() => {
    var files = Map<Text, List<u8>>(), drawings = List<Text>(), expected = CommandResult {}
    var seed = first, last_saved = first - 1
    loop {
      puzzle = run_command("puzzle {options} --seed {seed}").stdout
      drawing = puzzle.lines().filter(line => line.starts_with("<circle")).join("")
      if puzzle != "" and not drawings.has(drawing) {
        name = "{grade}-{width}x{height}-{seed}"
        necklace = run_command("necklace {options} --seed {seed}").stdout
        files["book/{name}-puzzle.svg"] = copy puzzle.bytes
        files["book/{name}-necklace.svg"] = copy necklace.bytes
        expected.stdout += "{name}: {puzzle.count("<circle")} pearls\n"
        drawings.push(drawing)
        last_saved = seed
      }

      if drawings.size == count or seed - last_saved == 10 or seed == Int.max_value() { break }
      seed += 1
    }

    if drawings.size < count {
      expected.exit_code = 1
      expected.stderr = giving_up(drawings.size, count)
    }

    expect run_command("save book {options} --seed {first} --count {count}") == expected
    expect scenarios.main_host().edit_disk(disk => disk.files) == files
  })
}

type SmallSide = Int where 3 <= it <= 4
type SmallCount = Int where 1 <= it <= 20

test "a batch is the new puzzles of its seeds" (height: SmallSide, first: u32, count: SmallCount)
    with scenarios {
  set_time_limit(120s)
  check_batch(:easy, 3, height, first, count)
}

// These 12 seeds have 8 different puzzles.
test "a batch may use the largest seed, and gives up there" with scenarios {
  check_batch(:easy, 3, 3, Int.max_value() - 11, each(8, 9, 12))
}

// Seeds 116 to 125 are repeats, and 126 would be new.
test "a batch gives up after exactly ten skips" with scenarios { check_batch(:easy, 3, 3, 96, 14) }
