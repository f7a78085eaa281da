import server/scenarios { CommandResult, read_file, run_command, write_file }
import ./deductions { Grade }
import ./main { files_on_disk, with_tool }

test "save writes each puzzle beside its necklace" with scenarios {
  with_tool(() => {
    saved = run_command("save book/one --count 2 --width 6 --height 5 --grade hard --seed 7")
    expect saved.exit_code == 0
    report = [7, 8].map(seed => {
      svg = read_file("book/one/hard-6x5-{seed}-puzzle.svg") else panic("it wasn't saved")
      "hard-6x5-{seed}: {svg.count("<circle")} pearls\n"
    })

    expect saved.stdout == report.join("")
    for seed in [7, 8] {
      for kind in ["puzzle", "necklace"] {
        printed = run_command("{kind} --width 6 --height 5 --grade hard --seed {seed}").stdout
        expect read_file("book/one/hard-6x5-{seed}-{kind}.svg") == printed
      }
    }
  })
}

test "save reports a folder that it can't make, and seeds that run out" with scenarios {
  with_tool(() => {
    write_file("taken", "mine")
    expect run_command("save taken").exit_code == 1
    expect read_file("taken") == "mine"
    expect run_command("save book --seed {Int.max_value()}").exit_code == 0
    expect run_command("save book --seed {Int.max_value()} --count 2").exit_code == 2
  })
}

// What `save` prints for puzzles of these seeds, with these numbers of pearls.
fn listing(kind: Str, saved: [(Int, Int)]) -> Text {
  saved.map(((seed, pearls)) => "{kind}-{seed}: {pearls} pearls\n").join("")
}

test "save skips seed 15, which has the pearls of seed 1" with scenarios {
  set_time_limit(120s)
  pearls = [4, 5, 4, 4, 7, 6, 5, 5, 5, 4, 4, 6, 6, 7]
  stdout = listing("hard-5x5", List.filled_by(14, at => (at + 1, pearls[at])) + [(16, 4)])
  with_tool(() => {
    saved = run_command("save book --grade hard --width 5 --height 5 --seed 1 --count 15")
    expect saved == CommandResult { stdout }
  })
}

fn giving_up(saved: Int, count: Int) -> Text {
  "error: saved {saved} of {count}, and then found no new puzzle. Try a larger grid\n"
}

// These are all turned or mirrored copies of a few puzzles, and nine seeds in a row are skipped.
test "save gives up when a grid runs out of puzzles, whatever an earlier run saved" with scenarios {
  seeds = [0, 1, 2, 3, 4, 5, 6, 8, 9, 10, 11, 12, 14, 21, 31]
  stdout = listing("easy-3x3", seeds.map(seed => (seed, 2)))
  with_tool(() => {
    for _ in 0..2 {
      saved = run_command("save book --grade easy --width 3 --height 3 --seed 0 --count 30")
      expect saved == CommandResult { exit_code: 1, stdout, stderr: giving_up(15, 30) }
    }
  })
}

test "save lists what it found before the seeds ran out" with scenarios {
  first = Int.max_value() - 11
  stdout = listing("easy-3x3", [0, 1, 2, 3, 5, 6, 7, 8].map(offset => (first + offset, 2)))
  with_tool(() => {
    saved = run_command("save out --grade easy --width 3 --seed {first} --count 9")
    expect saved == CommandResult { exit_code: 1, stdout, stderr: giving_up(8, 9) }
  })
}

// Runs `save`, and compares all that it prints and writes with a batch that's put together by hand
// from what `puzzle` and `necklace` print.
fn check_batch(grade: Grade, width: Int, height: Int, first: Int, count: Int) {
  options = "--grade {grade} --width {width} --height {height}"
  with_tool(() => {
    var files = Map<Text, List<u8>>(), drawings = List<Text>(), expected = CommandResult {}
    var seed = first, last_saved = first - 1
    loop {
      puzzle = run_command("puzzle {options} --seed {seed}").stdout
      drawing = puzzle.lines().filter(line => line.starts_with("<circle")).join("")
      if puzzle != "" and not drawings.has(drawing) {
        name = "{grade}-{width}x{height}-{seed}"
        necklace = run_command("necklace {options} --seed {seed}").stdout
        files["book/{name}-puzzle.svg"] = copy puzzle.bytes
        files["book/{name}-necklace.svg"] = copy necklace.bytes
        expected.stdout += "{name}: {puzzle.count("<circle")} pearls\n"
        drawings.push(drawing)
        last_saved = seed
      }

      if drawings.size == count or seed - last_saved == 10 or seed == Int.max_value() { break }
      seed += 1
    }

    if drawings.size < count {
      expected.exit_code = 1
      expected.stderr = giving_up(drawings.size, count)
    }

    expect run_command("save book {options} --seed {first} --count {count}") == expected
    expect files_on_disk() == files
  })
}

type SmallSide = Int where 3 <= it <= 4
type SmallCount = Int where 1 <= it <= 20

test "a batch is the new puzzles of its seeds" (height: SmallSide, first: u32, count: SmallCount)
    with scenarios {
  set_time_limit(120s)
  check_batch(:easy, 3, height, first, count)
}

// These 12 seeds have 8 different puzzles.
test "a batch may use the largest seed, and gives up there" with scenarios {
  check_batch(:easy, 3, 3, Int.max_value() - 11, each(8, 9, 12))
}

// Seeds 116 to 125 are repeats, and 126 would be new.
test "a batch gives up after exactly ten skips" with scenarios { check_batch(:easy, 3, 3, 96, 14) }
