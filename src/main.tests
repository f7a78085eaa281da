// These tests run the real main on a simulated machine. So do those of the options, the warnings
// and the other commands, which are beside their own modules and use the helpers here.
import server/scenarios { CommandResult, run_command }
import ./standalone_pictures
import ./samples
import ./solver { Solved }

pub fn with_tool(scene: fn()) { scenarios.run(main, autostart: false, scene) }

pub fn files_on_disk() -> Map<Text, List<u8>> {
  scenarios.main_host().edit_disk(disk => disk.files)
}

// It comes straight from the maker, so that an option can't be lost on the way there unnoticed.
fn sample() -> Solved { samples.made(6, 5, :hard, 7) }

const sample_options = "--width 6 --height 5 --grade hard --seed 7"

test "puzzle prints the puzzle that the options ask for" with scenarios {
  svg = standalone_pictures.puzzle_svg(sample().puzzle, "hard · 6 × 5 · seed 7")
  with_tool(() => {
    expect run_command("puzzle {sample_options}") == CommandResult { stdout: svg }
  })
}

test "necklace prints that puzzle's answer" with scenarios {
  solved = sample()
  svg = standalone_pictures.necklace_svg(solved.puzzle, solved.answer, "hard · 6 × 5 · seed 7")
  with_tool(() => {
    expect run_command("necklace {sample_options}") == CommandResult { stdout: svg }
  })
}

test "steps prints that puzzle's deductions" with scenarios {
  text = walkthrough.explain(sample(), "hard · 6 × 5 · seed 7")
  expect text.contains("[hard]")
  with_tool(() => {
    expect run_command("steps {sample_options}") == CommandResult { stdout: text }
  })
}

const recorded_steps: [u8] = embed "golden/hard-5x5-1-steps.txt"
const recorded_necklace: [u8] = embed "golden/hard-5x5-1-necklace.svg"

test "a hard puzzle's steps and necklace are the recorded ones, byte for byte" with scenarios {
  (command, recorded) = each(("steps", recorded_steps), ("necklace", recorded_necklace))
  with_tool(() => {
    printed = run_command("{command} --grade hard --width 5 --seed 1")
    expect printed == CommandResult { stdout: recorded.utf8_lossy() }
  })
}

test "the default puzzle of seed 22 is still the one that was printed" with scenarios {
  printed = samples.drawn("""
    .o.o....o.
    ....oo....
    x......o..
    ..xo.....x
    o...x...o.
    ..o.x..o.o
    .....x..o.
    ....o.....
    ...x......
    .........x
    """)
  svg = standalone_pictures.puzzle_svg(printed, "medium · 10 × 10 · seed 22")
  with_tool(() => {
    expect run_command("puzzle --seed 22") == CommandResult { stdout: svg }
  })
}

test "a fresh puzzle shows the seed that repeats it" with scenarios {
  with_tool(() => {
    fresh = run_command("puzzle")
    rest = fresh.stdout.cut_text("medium · 10 × 10 · seed ").1 else panic("there's no caption")
    expect run_command("puzzle --seed {rest.cut('<').0}") == fresh
  })
}

test "without a seed, each run makes a new puzzle" with scenarios {
  with_tool(() => {
    // The heading is left out, since a new seed in the caption isn't a new puzzle.
    drawings = List.filled_by(4, _ => {
      svg = run_command("puzzle --grade easy").stdout
      svg.lines().filter(line => line.starts_with("<circle")).join("")
    })

    expect Set.of(drawings).size == 4
  })
}

test "it never passes off an easier puzzle when the grid is too small" with scenarios {
  set_time_limit(120s)
  with_tool(() => {
    stderr = "error: found no hard puzzle of 3 by 3 in 2000 loops. Try a larger grid\n"
    expect run_command("puzzle --width 3 --grade hard") == CommandResult { exit_code: 1, stderr }
  })
}
