import file_details
import system
import server/scenarios { CommandResult, run_command, write_file }
import ./main { files_on_disk, with_tool }

// The grid is large, so any work would come after a warning.
test "a book says at once that its folder is missing, or that its file is a folder" with scenarios {
  (file, problem) = each(
    ("nodir/x.html", "no such file or folder"),
    ("nodir/", "it isn't a folder"),
    ("booklets/old.html/x.html", "it isn't a folder"),
    ("booklets", "it's a folder"),
    ("booklets/", "it's a folder"),
  )
  with_tool(() => {
    write_file("booklets/old.html", "old\n")
    failure = run_command("book {file} easy:13x31:1 --seed 1")
    expect failure == CommandResult { exit_code: 1, stderr: "error: \"{file}\": {problem}\n" }

    // A wrong option still comes first.
    expect run_command("book {file} easy:13x31:0").exit_code == 2
  })
}

test "a book that gives up leaves its name free for a folder" with scenarios {
  with_tool(() => {
    given_up = run_command("book gift easy:3x3:30 --seed 0")
    expect given_up.exit_code == 1 and given_up.stderr.contains("found 15 of 30")
    saved = run_command("save gift --grade easy --width 5 --seed 1")
    expect saved == CommandResult { stdout: "easy-5x5-1: 5 pearls\n" }
  })
}

fn make_places() {
  for file in ["old.html", "locked.html", "shelf/old.html", "locked/old.html", "/dev/printer"] {
    write_file(file, "mine")
  }

  scenarios.main_host().run_function(() => {
    file_details.make_symlink("shelf", "to-shelf")
    file_details.make_symlink("../old.html", "locked/to-old")
    file_details.make_symlink("shelf/new.html", "to-new")
    file_details.make_symlink("nodir/new.html", "to-nowhere")
    file_details.make_symlink("locked/new.html", "to-locked")
    file_details.chmod("locked.html", 0o444)
    file_details.chmod("locked", 0o555)
  })
}

// A plain save says which files can be written. Where it can't, the book has a large grid, so any
// work would come after a warning.
test "a book goes wherever a file can be saved, and elsewhere fails before any work"
    with scenarios {
  set_time_limit(120s)
  folder = each("", "shelf/", "to-shelf/", "locked/", "nodir/", "old.html/", "/dev/", "/dev/nodir/")
  name = each(
    "new.html",
    "old.html",
    "locked.html",
    "shelf",
    "shelf/",
    "nodir/",
    "old.html/",
    ".",
    "null",
    "printer",
    "to-shelf",
    "to-old",
    "to-new",
    "to-nowhere",
    "to-locked",
  )
  file = folder + name
  with_tool(() => {
    make_places()
    before = files_on_disk()
    given_up = run_command("book {file} easy:3x3:30 --seed 0")
    expect given_up.exit_code == 1 and files_on_disk() == before

    made = run_command("book {file} easy:3x3:1 --seed 1")
    can_save = scenarios.main_host().run_function(() => {
      io.save(system.any_path(file), "") catch io.Error(_) { return false }
      true
    })

    expect made.exit_code == if can_save { 0 } else { 1 }
    if not can_save {
      failure = run_command("book {file} easy:13x31:1 --seed 1")
      expect failure.exit_code == 1 and failure.stdout == "" and files_on_disk() == before
      expect failure.stderr.starts_with("error: \"{file}\": ") and failure == given_up
    }
  })
}

// This seed has no puzzle, so a search that came first would end by giving up.
test "save says that its folder may not be written to before it looks for a puzzle" with scenarios {
  set_time_limit(120s)
  with_tool(() => {
    make_places()
    failure = run_command("save locked --grade hard --width 3 --seed {Int.max_value()}")
    expect failure.exit_code == 1 and failure.stderr.contains("access is denied")
  })
}
