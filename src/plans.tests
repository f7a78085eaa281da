import ./samples { mock_entries }

test "the list gives each puzzle's pages, and then the total" {
  entries = mock_entries("easy:6x6:1 hard:25x17:1", 5)
  expect Plan.of(entries).listing(entries) == """
    1. easy-6x6-5: page 2, answer on page 5
    2. hard-25x17-6: page 3, answer on page 5
    5 pages

    """
}

test "a section starts a new page, even after one that's just like it, and answers run on" {
  plan = Plan.of(mock_entries("easy:7x7:7 easy:7x7:6"))
  expect plan.puzzles.map(spot => spot.page) == [2, 2, 2, 2, 2, 2, 3, 4, 4, 4, 4, 4, 4]
  expect plan.divider == 5 and plan.page_count == 7
  expect plan.answers.map(spot => spot.page) == List.filled(12, 6) + [7]
}

test "the longest book has 627 pages" {
  expect Plan.of(mock_entries("easy:3x16:500")).page_count == 1 + 500 + 1 + 125
}

test "saving paper moves each answer up a page, and the list follows" {
  entries = mock_entries("easy:3x16:5")
  expect Plan.of(entries, save_paper: true).listing(entries) == """
    1. easy-3x16-1: page 2, answer on page 7
    2. easy-3x16-2: page 3, answer on page 7
    3. easy-3x16-3: page 4, answer on page 7
    4. easy-3x16-4: page 5, answer on page 7
    5. easy-3x16-5: page 6, answer on page 8
    8 pages

    """
}

test "the divider stays if an answer would face its puzzle, or be on the back of it" {
  entries = mock_entries(
    each(
      "easy:7x7:1",   // Page 2 would face page 3.
      "easy:7x7:12",  // Page 3 would be backed by page 4.
      // The last puzzle's answer would be far enough, but not the twelfth's.
      "easy:7x7:11 easy:6x6:2",
      "easy:3x16:1 easy:7x7:6",
    )
  )
  expect Plan.of(entries, save_paper: true) == Plan.of(entries)
}

type Width = Int where 3 <= it <= 16
type Height = Int where 3 <= it <= 17
type SmallCount = Int where 1 <= it <= 13
type Parts = List<(Width, Height, SmallCount)> where 1 <= it.size <= 4

// This deals the numbers out onto pages, by the rules in README.md.
test "a plan matches pages that are put together by hand" (parts: Parts, save_paper: Bool) {
  set_time_limit(120s)
  var pages: List<List<Int>> = [[]], numbers = List<Int>()
  for (width, height, count) in parts {
    (_, _, share) = [(12, 9, 6), (12, 15, 4), (25, 15, 2), (25, 32, 1)].first_where(
      ((widest, tallest, _)) => width <= widest and height <= tallest
    ) else panic("it's too large")
    own = List.filled_by(count, at => numbers.size + at)
    for chunk in own.chunks(share) { pages.push(chunk) }
    numbers.extend(own)
  }

  pages.push([])
  blank = pages.size - 1
  is_small = parts.all(((width, height, _)) => max(width, height) <= 15)
  for chunk in numbers.chunks(if is_small { 12 } else { 4 }) { pages.push(chunk) }

  // Taking out the divider brings the pages on either side of it together.
  is_left_out = save_paper and not pages[blank - 1].any(at => pages[blank + 1].has(at))
  if is_left_out { _ = pages.remove(blank) }
  divider: Int? = if is_left_out { none } else { blank + 1 }

  words = parts.map(((width, height, count)) => "easy:{width}x{height}:{count}").join(" ")
  plan = Plan.of(mock_entries(words), save_paper)
  expect plan.divider == divider and plan.page_count == pages.size
  for at in numbers {
    for spot in [plan.puzzles[at], plan.answers[at]] {
      expect pages[spot.page - 1][spot.slot] == at
    }
  }
}
