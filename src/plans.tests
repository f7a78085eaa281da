import ./samples { mock_entries }

test "the list gives each puzzle's pages, and then the total" {
  entries = mock_entries("easy:6x6:1 hard:25x17:1", 5)
  expect Plan.of(entries).listing(entries) == """
    1. easy-6x6-5: page 2, answer on page 5
    2. hard-25x17-6: page 3, answer on page 5
    5 pages

    """
}

test "a section starts a new page, even after one that's just like it, and answers run on" {
  plan = Plan.of(mock_entries("easy:7x7:7 easy:7x7:6"))
  expect plan.puzzles.map(spot => spot.page) == [2, 2, 2, 2, 2, 2, 3, 4, 4, 4, 4, 4, 4]
  expect plan.divider == 5 and plan.page_count == 7
  expect plan.answers.map(spot => spot.page) == List.filled(12, 6) + [7]
}

test "the longest book has 627 pages" {
  expect Plan.of(mock_entries("easy:3x16:500")).page_count == 1 + 500 + 1 + 125
}

type Width = Int where 3 <= it <= 16
type Height = Int where 3 <= it <= 17
type SmallCount = Int where 1 <= it <= 13
type Parts = List<(Width, Height, SmallCount)> where 1 <= it.size <= 4

// This deals the numbers out onto pages, as the ticket describes it.
test "a plan matches pages that are put together by hand" (parts: Parts) {
  set_time_limit(120s)
  var pages: List<List<Int>> = [[]], numbers = List<Int>()
  for (width, height, count) in parts {
    (_, _, share) = [(12, 9, 6), (12, 15, 4), (25, 15, 2), (25, 32, 1)].first_where(
      ((widest, tallest, _)) => width <= widest and height <= tallest
    ) else panic("it's too large")
    own = List.filled_by(count, at => numbers.size + at)
    for chunk in own.chunks(share) { pages.push(chunk) }
    numbers.extend(own)
  }

  pages.push([])
  divider = pages.size
  is_small = parts.all(((width, height, _)) => max(width, height) <= 15)
  for chunk in numbers.chunks(if is_small { 12 } else { 4 }) { pages.push(chunk) }

  words = parts.map(((width, height, count)) => "easy:{width}x{height}:{count}").join(" ")
  plan = Plan.of(mock_entries(words))
  expect plan.divider == divider and plan.page_count == pages.size
  for at in numbers {
    for spot in [plan.puzzles[at], plan.answers[at]] {
      expect pages[spot.page - 1][spot.slot] == at
    }
  }
}
