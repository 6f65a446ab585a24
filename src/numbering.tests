import ./layout { page_size }
import ./space { Space, blank_page, numbering_of }

fn Space.adopt_blank(edit self, count: Size) -> List<PageNumber> {
  List.filled_by(count, _ => @adopt(blank_page()))
}

// Adopts pages that had these numbers, and returns their new ones.
fn Space.adopt_lined_up(edit self, numbers: [PageNumber]) -> List<PageNumber> {
  shift = @line_up(numbers, send_spread)
  numbers.map(number => @adopt(blank_page(), shift.map(by => number + by)))
}

test "pages that are lined up keep their distances, and the gaps are filled later" {
  var space = Space.new(20)
  expect space.adopt_blank(3) == [2, 3, 4]
  expect space.adopt_lined_up([70, 74, 71]) == [5, 9, 6]
  expect space.adopt_blank(3) == [7, 8, 10]
}

test "pages that are far apart aren't lined up, so numbers never run far ahead of pages" {
  var space = Space.new(20)
  expect space.adopt_lined_up([70, 7000]) == [2, 3] and space.pages.size == 4
}

test "the numbers of evicted pages are used again in order" {
  var space = Space.new(20)
  _ = space.adopt_blank(4)
  _ = space.evict(number => if number == 2 { :stays } else { :freed })
  expect space.adopt_blank(4) == [3, 4, 5, 6]
}

test "a few holes among many pages don't split what's made next" {
  var space = Space.new(40)
  _ = space.adopt_blank(30)
  _ = space.evict(number => if number == 5 { :freed } else { :stays })
  expect space.adopt_blank(3) == [32, 33, 34]
}

// If it started again after each parcel, a heap that fills its holes would take quadratic time.
test "lining pages up doesn't interrupt the search for single numbers" {
  var space = Space.new(40)
  _ = space.adopt_blank(10)
  _ = space.evict(number => if number % 2 == 0 { :freed } else { :stays })
  expect space.adopt_blank(2) == [2, 4] and space.adopt_lined_up([70, 71]) == [12, 13]
  expect numbering_of(space).next_number == 5 and space.adopt_blank(2) == [6, 8]
}

test "pages can be lined up in a run of vacant numbers, whatever order those were vacated in" {
  var space = Space.new(20)
  _ = space.adopt_blank(10)
  for numbers in [[7, 3], [9, 5], [6, 11], [8, 2]] {
    _ = space.evict(number => if numbers.has(number) { :freed } else { :stays })
  }

  expect space.line_up([70, 75], send_spread) is none
  expect space.adopt_lined_up([70, 74, 71]) == [5, 9, 6] and space.pages.size == 12
}

test "a space that's left with just its first pages keeps its notes together, whatever it sent" {
  var space = Space.new(40)
  first = each(0, 3)
  for _ in 0..first + 5 { _ = space.allocate(page_size) }
  start = first_page + first
  _ = space.evict(number => if number < start { :stays } else { :leaves })

  // Two results go, and the second was further up.
  _ = space.adopt_lined_up([70, 71, 72, 73, 74, 75, 76])
  _ = space.evict(number => if start <= number < start + 2 { :leaves } else { :stays })
  _ = space.evict(number => if start + 4 <= number < start + 6 { :leaves } else { :stays })
  expect space.allocate(8).page() == start
}

type FewNumbers = Int where 2 <= it < 14

test "a run of vacant numbers is found if there is one" (
  kept: Set<FewNumbers>,
  numbers: Set<FewNumbers>,
) {
  var space = Space.new(30)
  _ = space.adopt_blank(12)
  _ = space.evict(number => if kept.has(number) { :stays } else { :freed })
  pages = numbers.keys().first_items(3).map(number => PageNumber(number))
  (some(lowest), some(highest)) = (pages.min(), pages.max()) else return

  // One hole among eight pages or more isn't looked for.
  top = (kept.keys().max() else 1) + 1
  first = if kept.size >= 8 and top - 2 - kept.size == 1 { top } else { 2 }
  has_run = List.filled_by(12, index => index + first).any(start => {
    end = start + highest - lowest
    end < 14 and not kept.any(number => start <= number <= end)
  })

  shift = space.line_up(pages, spread: 30) else panic("there's room for new numbers")
  expect pages.all(
    page => page + shift >= first_page and not kept.any(number => number == page + shift)
  )
  expect (space.pages.size == 14) == has_run
}

type Step =
  | adopt(FewNumbers)
  | line_up(Set<FewNumbers>)
  | keep_every(FewNumbers)
  | free_every(FewNumbers)

test "whatever pages come and go, a heap has at most a few numbers for each that it has held" (
  steps: List<Step>,
) {
  var space = Space.new(100_000), most = 0
  for step in steps {
    match step {
      :adopt(count) => _ = space.adopt_blank(count)
      :line_up(numbers) =>
        _ = space.adopt_lined_up(numbers.keys().map(number => PageNumber(number)))
      :keep_every(nth) => _ = space.evict(number => if number % nth == 0 { :stays } else { :freed })
      :free_every(nth) => _ = space.evict(number => if number % nth == 0 { :freed } else { :stays })
    }

    most = max(most, space.used)
    expect space.pages.size <= first_page + 2 * most
  }
}
