// Breaks bars into lines, and stretches a line to its margin.

// Stretch is counted in thousandths, and is searched for up to a hundred times the ideal spacing.
const no_stretch = 1000
const max_stretch = 100 * no_stretch

// A line that has this many bars can spare one for the last line.
const enough_to_spare = 4

// The distance between two neighbors on a line. `ideal` suits the rhythm, and grows as the line is
// stretched. `least` keeps their signs and syllables from touching.
pub data Gap { ideal: Int, least: Int }

fn Gap.width_at(self, stretch: Int) -> Int { max(@least, @ideal * stretch / no_stretch) }

pub fn natural_width(gaps: [Gap]) -> Int { gaps.sum(gap => gap.width_at(no_stretch)) }

// The width of each gap in a line that's `width` long. Notes of the same length get the same room,
// except where a syllable needs more.
pub fn stretch_to(gaps: [Gap], width: Int) -> List<Int> {
  require not gaps.is_empty() and natural_width(gaps) <= width
  claim result.size == gaps.size and result.sum() == width
  claim every i, gap in gaps { result[i] >= gap.least }

  stretch = greatest_stretch(gaps, width)
  var widths = gaps.map(gap => gap.width_at(stretch))

  // The last gap takes what rounding has left over.
  widths[gaps.size - 1] += width - widths.sum()
  widths
}

fn greatest_stretch(gaps: [Gap], width: Int) -> Int {
  proved require gaps.sum(gap => gap.width_at(no_stretch)) <= width
  claim gaps.sum(gap => gap.width_at(result)) <= width

  var fits = no_stretch, too_much = max_stretch
  while fits + 1 < too_much {
    middle = (fits + too_much) / 2
    if gaps.sum(gap => gap.width_at(middle)) <= width { fits = middle } else { too_much = middle }
  }

  fits
}

// How many of these bars go on a line that has this much room.
pub fn bars_that_fit(widths: [Int], room: Int) -> Int {
  require not widths.is_empty()
  claim 1 <= result <= widths.size

  // A line is too full only if it has just one bar, and it never ends while the next bar would fit.
  claim result == 1 or widths[..result].sum() <= room
  claim result == widths.size or widths[..result + 1].sum() > room

  var count = 1, used = widths[0]
  while count < widths.size and used + widths[count] <= room {
    used += widths[count]
    count += 1
  }

  count
}

// How many of these bars a line takes, if the line after it has `next_room`.
pub fn bars_on_line(widths: [Int], room: Int, next_room: Int) -> Int {
  require not widths.is_empty()

  // It takes all that fit, unless giving one up would save the last bar from standing alone.
  spec most = bars_that_fit(widths, room)
  spec can_share =
    most >= 4 and widths[most - 1..].size == 2 and widths[most - 1..].sum() <= next_room
  claim result == if can_share { most - 1 } else { most }

  // That never costs an extra line.
  claim result == most or widths[result..].sum() <= next_room

  count = bars_that_fit(widths, room)
  gives_one_up = count >= enough_to_spare
    and count + 1 == widths.size
    and widths[count - 1] + widths[count] <= next_room
  if gives_one_up { count - 1 } else { count }
}

test "stretching evens out a gap that a syllable had widened" {
  gaps = [Gap { ideal: 0, least: 50 }, Gap { ideal: 100, least: 150 }, Gap { ideal: 100, least: 0 }]
  expect stretch_to(gaps, 300) == [50, 150, 100]
  expect stretch_to(gaps, 330) == [50, 150, 130]
  expect stretch_to(gaps, 650) == [50, 300, 300]
}

expect [5, 29, 30, 99].map(room => bars_that_fit([10, 20, 30], room)) == [1, 1, 2, 3]
