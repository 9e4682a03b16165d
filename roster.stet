// The outlines of all of a band's laps, in two bytes for each column.
//
// A span's cost depends only on its column, its size and its row, and thousands of laps share far
// fewer spans. So to rank them, the roster prices the spans that are in use, and then each lap
// only has to look its own up.

import masks

import ./counters { Counters, RunningSums, Steps, max_outline_size, max_priced_rows }
import ./tracing { Outline }
import ./view { Side, band_width, lanes }

// A code stands for a span. Codes come in pages, each for one size at `lanes` rows in a row, in
// order of size and then row. Code 0 is for no span, and has the first page to itself.
type Code = u16

const code_count = 1 << 16
const page_count = code_count / lanes

// The extra word keeps the columns' first words from all falling in a few of the cache's sets.
const mark_words = page_count / 64 + 1

pub type Roster {
  pages_per_size: Int where 1 <= it < page_count,
  // The largest size that has codes.
  pub readonly tallest: u16,
  // For each two columns, the codes of every lap, with the left one in the low half.
  pairs: List<List<u32>>,
  // For each column, a bit for each page that's in use, or was used by a lap that has gone.
  marks: List<u64>,
  gone_since_marking: Size = 0,
}

pub fn Roster.new(width: Size, height: Side) -> Roster {
  pages_per_size = height.ceil_div(lanes)
  Roster {
    pages_per_size,
    tallest: u16(min((page_count - 1) / pages_per_size, max_outline_size)),
    pairs: List.filled(width.ceil_div(2), List<u32>()),
    marks: List.filled(width.round_up(2) * mark_words, u64(0)),
  }
}

fn Roster.size(self) -> Size { @pairs[0].size }

pub fn Roster.reserve(edit self, more: Size) {
  room = room_for(@size() + more)
  if room == room_for(@size()) { return }
  for edit codes in @pairs { codes.reserve_exact(room - codes.size) }
}

// The pairs are most of an overlay's memory, so they grow by an eighth at most, and don't double.
fn room_for(laps: Size) -> Int { laps.round_up(1 << max(laps.bit_width() - 4, 4)) }

// No span may be taller than `tallest`.
pub fn Roster.push(edit self, outline: Outline) {
  codes = @push_undrawn(outline)
  for column in 0..2 * @pairs.size { mark(edit @marks.chunk(column, mark_words), codes[column]) }
}

// Adds an outline that's left for `draw_last` to mark and draw, and returns its codes.
pub simd fn Roster.push_undrawn(edit self, outline: Outline) -> ignorable [Code; band_width] {
  var codes: [Code; band_width] = [0; band_width]
  codes_per_size = u32(@pages_per_size * lanes)
  for column in 0..band_width {
    (size, row) = (u32(outline.sizes[column]), u32(outline.rows[column]))
    codes[column] = u16(if size == 0 { 0 } else { lanes + (size - 1) * codes_per_size + row })
  }

  @reserve(1)
  for at, edit pair in @pairs {
    pair.push(u32(codes[2 * at]) | (u32(codes[2 * at + 1]) << 16))
  }

  codes
}

// Marks the last `count` outlines, and adds them to the counters. It tallies each column's codes,
// so that a span is drawn once however many laps have it.
pub simd fn Roster.draw_last(edit self, count: Size, edit counters: Counters) {
  var tallies = List.filled(code_count, u32(0)), steps = Steps(counters.height)
  var fresh = List.filled(page_count / 64, u64(0))
  for column in 0..2 * @pairs.size {
    tally(@pairs[column / 2].last_items(count), column % 2, edit tallies, edit fresh)
    for word, marked in fresh { @marks[column * mark_words + word] |= marked }
    each_run(fresh, @pages_per_size, run => {
      edit copies = tallies[run.first_code..][..run.codes]
      steps.add_spans(run.size, run.first_row, copies)
      copies.fill(0)
    })

    tallies[0] = 0
    counters.add_steps(column, edit steps)
  }
}

// Counts one side's codes, and sets `marks` to just their pages.
inline fn tally(pairs: [u32], side: Int, edit tallies: [u32], edit marks: [u64]) {
  require tallies.size == code_count, marks.size == page_count / 64

  var is_used = [u8(0); page_count]
  for pair in pairs {
    code = code_in(pair, side)
    tallies[code] += 1
    is_used[code / lanes] = 1
  }

  for word, edit marked in marks { marked = masks.bitmask_x64(k => is_used[word * 64 + k] != 0) }
}

inline fn mark(edit marks: [u64], code: Code) {
  require marks.size == mark_words

  // It's nearly always set already, and a write would take the line from other cores' caches.
  page = Int(code) / lanes
  if (marks[page / 64] >> (page % 64)) & 1 == 0 { marks[page / 64] |= u64(1) << (page % 64) }
}

inline fn code_in(pair: u32, side: Int) -> Code {
  u16(if side == 0 { pair & 0xffff } else { pair >> 16 })
}

pub simd fn Roster.outline_at(self, place: Size) -> Outline {
  var pairs = [u32(0); band_width / 2], codes: [Code; band_width] = [0; band_width]
  for at, pair in @pairs { pairs[at] = pair[place] }
  for at, pair in pairs {
    (codes[2 * at], codes[2 * at + 1]) = (code_in(pair, 0), code_in(pair, 1))
  }

  // Vectors can't divide integers. These are small enough that a float's quotient rounds down
  // right.
  codes_per_size = i32(@pages_per_size * lanes)
  var rows = [u16(0); band_width + lanes], sizes = [u16(0); band_width + lanes]
  for column in 0..band_width {
    number = i32(codes[column]) + codes_per_size - lanes
    size = i32((F32(number) / F32(codes_per_size)).to_int_clamped(0, max_outline_size))
    (rows[column], sizes[column]) = (u16(number - size * codes_per_size), u16(size))
  }

  Outline { rows, sizes }
}

// Moves the last outline into the gap.
pub fn Roster.swap_remove(edit self, place: Size) {
  for edit pair in @pairs { pair.swap_remove(place) }

  // A stale mark only wastes time. Clearing them this seldom costs little for each lap.
  @gone_since_marking += 1
  if @gone_since_marking <= max(@size(), mark_words) { return }
  @gone_since_marking = 0
  @marks.fill(0)
  for column in 0..2 * @pairs.size {
    edit marks = @marks.chunk(column, mark_words)
    for pair in @pairs[column / 2] { mark(edit marks, code_in(pair, column % 2)) }
  }
}

// Returns the cost of each outline, given counters that include them all.
pub fn Roster.costs(self, counters: Counters) -> List<F64> {
  var totals = List.filled(@size(), 0.0), prices = List.filled(2 * code_count, 0.0)
  var sums = RunningSums()
  for at, codes in @pairs {
    for ahead in 0..lookahead by lanes { codes.prefetch(ahead) }
    for side in 0..2 {
      column = 2 * at + side
      counters.prefetch(column + 1)
      for word in 0..mark_words by 8 { @marks.prefetch((column + 1) * mark_words + word) }
      @price(counters, column, edit sums, edit prices.chunk(side, code_count))
    }

    charge(codes, prices, edit totals)
  }

  totals
}

// Adds up columns in the order that `costs` does, so that a lap costs exactly the same either way.
pub fn total_of(column_costs: [F64; band_width]) -> F64 {
  var total = 0.0
  for left in 0..band_width by 2 { total += column_costs[left] + column_costs[left + 1] }
  total
}

// Sets the price of every code in a column's marked pages.
simd fn Roster.price(
  self,
  counters: Counters,
  column: Size,
  edit sums: RunningSums,
  edit prices: [F64],
) {
  each_run(@marks.chunk_up_to(column, mark_words), @pages_per_size, run => {
    edit part = prices[run.first_code..][..run.codes]
    counters.price_spans(column, run.size, run.first_row, edit sums, edit part)
  })
}

// Codes in a row, for spans of one size from `first_row` up.
data Run { first_code: Size, codes: Size, size: Size, first_row: Size }

inline fn each_run(marks: [u64], pages_per_size: Int, visit: fn(Run)) {
  require pages_per_size > 0

  for word, marked in marks {
    var left = if word == 0 { marked & ~u64(1) } else { marked }  // The first page has no spans.
    while left != 0 {
      decreases left

      bit = masks.first_set_bit(left)
      page = word * 64 + bit
      (size, in_size) = (1 + (page - 1) / pages_per_size, (page - 1) % pages_per_size)
      in_a_row = masks.first_set_bit(~(left >> bit))
      pages = min(in_a_row, min(pages_per_size - in_size, max_priced_rows / lanes))
      visit(Run {
        first_code: page * lanes,
        codes: pages * lanes,
        size,
        first_row: in_size * lanes,
      })

      left -= ((u64(1) << pages) - 1) << bit
    }
  }
}

// The codes come from main memory, so they're asked for this many laps early.
const lookahead = 512

fn charge(pairs: [u32], prices: [F64], edit totals: [F64]) {
  require prices.size == 2 * code_count, totals.size == pairs.size

  whole = pairs.size / lanes
  for line in 0..whole {
    pairs.prefetch(line * lanes + lookahead)
    for k in 0..lanes {
      totals[line * lanes + k] += price_of(pairs[line * lanes + k], prices)
    }
  }

  for at in whole * lanes..pairs.size { totals[at] += price_of(pairs[at], prices) }
}

inline fn price_of(pair: u32, prices: [F64]) -> F64 {
  require prices.size == 2 * code_count

  prices[code_in(pair, 0)] + prices[code_count + Int(code_in(pair, 1))]
}
