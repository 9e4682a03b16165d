// The ribbons of all of a band's laps, in two bytes for each column.
//
// A span's cost depends only on its column, its size and its row, and thousands of laps share far
// fewer spans. So to rank them, the roster prices the spans that are in use, and then each lap
// only has to look its own up.

part proofs/roster

import masks

import ./counters { Counters, RunningSums, Steps, copies_weight, max_ribbon_size, max_priced_rows }
import ./footprint { span_share }
import ./tracing { Ribbon }
import ./view { Side, band_width, lanes }

// A code stands for a span. Codes come in pages, each for one size at `lanes` rows in a row, in
// order of size and then row. Code 0 is for no span, and has the first page to itself.
type Code = u16

const code_count = 1 << 16
const page_count = code_count / lanes

// The extra word keeps the columns' first words from all falling in a few of the cache's sets.
const mark_words = page_count / 64 + 1

pub type Roster {
  pages_per_size: Int where 1 <= it < page_count,
  // The largest size that has codes.
  pub readonly tallest: u16,
  // For each two columns, the codes of every lap, with the left one in the low half.
  pairs: List<List<u32>>,
  // For each column, a bit for each page that's in use, or was used by a lap that has gone.
  marks: List<u64>,
  gone_since_marking: Size = 0,
}
  claim 0 < @pairs.size <= band_width / 2 and every codes in @pairs { codes.size == @pairs[0].size }
  claim @tallest <= max_ribbon_size
  claim every codes in @pairs, pair in codes, half in 0..2 {
    size_of(code_in(pair, half), @pages_per_size) <= @tallest
  }
  claim every method {
    @pages_per_size == old @pages_per_size
      and @tallest == old @tallest
      and @pairs.size == old @pairs.size
  }

spec fn size_of(code: Int, pages_per_size: Int) -> Int {
  opaque

  claim result >= 0
  claim if code < lanes { result == 0 }

  if code < lanes or pages_per_size < 1 { 0 } else { (code - lanes) / (pages_per_size * lanes) + 1 }
}

spec fn row_of(code: Int, pages_per_size: Int) -> Int {
  opaque

  claim result >= 0

  if code < lanes or pages_per_size < 1 { 0 } else { (code - lanes) % (pages_per_size * lanes) }
}

pub spec fn Roster.columns(self) -> Int { 2 * @pairs.size }
pub spec fn Roster.rows(self) -> Int { @pages_per_size * lanes }

pub spec fn Roster.has_codes_for(self, ribbon: Ribbon) -> Bool {
  ribbon.fits(@columns(), @rows()) and ribbon.is_within(@tallest)
}

spec fn Roster.code_at(self, place: Int, column: Int) -> Int {
  if 0 <= column < @columns() and 0 <= place < @size() {
    code_in(@pairs[column / 2][place], column % 2)
  } else {
    0
  }
}

// The size and the lowest row of one ribbon's span in one column.
pub spec fn Roster.size_at(self, place: Int, column: Int) -> Int {
  size_of(@code_at(place, column), @pages_per_size)
}

pub spec fn Roster.row_at(self, place: Int, column: Int) -> Int {
  row_of(@code_at(place, column), @pages_per_size)
}

pub spec fn Roster.weight_at(self, place: Int, column: Int, row: Int) -> Int {
  span_share(@size_at(place, column), row - @row_at(place, column))
}

// The weight of all of the ribbons from a place on.
pub spec fn Roster.weight_from(self, first: Int, column: Int, row: Int) -> Int {
  range_list(first, @size()).sum(place => @weight_at(place, column, row))
}

pub spec fn Roster.holds(self, place: Int, ribbon: Ribbon) -> Bool {
  every column in 0..band_width {
    ribbon.sizes[column] == @size_at(place, column)
      and (ribbon.sizes[column] == 0 or ribbon.rows[column] == @row_at(place, column))
  }
}

// The ribbon at `place` is the one that `earlier` has at `its_place`.
pub spec fn Roster.keeps(self, place: Int, earlier: Roster, its_place: Int) -> Bool {
  @pages_per_size == earlier.pages_per_size and every column: Int {
    @code_at(place, column) == earlier.code_at(its_place, column)
  }
}

pub spec fn Roster.fits(self, place: Int, width: Int, height: Int) -> Bool {
  every column in 0..band_width {
    @size_at(place, column) == 0
      or (column < width and @row_at(place, column) + @size_at(place, column) <= height)
  }
}

// The largest size that has codes, in a view of this height.
pub fn tallest_for(height: Side) -> u16 {
  u16(min((page_count - 1) / height.ceil_div(lanes), max_ribbon_size))
}

pub fn Roster.new(width: Size, height: Side) -> Roster {
  require 1 <= width <= band_width
  claim result.size() == 0 and result.columns() >= width and result.rows() >= height

  Roster {
    pages_per_size: height.ceil_div(lanes),
    tallest: tallest_for(height),
    pairs: List.filled(width.ceil_div(2), List<u32>()),
    marks: List.filled(width.round_up(2) * mark_words, u64(0)),
  }
}

pub fn Roster.size(self) -> Size { @pairs[0].size }

pub fn Roster.reserve(edit self, more: Size) {
  claim self == old self

  room = room_for(@size() + more)
  if room == room_for(@size()) { return }
  for edit codes in @pairs { codes.reserve_exact(room - codes.size) }
}

// The pairs are most of an overlay's memory, so they grow by an eighth at most, and don't double.
fn room_for(laps: Size) -> Int { laps.round_up(1 << max(laps.bit_width() - 4, 4)) }

pub fn Roster.push(edit self, ribbon: Ribbon) {
  proved require @has_codes_for(ribbon)
  claim @size() == old @size() + 1 and @holds(old @size(), ribbon)
  claim every place in 0..old @size() { @keeps(place, old self, place) }

  codes = @push_undrawn(ribbon)
  for column in 0..2 * @pairs.size { mark(edit @marks.chunk(column, mark_words), codes[column]) }
}

// Adds a ribbon that's left for `draw_last` to mark and draw, and returns its codes.
pub simd fn Roster.push_undrawn(edit self, ribbon: Ribbon) -> ignorable [Code; band_width] {
  proved require @has_codes_for(ribbon)
  claim @size() == old @size() + 1 and @holds(old @size(), ribbon)
  claim every place in 0..old @size() { @keeps(place, old self, place) }

  var codes: [Code; band_width] = [0; band_width]
  codes_per_size = u32(@pages_per_size * lanes)
  for column in 0..band_width {
    invariant every done in 0..column {
      is_code_for(codes[done], @pages_per_size, ribbon.sizes[done], ribbon.rows[done])
    }

    proof code_reads_back(ribbon.sizes[column], ribbon.rows[column], @pages_per_size)
    (size, row) = (u32(ribbon.sizes[column]), u32(ribbon.rows[column]))
    codes[column] = u16(if size == 0 { 0 } else { lanes + (size - 1) * codes_per_size + row })
  }

  @reserve(1)
  for at, edit pair in @pairs { pair.push(pair_of(codes[2 * at], codes[2 * at + 1])) }

  codes
}

// Marks the last `count` ribbons, and adds them to the counters. It tallies each column's codes,
// so that a span is drawn once however many laps have it.
pub simd fn Roster.draw_last(edit self, count: Size, edit counters: Counters) {
  spec first = old @size() - count

  proved require first >= 0
  proved require every place in first..@size() { @fits(place, counters.width, counters.height) }
  claim @size() == old @size() and every place in 0..@size() { @keeps(place, old self, place) }
  claim counters.width == old counters.width and counters.height == old counters.height
  claim every x: Int, y: Int {
    counters.count(x, y) == (old counters).count(x, y) + @weight_from(first, x, y)
  }

  var tallies = List.filled(code_count, u32(0)), steps = Steps(counters.height)
  var fresh = List.filled(page_count / 64, u64(0))
  for column in 0..2 * @pairs.size {
    invariant every x: Int, y: Int {
      counters.count(x, y)
        == (old counters).count(x, y)
          + if 0 <= x < column { (old self).weight_from(first, x, y) } else { 0 }
    }

    latest = @pairs[column / 2].last_items(count)
    tally(latest, column % 2, edit tallies, edit fresh)
    for word, marked in fresh { @marks[column * mark_words + word] |= marked }
    drain(edit tallies, fresh, @pages_per_size, edit steps, proof_only(half_of(latest, column % 2)))
    prove every y: Int {
      steps.weight_at(y) == (old self).weight_from(first, column, y)
    } by {
      half_has_the_weight(old self, first, column, y)
    }

    prove every y: Int {
      y < counters.height or (old self).weight_from(first, column, y) == 0
    } by {
      weight_stays_inside(old self, first, counters.width, counters.height, column, y)
    }

    counters.add_steps(column, edit steps)
  }

  prove every x: Int, y: Int {
    0 <= x < @columns() or (old self).weight_from(first, x, y) == 0
  }
}

// Counts the codes in one half of each pair, and sets `marks` to just their pages.
inline fn tally(pairs: [u32], half: Int, edit tallies: [u32], edit marks: [u64]) {
  spec codes = half_of(pairs, half)

  require tallies.size == code_count, marks.size == page_count / 64
  proved require is_clear(tallies)
  claim is_tally(tallies, codes, lanes) and are_marked(marks, codes)

  var is_used = [u8(0); page_count]
  for done, pair in pairs {
    invariant every at in 0..done { is_used[codes[at] / lanes] != 0 }

    code = code_in(pair, half)
    tallies[code] += 1
    is_used[code / lanes] = 1
  }

  for word in 0..marks.size {
    invariant every page in 0..word * 64 {
      is_used[page] == 0 or has_bit(marks[page / 64], page % 64)
    }

    marks[word] = masks.bitmask_x64(k => is_used[word * 64 + k] != 0)
  }
}

// Moves the tallies of some codes into the steps.
inline fn drain(
  edit tallies: [u32],
  marks: [u64],
  pages_per_size: Int,
  edit steps: Steps,
  codes: ProofOnly<List<Code>>,
) {
  require tallies.size == code_count, marks.size == page_count / 64, pages_per_size > 0
  proved require is_tally(tallies, codes, lanes), are_marked(marks, codes)
  proved require every row: Int { steps.weight_at(row) == 0 }
  claim terminates
  claim is_clear(tallies)
  claim every row: Int {
    steps.weight_at(row) == weight_below(codes, code_count, pages_per_size, row)
  }

  spec var next = lanes
  for word in 0..marks.size {
    invariant lanes <= next <= max(word * 64, 1) * lanes and is_tally(tallies, codes, next)
    invariant every code in codes { code < next or code >= word * 64 * lanes }

    var left = pages_with_spans(marks, word)
    while left != 0 {
      invariant lanes <= next <= (word + 1) * 64 * lanes and is_tally(tallies, codes, next)
      invariant every bit in 0..64 {
        if has_bit(left, bit) { next <= (word * 64 + bit) * lanes }
      }

      invariant every code in codes {
        code < next or code >= (word + 1) * 64 * lanes or has_bit(left, code / lanes - word * 64)
      }

      // Ranges come in the order of their codes, so the steps have all of those below `next`.
      invariant every row: Int {
        steps.weight_at(row) == weight_below(codes, next, pages_per_size, row)
      }

      decreases left

      range = take_range(edit left, word, pages_per_size)
      spec end = range.first_code + range.codes
      prove every row: Int {
        weight_below(codes, end, pages_per_size, row)
          == weight_below(codes, next, pages_per_size, row)
            + copies_weight(tallies[range.first_code..end], range.size, row - range.first_row)
      } by {
        range_has_the_weight(
          codes,
          next,
          range,
          tallies[range.first_code..end],
          pages_per_size,
          row,
        )
      }

      edit copies = tallies[range.first_code..range.first_code + range.codes]
      steps.add_spans(range.size, range.first_row, copies)
      copies.fill(0)
      spec next = end
    }
  }

  tallies[0] = 0
}

inline fn mark(edit marks: [u64], code: Code) {
  require marks.size == mark_words

  // It's nearly always set already, and a write would take the line from other cores' caches.
  page = Int(code) / lanes
  if (marks[page / 64] >> (page % 64)) & 1 == 0 { marks[page / 64] |= u64(1) << (page % 64) }
}

inline fn pair_of(left: Code, right: Code) -> u32 {
  claim code_in(result, 0) == left and code_in(result, 1) == right

  u32(left) | (u32(right) << 16)
}

inline fn code_in(pair: u32, half: Int) -> Code {
  u16(if half == 0 { pair & 0xffff } else { pair >> 16 })
}

pub simd fn Roster.ribbon_at(self, place: Size) -> Ribbon {
  require place < @size()
  claim @holds(place, result) and result.is_within(max_ribbon_size)

  var pairs = [u32(0); band_width / 2], codes: [Code; band_width] = [0; band_width]
  for at, pair in @pairs { pairs[at] = pair[place] }
  for at, pair in pairs {
    (codes[2 * at], codes[2 * at + 1]) = (code_in(pair, 0), code_in(pair, 1))
  }

  prove every column in 0..band_width { codes[column] == @code_at(place, column) }

  codes_per_size = u32(@pages_per_size * lanes)
  var rows = [u16(0); band_width + lanes], sizes = [u16(0); band_width + lanes]
  for column in 0..band_width {
    invariant every done in 0..column {
      is_code_for(codes[done], @pages_per_size, sizes[done], rows[done])
    }

    proof code_divides(codes[column], @pages_per_size)
    number = u32(codes[column]) + codes_per_size - lanes
    size = quotient(number / lanes, u32(@pages_per_size))

    // As in `quotient`, nothing wraps.
    prove 0 <= number - size * codes_per_size < codes_per_size
    (rows[column], sizes[column]) = (u16.wrap(number -% size *% codes_per_size), u16(size))
  }

  Ribbon { rows, sizes }
}

// Vectors can't divide integers, so this multiplies by a reciprocal, which a loop works out once.
inline fn quotient(number: u32, divisor: u32) -> u32 {
  proved require number < 2 * page_count, 1 <= divisor < page_count
  proved require number / divisor <= max_ribbon_size
  claim result == number / divisor

  reciprocal = u32(1 << 25) / divisor + 1
  prove number * (1 << 25) <= number * reciprocal * divisor < (number + 1) * (1 << 25)

  // It never wraps, but a guard would keep the loop out of vectors.
  prove number * reciprocal < (max_ribbon_size + 1) << 25
  (number *% reciprocal) >> 25
}

// Moves the last ribbon into the gap.
pub fn Roster.swap_remove(edit self, place: Size) {
  require place < @size()
  claim @size() == old @size() - 1
  claim every other in 0..@size() {
    @keeps(other, old self, if other == place { @size() } else { other })
  }

  for edit pair in @pairs { pair.swap_remove(place) }

  // A stale mark only wastes time. Clearing them this seldom costs little for each lap.
  @gone_since_marking += 1
  if @gone_since_marking <= max(@size(), mark_words) { return }
  @gone_since_marking = 0
  @marks.fill(0)
  for column in 0..2 * @pairs.size {
    edit marks = @marks.chunk(column, mark_words)
    for pair in @pairs[column / 2] { mark(edit marks, code_in(pair, column % 2)) }
  }
}

// Returns the cost of each ribbon, given counters that include them all.
pub fn Roster.costs(self, counters: Counters) -> List<F64> {
  claim result.size == @size()

  var totals = List.filled(@size(), 0.0), prices = List.filled(2 * code_count, 0.0)
  var sums = RunningSums()
  for at, codes in @pairs {
    for ahead in 0..lookahead by lanes { codes.prefetch(ahead) }
    for half in 0..2 {
      column = 2 * at + half
      counters.prefetch(column + 1)
      for word in 0..mark_words by 8 { @marks.prefetch((column + 1) * mark_words + word) }
      @price(counters, column, edit sums, edit prices.chunk(half, code_count))
    }

    charge(codes, prices, edit totals)
  }

  totals
}

// Adds up columns in the order that `costs` does, so that a lap costs exactly the same either way.
pub fn total_of(column_costs: [F64; band_width]) -> F64 {
  claim identical(result, total_of_pairs(column_costs, band_width / 2))

  var total = 0.0
  for pair in 0..band_width / 2 { total += column_costs[2 * pair] + column_costs[2 * pair + 1] }

  total
}

pub spec fn total_of_pairs(costs: [F64], pairs: Int) -> F64 {
  opaque
  if not 0 < 2 * pairs <= costs.size { return 0.0 }
  total_of_pairs(costs, pairs - 1) + (costs[2 * pairs - 2] + costs[2 * pairs - 1])
}

// Sets the price of every code in a column's marked pages.
simd fn Roster.price(
  self,
  counters: Counters,
  column: Size,
  edit sums: RunningSums,
  edit prices: [F64],
) {
  claim terminates

  marks = @marks.chunk_up_to(column, mark_words)
  for word in 0..marks.size {
    var left = pages_with_spans(marks, word)
    while left != 0 {
      decreases left

      range = take_range(edit left, word, @pages_per_size)
      edit part = prices[range.first_code..][..range.codes]
      counters.price_spans(column, range.size, range.first_row, edit sums, edit part)
    }
  }
}

// The first page has no spans.
inline fn pages_with_spans(marks: [u64], word: Size) -> u64 {
  require word < marks.size
  claim every bit in 0..64 {
    has_bit(result, bit) == (has_bit(marks[word], bit) and word + bit > 0)
  }

  if word == 0 { marks[word] & ~u64(1) } else { marks[word] }
}

// Codes in a row, for spans of one size from `first_row` up.
data CodeRange { first_code: Size, codes: Size, size: Size, first_row: Size }

// Takes the first range out of what's left of a word of marks.
inline fn take_range(edit left: u64, word: Size, pages_per_size: Int) -> CodeRange {
  require pages_per_size > 0
  proved require left != 0, word > 0 or not has_bit(left, 0)
  claim result.first_code % lanes == 0 and result.codes % lanes == 0 and result.codes > 0
  claim left < old left
  claim result.has_its_codes(result.codes, pages_per_size)
  claim lost_first_bits(old left, left, result.first_code / lanes - word * 64, result.codes / lanes)

  bit = masks.first_set_bit(left)
  page = word * 64 + bit
  (size, in_size) = (1 + (page - 1) / pages_per_size, (page - 1) % pages_per_size)
  in_a_row = masks.first_set_bit(~(left >> bit))
  pages = min(in_a_row, min(pages_per_size - in_size, max_priced_rows / lanes))
  proof ones_are_counted(left, bit)
  prove pages > 0 and bit + pages <= 64 and every k in 0..pages { has_bit(left, bit + k) }

  left = without_bits(left, bit, pages)
  CodeRange { first_code: page * lanes, codes: pages * lanes, size, first_row: in_size * lanes }
}

inline fn without_bits(word: u64, first: Size, count: Size) -> u64 {
  require first < 64, count < 64
  claim every bit in 0..64 {
    has_bit(result, bit) == (has_bit(word, bit) and not first <= bit < first + count)
  }

  word & ~(((u64(1) << count) - 1) <<% first)
}

// The codes come from main memory, so they're asked for this many laps early.
const lookahead = 512

fn charge(pairs: [u32], prices: [F64], edit totals: [F64]) {
  require prices.size == 2 * code_count, totals.size == pairs.size

  whole = pairs.size / lanes
  for line in 0..whole {
    pairs.prefetch(line * lanes + lookahead)
    for k in 0..lanes {
      totals[line * lanes + k] += price_of(pairs[line * lanes + k], prices)
    }
  }

  for at in whole * lanes..pairs.size { totals[at] += price_of(pairs[at], prices) }
}

inline fn price_of(pair: u32, prices: [F64]) -> F64 {
  require prices.size == 2 * code_count

  prices[code_in(pair, 0)] + prices[code_count + Int(code_in(pair, 1))]
}
