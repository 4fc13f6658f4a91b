// Finds the values that fit a set of readings.
//
// One reading allows a window of values that repeats every period, with a gap between repeats. An
// answer is where one window from each sensor overlaps all the others, so any two answers have a
// gap between them.
//
// The search starts with the base sensor's first window that doesn't end below the range, and only
// moves up from there. Each other sensor narrows that window in one of two ways:
//
// - A join uses the Chinese remainder theorem to jump to the repeat that overlaps the sensor's
//   window. The overlap is a window too, and repeats at the least common multiple of the periods.
// - After the joins, each repeat that's in range has a known place, and a check just compares it
//   with the sensor's windows there.
//
// plans.stet chooses those steps, and direct.stet takes them in closed form where it can.
//
// Some readings would keep that busy for hours, so each loop counts its tries for schedule.stet.

part plans, direct, proofs/plans, proofs/search, proofs/direct

import ./modular { Divisor, Multiplier, Natural, Positive }
import ./proofs/multiples
import ./proofs/scan
import ./rules { Observation }
import ./schedule { Outcome, Schedule, head_start }
import ./unfold { Answer, Range, Sensor, max_magnitude }
import ./windows { ValidRange, has_gaps, intersection, left_out }

// Somewhere from the lowest window that reaches a range, up to the top of that range.
type Place = Int where -2 * max_magnitude <= it <= max_magnitude

// Whether any value in the range fits all the readings. It makes a plan for just this question.
internal inline fn any_value_fits(sensors: [Sensor], range: ValidRange, readings: [Int]) -> Bool {
  spec seen = Observation { sensors, range, readings }
  proved require rules.is_valid_setup(sensors, range) and readings.size == sensors.size

  claim result == any value: Int { seen.fits(value) }
  claim never panics except ["deep recursion"]
  claim terminates

  plan = prepare(sensors, range) else {
    prove seen.fits(range.low)
    return true
  }

  answer = plan.resolve(readings, range)
  prove if answer is :within(found) { seen.fits(found.low) }
  answer is not :conflict
}

internal inline fn Plan.resolve(self, readings: [Int], range: ValidRange) -> Answer {
  proved require @can_search(range) and readings.size == @sensors.size

  claim @observation(readings, range).has_answer(result)
  claim never panics except ["deep recursion"]
  claim terminates

  match @search(readings, range, none) {
    :answered(answer) => answer
    :gave_up => panic("a search with no limit never gives up")
  }
}

// Given a limit on the schedule's turns, this may give up.
inline fn Plan.search(self, readings: [Int], range: ValidRange, max_turns: Int?) -> Outcome {
  proved require @can_search(range) and readings.size == @sensors.size

  // A finest plan has none of its own, and within one plan, the calls only go down these levels.
  decreases (@finest.size, 6, 0)

  claim result.is_right(@observation(readings, range), max_turns)
  claim never panics except ["deep recursion"]
  claim terminates

  proof plan_can_read(self, readings)
  end = @base.next_end(readings, range.low)
  window = Range { low: end - @base.width, high: end }
  proof search_begins(self, readings, range, window)
  if window.low > range.high { return :answered(:conflict) }
  if @shortcut is some(shortcut) {
    return @resolve_directly(shortcut, readings, range, window, max_turns)
  }

  var answer = Answer.conflict, schedule = Schedule.new(range, max_turns)
  @join(@joins, readings, window, edit answer, edit schedule) catch outcome { return outcome }
  :answered(answer)
}

// Whether a few of the finest sensors are found to conflict by themselves, in so many turns in all.
internal fn Plan.finest_conflict(self, readings: [Int], range: ValidRange, turns: Int) -> Bool {
  proved require @can_search(range) and readings.size == @sensors.size
  decreases (@finest.size, 0, 0)

  claim if result { @observation(readings, range).has_answer(:conflict) }
  claim never panics except ["deep recursion"]
  claim terminates

  if turns < @finest.size { return false }
  for i, plan in @finest {
    proof finest_is_weaker(self, i, readings, range)
    if plan.search(readings, range, turns / @finest.size) is :answered(:conflict) { return true }
  }

  false
}

// Adds to `answer` what's left of the window and its repeats after these joins and all the checks.
// The range comes from the schedule, since one more argument would slow the recursion by a tenth.
fn Plan.join(
  self,
  joins: [Join],
  readings: [Int],
  window: Range,
  edit answer: Answer,
  edit schedule: Schedule,
) {
  spec seen = @observation(readings, (old schedule).range())
  spec whole = comb(window, first_stride(joins, @stride))
  spec rest = sources_of(joins) + @checks
  proved require @can_search(schedule.range())
  proved require @holds(schedule.range(), window) and window.low <= schedule.range().high
  proved require is_chain(joins, whole.stride, @stride, @reach())
  proved require is_ready(seen, whole, rest)
    and is_new(seen, whole, answer)
    and schedule.is_right(seen)
  decreases (@finest.size, 5, joins.size)

  claim if fails Outcome(outcome) {
    outcome.is_right(seen, (old schedule).max_turns)
  } else {
    has_searched(seen, :all(whole), old answer, answer) and schedule.is_right(seen)
  }

  claim never panics except ["deep recursion"]
  claim terminates

  // allow(deep-input): A turn can start the search of a finest plan, but that one starts no other.
  join = joins.first() else return @visit_repeats(readings, window, edit answer, edit schedule)

  proof first_join(seen, joins, @checks, whole, @stride, @reach())
  var (end, strides) = join.next_end(readings, window.low)
  proof join_is_aligned(seen, join, whole, end, strides)
  proof ends_begin(seen, whole, join.source, end, join.spacing.value, answer)
  while end - join.source.width <= window.high and answer is not :ambiguous {
    invariant window.low <= end <= 5 * max_magnitude and join.lines_up(readings, end, strides)

    // The answer has the values that are in the overlaps which were tried.
    invariant has_searched(seen, :ending_below(whole, join.source, end), old answer, answer)
    decreases window.high + join.source.width + join.spacing.value - end

    schedule.count_try(self, readings)
    spec earlier = answer
    spec part = join.part(whole, end, strides, @reach())
    proof join_splits(seen, join, whole, end, strides, @reach())
    proof part_is_ready(seen, whole, rest, end, part, old answer, answer)
    if strides <= join.max_strides {
      moved = moved_up(overlap(window, join.source, end), strides * join.stride)

      // allow(deep-input): Each call has one join fewer, so the depth is the sensor count.
      if moved.low <= schedule.range().high {
        @join(joins[1..], readings, moved, edit answer, edit schedule)
      }
    }

    proof join_is_aligned(seen, join, whole, end, strides)
    proof ends_go_on(seen, whole, rest, end, join.spacing.value, part, old answer, earlier, answer)
    proof next_end_lines_up(join, readings, end, strides)
    end += join.spacing.value
    strides -= join.inverse.factor
    strides += Int(strides < 0) * join.inverse.modulus
  }

  proof ends_finish(seen, whole, rest, end, old answer, answer)
}

fn Plan.visit_repeats(
  self,
  readings: [Int],
  first: Range,
  edit answer: Answer,
  edit schedule: Schedule,
) {
  spec seen = @observation(readings, (old schedule).range())
  spec whole = comb(first, @stride)
  proved require @can_search(schedule.range()) and @holds(schedule.range(), first)
  proved require is_ready(seen, whole, @checks)
    and is_new(seen, whole, answer)
    and schedule.is_right(seen)
  decreases (@finest.size, 4, 0)

  claim if fails Outcome(outcome) {
    outcome.is_right(seen, (old schedule).max_turns)
  } else {
    has_searched(seen, :all(whole), old answer, answer) and schedule.is_right(seen)
  }

  claim never panics except ["deep recursion"]
  claim terminates

  var window = first
  while window.low <= schedule.range().high and answer is not :ambiguous {
    // The answer has the values that are in the earlier repeats.
    invariant has_searched(seen, :below(whole, window.low), old answer, answer)
    decreases schedule.range().high + @stride - window.low

    schedule.count_try(self, readings)
    spec earlier = answer
    inside = intersection(window, schedule.range())
    proof repeat_is_ready(seen, whole, @checks, window, inside, old answer, answer)
    if inside.low <= inside.high {
      @check(@checks, readings, inside, edit answer, edit schedule)
    }

    proof repeats_go_on(seen, whole, window, inside, old answer, earlier, answer)
    window = moved_up(window, @stride)
  }
}

// Adds to `answer` each part of the window that passes all the checks.
fn Plan.check(
  self,
  checks: [Source],
  readings: [Int],
  window: Range,
  edit answer: Answer,
  edit schedule: Schedule,
) {
  spec seen = @observation(readings, (old schedule).range())
  spec whole = single(window)
  require -max_magnitude <= window.low <= window.high <= max_magnitude
  proved require @can_search(schedule.range())
  proved require schedule.range().low <= window.low and window.high <= schedule.range().high
  proved require is_ready(seen, whole, checks)
    and is_new(seen, whole, answer)
    and schedule.is_right(seen)
  decreases (@finest.size, 3, checks.size)

  claim if fails Outcome(outcome) {
    outcome.is_right(seen, (old schedule).max_turns)
  } else {
    has_searched(seen, :all(whole), old answer, answer) and schedule.is_right(seen)
  }

  claim never panics except ["deep recursion"]
  claim terminates

  source = checks.first() else {
    proof window_is_found(seen, window, answer)
    answer = if answer is :conflict { :within(window) } else { :ambiguous }
    return
  }

  var end = source.next_end(readings, window.low)
  proof check_is_aligned(seen, source, window, end)
  proof ends_begin(seen, whole, source, end, source.period.value, answer)
  while end - source.width <= window.high and answer is not :ambiguous {
    invariant window.low <= end <= 5 * max_magnitude
      and (source.end(readings) - end) % source.period.value == 0
    invariant has_searched(seen, :ending_below(whole, source, end), old answer, answer)
    decreases window.high + source.width + source.period.value - end

    schedule.count_try(self, readings)
    spec earlier = answer
    part = overlap(window, source, end)
    proof check_splits(seen, source, window, end, part)
    proof part_is_ready(seen, whole, checks, end, single(part), old answer, answer)

    // allow(deep-input): Each call has one check fewer, so the depth is the sensor count.
    @check(checks[1..], readings, part, edit answer, edit schedule)
    proof ends_go_on(
      seen,
      whole,
      checks,
      end,
      source.period.value,
      single(part),
      old answer,
      earlier,
      answer,
    )
    end += source.period.value
  }

  proof ends_finish(seen, whole, checks, end, old answer, answer)
}

// How far it is from `value` up to the end of some window, which may be many periods away.
inline fn Source.distance_to_an_end(self, readings: [Int], value: Place) -> Natural {
  proved require @can_read(readings)

  claim (result - (@end(readings) - value)) % @period.value == 0
  claim never panics

  var reading = readings[@index]
  if not (-max_magnitude <= reading <= max_magnitude) { reading %= @period.value }

  reading + @lead - value
}

// Where the first window ends that doesn't end below `value`.
inline fn Source.next_end(self, readings: [Int], value: Place) -> Int {
  proved require @can_read(readings)

  claim result == value + @to_end(readings, value)
  claim never panics

  distance = @distance_to_an_end(readings, value)
  proof multiples.same_remainder(distance, @end(readings) - value, @period.value)
  value + @period.divide(distance).1
}

// Each stride changes where the sensor's window ends, seen from ours, by a multiple of the spacing.
// This returns the first such place that isn't below `value`, and the strides that put it there.
inline fn Join.next_end(self, readings: [Int], value: Place) -> (Int, Int) {
  proved require @is_exact() and @source.can_read(readings)

  claim value <= result.0 < value + @spacing.value and @lines_up(readings, result.0, result.1)
  claim never panics

  distance = @source.distance_to_an_end(readings, value)
  (spacings, rest) = @spacing.divide(distance)
  (value + rest, @inverse.times(spacings))
}

// The part of `window` that's also in the sensor's window that ends at `end`.
inline fn overlap(window: Range, source: Source, end: Int) -> Range {
  intersection(window, Range { low: end - source.width, high: end })
}

inline fn moved_up(window: Range, distance: Int) -> Range {
  Range { low: window.low + distance, high: window.high + distance }
}
