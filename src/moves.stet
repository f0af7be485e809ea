// Random changes to a board. Each is kept if it gains at the current prices, and otherwise by a
// chance that's smaller the more it loses, and the lower the temperature is.
import random
import ./board { Board, Stint }
import ./patterns { slots, slots_per_day, slots_touched }
import ./policy { Shift }
import ./prices { Prices }
import ./clock

// A shift and its breaks, in slots. A break's `bits` has one set for each slot that it touches.
data Kind { length: Int, starts: List<Int>, pauses: List<Pause> }
data Pause { earliest: Int, choices: Int, bits: u64 }

// What a person had on a day, before a change that may be undone.
data Undo { person: Int, day: Int, stint: Stint? }

pub type Search {
  pub board: Board,
  pub prices: Prices,
  pub temperature: F64 = 0.0,
  kinds: List<Kind>,
  undos: List<Undo> = [],
  rng: random.Rng = random.new(0),  // A fixed seed, so that the same files give the same roster.
}

pub fn Search.new(take board: Board, shifts: [Shift], take prices: Prices) -> Search {
  kinds = shifts.map(shift => Kind {
    length: slots(shift.length),
    starts: List
      .filled_by(slots_per_day, slot => Int(slot))
      .filter(slot => shift.may_start_at(slot * clock.half_hour)),
    pauses: shift.breaks.map(pause => Pause {
      earliest: slots(pause.after.first),
      choices: slots(pause.after.last) - slots(pause.after.first) + 1,
      bits: (1 << slots_touched(pause)) - 1,
    }),
  })

  Search { board, prices, kinds }
}

// Tries one change.
pub fn Search.step(edit self) {
  person = @below(@board.people())
  choice = @below(@board.useful_days.size)
  day = @board.useful_days[choice]
  if @board.shifts_of(person).is_empty() { return }
  if @board.is_promised(person, day) { return @move_breaks(person, day) }
  match @below(20) {
    0..=3 => @trade(person, day)
    4..=6 => @rebuild(person, day)
    else => if @board.stint(person, day) is some(stint) {
      @alter(person, day, stint)
    } else {
      @add(person, day)
    }
  }
}

fn Search.move_breaks(edit self, person: Int, day: Int) {
  stint = @board.stint(person, day) else panic("a promised shift stays")
  @replace(person, day, stint, day, stint.shift, stint.start)
}

fn Search.add(edit self, person: Int, day: Int) {
  shift = @any_shift(person)
  if not @board.is_free_for(person, day, shift, @kinds[shift].length) { return }
  stint = @with_breaks(day, shift, @any_start(shift), 0)
  if @accepts(@gain(day, stint, 0)) and @board.can_take(person, day, stint) {
    @board.give(person, day, stint)
  }
}

// Drops a stint, or changes its breaks, its start, its shift or its day.
fn Search.alter(edit self, person: Int, day: Int, stint: Stint) {
  var new_day = day, shift = stint.shift, start = stint.start
  match @below(16) {
    0 => {
      if @accepts(-@gain(day, stint, stint.on_phones)) { _ = @board.release(person, day) }
      return
    }
    1..=2 => {}  // Only its breaks move.
    3..=7 => start += [-2, -1, -1, 1, 1, 2][@below(6)]
    8..=9 => start = @any_start(shift)
    10..=12 => {
      shift = @any_shift(person)
      same_end = start + stint.length - @kinds[shift].length
      start = [start, same_end, @any_start(shift)][@below(3)]
    }
    else => {
      new_day = @day_near(day) else return
      if @board.stint(person, new_day) is not none { return }
      if @below(2) == 0 { shift = @any_shift(person) }
      start = @any_start(shift)
    }
  }

  if @kinds[shift].starts.has(start) { @replace(person, day, stint, new_day, shift, start) }
}

// Most changes are turned down, so this leaves the board alone until one is accepted.
fn Search.replace(
  edit self,
  person: Int,
  day: Int,
  stint: Stint,
  new_day: Int,
  shift: Int,
  start: Int,
) {
  from = day * slots_per_day + stint.start
  to = new_day * slots_per_day + start
  covered = shifted(stint.on_phones, from - to)
  other = @with_breaks(new_day, shift, start, covered)
  if other == stint and new_day == day { return }

  won = @worth(to, other.on_phones & ~covered, 0)
  lost = @worth(from, stint.on_phones & ~shifted(other.on_phones, to - from), 1)
  if not @accepts(won - lost - F64(other.length - stint.length)) { return }

  _ = @board.release(person, day)
  if @board.can_take(person, new_day, other) {
    @board.give(person, new_day, other)
  } else {
    @board.give(person, day, stint)
  }
}

// Two people swap what they do on one or two days. That keeps the cover, but can free one of them.
fn Search.trade(edit self, person: Int, day: Int) {
  partner = @below(@board.people())
  if partner == person { return }

  @undos.clear()
  for each in [person, partner] { @clear(each, day) }
  if @below(2) == 0 and @day_near(day) is some(other) and other != day {
    for each in [person, partner] { @clear(each, other) }
  }

  for i in 0..@undos.size {
    had = @undos[i]
    stint = had.stint else continue
    taker = if had.person == person { partner } else { person }
    if not @board.can_take(taker, had.day, stint) { return @undo() }
    @board.give(taker, had.day, stint)
  }
}

// Clears up to three of a person's days, and fills them and some others afresh. That can trade one
// long shift for two short ones, where either change alone would lose too much or break a limit.
fn Search.rebuild(edit self, person: Int, day: Int) {
  @undos.clear()
  var gain = 0.0
  for i in 0..=@below(3) {
    other = if i == 0 { day } else { @day_near(day) else continue }
    stint = @board.stint(person, other) else continue
    if @board.is_promised(person, other) { continue }
    gain -= @gain(other, stint, stint.on_phones)
    @clear(person, other)
  }

  // A cleared day isn't always filled again, or a day off could never move into a run of days.
  cleared = @undos.size
  for i in 0..cleared + 4 {
    other = if i < cleared and @below(4) > 0 { @undos[i].day } else { @day_near(day) else continue }
    (stint, more) = @good_stint(person, other) else continue
    @clear(person, other)
    @board.give(person, other, stint)
    gain += more
  }

  if not @accepts(gain) { @undo() }
}

// Returns the best of three tries at one of a person's shifts, and its gain, unless they all lose.
fn Search.good_stint(edit self, person: Int, day: Int) -> (Stint, F64)? {
  shift = @any_shift(person)
  if not @board.is_free_for(person, day, shift, @kinds[shift].length) { return none }
  var best: Stint? = none, best_gain = -@temperature
  for _ in 0..3 {
    stint = @with_breaks(day, shift, @any_start(shift), 0)
    gain = @gain(day, stint, 0)
    if gain > best_gain and @board.can_take(person, day, stint) {
      best = stint
      best_gain = gain
    }
  }

  (try best, best_gain)
}

// A promised stint stays, so a trade that needs its day is undone.
fn Search.clear(edit self, person: Int, day: Int) {
  if @board.is_promised(person, day) { return }
  stint = @board.release(person, day)
  @undos.push(Undo { person, day, stint })
}

fn Search.undo(edit self) {
  while @undos.pop() is some(had) {
    _ = @board.release(had.person, had.day)
    if had.stint is some(stint) { @board.give(had.person, had.day, stint) }
  }
}

// Makes a stint, with each break where it loses least. A tie is settled at random. `covered` has a
// bit for each of its slots in which the board already counts the person.
fn Search.with_breaks(edit self, day: Int, shift: Int, start: Int, covered: u64) -> Stint {
  first = day * slots_per_day + start
  length = @kinds[shift].length
  var on_phones: u64 = (1 << length) - 1
  for i in 0..@kinds[shift].pauses.size {
    pause = @kinds[shift].pauses[i]
    var best: u64 = 0, least = F64.infinity(), choice = @below(pause.choices)
    for _ in 0..pause.choices {
      bits = pause.bits << (pause.earliest + choice)
      loss = @worth(first, bits & covered, 1) + @worth(first, bits & ~covered, 0)
      if loss < least {
        best = bits
        least = loss
      }

      choice = if choice + 1 == pause.choices { 0 } else { choice + 1 }
    }

    on_phones &= ~best
  }

  Stint { shift, start, length, on_phones }
}

// Returns what a stint is worth, less its cost. `covered` is as above.
fn Search.gain(self, day: Int, stint: Stint, covered: u64) -> F64 {
  first = day * slots_per_day + stint.start
  @worth(first, stint.on_phones & covered, 1)
    + @worth(first, stint.on_phones & ~covered, 0)
    - F64(stint.length)
}

// Returns the worth of an agent in the slots that `bits` has, counting from `first`. `counted` is 1
// if the board already counts that agent there, and 0 if not.
inline fn Search.worth(self, first: Int, bits: u64, counted: Int) -> F64 {
  var sum = 0.0, rest = bits
  while rest != 0 {
    slot = first + rest.trailing_zeros()
    sum += @prices.worth(slot, @board.lack[slot] + counted)
    rest &= rest - 1
  }

  sum
}

// Moves bits up or down, and drops those that fall off either end.
fn shifted(bits: u64, up: Int) -> u64 {
  if up.abs() >= 64 { 0 } else if up >= 0 { bits <<% up } else { bits >> -up }
}

// A loss of 15 times the temperature has too small a chance to be worth a draw.
fn Search.accepts(edit self, gain: F64) -> Bool {
  gain >= 0.0 or (gain > -15.0 * @temperature and @rng.float() < (gain / @temperature).exp())
}

fn Search.any_shift(edit self, person: Int) -> Int {
  choice = @below(@board.shifts_of(person).size)
  @board.shifts_of(person)[choice]
}

fn Search.any_start(edit self, shift: Int) -> Int {
  choice = @below(@kinds[shift].starts.size)
  @kinds[shift].starts[choice]
}

// Picks one of the days that could be in this day's week, or none if it's off the board.
fn Search.day_near(edit self, day: Int) -> Int? {
  other = day + @below(13) - 6
  if 0 <= other < @board.day_count() { other } else { none }
}

// This is quicker than Rng.below, and as even as a search needs.
inline fn Search.below(edit self, count: Int) -> Int { Int(@rng.next().mul_high(u64(count))) }
