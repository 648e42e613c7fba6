// Finds the greatest of the values that were added on days close to a given one. The work doesn't
// grow with the number of values, so a span can be cut on any number of days.
import ./dates { Date, Days, day_count }

// Each day has a slot, and the one after them is for no date.
const undated = day_count
const slot_count = day_count + 1
type Slot = Int where 0 <= it < slot_count

// This is about the square root of slot_count, so a search reads at most some 600 values.
const block_size = 192
const block_count = slot_count.ceil_div(block_size)

pub data Dated<T> { date: Date?, value: T }

pub type Peaks<T: Ordered + Plain> {
  by_slot: List<T?>,
  by_block: List<T?>,
  overall: T?,
  pub readonly added: ProofOnly<List<Dated<T>>>,
} where by_slot.size == slot_count and by_block.size == block_count
  claim every slot in 0..slot_count { is_peak(@by_slot[slot], @added, slot, slot + 1) }
  claim every block in 0..block_count {
    is_peak(@by_block[block], @added, block * block_size, (block + 1) * block_size)
  }

  claim is_peak(@overall, @added, 0, slot_count)

pub fn empty<T: Ordered + Plain>() -> Peaks<T> {
  claim result.added == []

  Peaks {
    by_slot: List<T?>.filled(slot_count, none),
    by_block: List<T?>.filled(block_count, none),
    overall: none,
    added: proof_only([]),
  }
}

pub fn Peaks.add(edit self, date: Date?, value: T) {
  claim @added == old @added + [Dated { date, value }]

  slot = slot_of(date)
  @by_slot[slot] = greater(@by_slot[slot], value)
  @by_block[slot / block_size] = greater(@by_block[slot / block_size], value)
  @overall = greater(@overall, value)
  @added = proof_only(@added + [Dated { date, value }])
}

// Returns the greatest value whose date isn't known to be `gap` days or more from `date`.
pub fn Peaks.greatest_near(self, date: Date?, gap: Days?) -> T? {
  claim every item in @added {
    if not dates.are_apart(item.date, date, gap) { result is some(peak) and item.value <= peak }
  }

  claim if result is some(peak) {
    any item in @added {
      not dates.are_apart(item.date, date, gap) and item.value == peak
    }
  }

  day = date?.day else return @overall
  days = gap else return @overall
  start = day - min(days - 1, day)
  end = day + min(days, day_count - day)
  greater(@greatest_in(start, end), @by_slot[undated])
}

fn Peaks.greatest_in(self, start: Slot, end: Slot) -> T? {
  claim is_peak(result, @added, start, end)

  var peak: T? = none, slot: Int = start
  while slot < end {
    invariant start <= slot <= max(start, end) and is_peak(peak, @added, start, slot)

    if slot % block_size == 0 and slot + block_size <= end {
      peak = greater(peak, @by_block[slot / block_size])
      slot += block_size
    } else {
      peak = greater(peak, @by_slot[slot])
      slot += 1
    }
  }

  peak
}

fn slot_of(date: Date?) -> Slot { date?.day else undated }

fn greater<T: Ordered + Plain>(a: T?, b: T?) -> T? {
  first = a else return b
  second = b else return a
  if first < second { b } else { a }
}

// Whether `peak` is the greatest value in the slots from `start` up to `end`, or none if they're
// empty.
spec fn is_peak<T: Ordered + Plain>(peak: T?, added: [Dated<T>], start: Int, end: Int) -> Bool {
  (every item in added {
    if start <= slot_of(item.date) < end { peak is some(value) and item.value <= value }
  })
    and (peak is none
      or any item in added { start <= slot_of(item.date) < end and peak == item.value })
}
