// Keeps entries whose spans overlap out of the totals.
import ./dates { Days }
import ./peaks
import ./tally { Entry }
import ./units { Metres }

// `other` is one of the entries that `entry` overlaps.
pub data Overlap { entry: Entry, other: Entry }

// Both lists are in order of rope, and then of distance along it.
pub data Harvest { counted: List<Entry>, held_out: List<Overlap> }

// Spans that only touch share no rope.
spec fn share_rope(a: Entry, b: Entry) -> Bool {
  a.rope.key == b.rope.key and max(a.span.start, b.span.start) < min(a.span.end, b.span.end)
}

// Cuts of the same stretch overlap, unless it's known to have had time to regrow between them.
pub spec fn overlap(a: Entry, b: Entry, regrowth: Days?) -> Bool {
  share_rope(a, b) and not dates.are_apart(a.date, b.date, regrowth)
}

spec fn sharers(entries: [Entry], entry: Entry, regrowth: Days?) -> Int {
  entries.count(other => overlap(entry, other, regrowth))
}

// There's no telling which of two overlapping entries is right, so both are held out.
pub fn separate(take entries: List<Entry>, regrowth: Days?) -> Harvest {
  // No stretch of rope is counted twice within the regrowth time.
  claim every i in 0..result.counted.size {
    every j in 0..i { not overlap(result.counted[i], result.counted[j], regrowth) }
  }

  // Each entry is either counted or held out, once.
  claim is_permutation(result.counted + result.held_out.map(held => held.entry), old entries)

  // An entry is held out exactly when it overlaps more entries than just itself.
  claim every entry in result.counted { sharers(old entries, entry, regrowth) == 1 }
  claim every held in result.held_out { sharers(old entries, held.entry, regrowth) > 1 }

  // The entry that it's listed with is a real one, which it does overlap.
  claim every held in result.held_out {
    (old entries).has(held.other) and overlap(held.entry, held.other, regrowth)
  }

  // It's never the entry itself. An exact copy will do, as when a file is named twice.
  claim every held in result.held_out {
    held.other != held.entry or (old entries).count(entry => entry == held.entry) > 1
  }

  entries.sort_by(entry => (entry.rope.key[..], entry.span.start))
  partners = find_partners(entries, regrowth)
  var counted = List<Entry>(), held_out = List<Overlap>()
  for index, entry in entries {
    invariant is_permutation(counted + held_out.map(held => held.entry), entries[..index])

    // What's counted so far overlaps nothing that's still to come, and so stays apart.
    invariant every done in counted {
      every later in index..entries.size { not overlap(done, entries[later], regrowth) }
    }

    // So no two of those that have been counted overlap.
    invariant every i in 0..counted.size {
      every j in 0..i { not overlap(counted[i], counted[j], regrowth) }
    }

    match partners[index] {
      some(partner) => held_out.push(Overlap { entry, other: entries[partner] })
      none => counted.push(entry)
    }
  }

  Harvest { counted, held_out }
}

spec fn is_in_order(a: Entry, b: Entry) -> Bool {
  a.rope.key < b.rope.key or (a.rope.key == b.rope.key and a.span.start <= b.span.start)
}

spec fn are_in_order(entries: [Entry]) -> Bool {
  every i in 0..entries.size {
    every j in 0..i { is_in_order(entries[j], entries[i]) }
  }
}

// Whether `partner` is an entry from `start` up to `end` that overlaps the one at `at`, or is none
// because there's no such entry.
spec fn is_partner(
  partner: Size?,
  entries: [Entry],
  at: Int,
  start: Int,
  end: Int,
  regrowth: Days?,
) -> Bool {
  entry = entries.get(at) else return false
  match partner {
    some(j) =>
      start <= j < end and j < entries.size and j != at and overlap(entry, entries[j], regrowth)
    none => every j in 0..entries.size {
      if start <= j < end and j != at { not overlap(entry, entries[j], regrowth) }
    }
  }
}

// Returns, for each entry, the index of one that it overlaps. Naming just one keeps the work and
// the report in proportion to the input, even if every entry overlaps every other.
fn find_partners(entries: [Entry], regrowth: Days?) -> List<Size?> {
  proved require are_in_order(entries)

  // An entry has a partner exactly when it overlaps some other entry.
  claim result.size == entries.size
  claim every i in 0..entries.size { is_partner(result[i], entries, i, 0, entries.size, regrowth) }

  earlier = earlier_partners(entries, regrowth)
  later = later_partners(entries, regrowth)
  List.filled_by(entries.size, at => earlier[at] else later[at])
}

// How far an entry reaches. `rope` is the index of its rope's first entry, so the current rope's
// are the greatest. The entry's own index is negated, so that the first of equals wins.
data Reach { rope: Size, end: Metres, negated_index: Int }

Reach is Ordered

// If any earlier entry that's near in time overlaps, so does the one that reaches furthest.
fn earlier_partners(entries: [Entry], regrowth: Days?) -> List<Size?> {
  proved require are_in_order(entries)
  claim result.size == entries.size
  claim every i in 0..entries.size { is_partner(result[i], entries, i, 0, i, regrowth) }

  var partners = List<Size?>.filled(entries.size, none), seen = peaks.empty<Reach>(), rope: Size = 0
  for at, entry in entries {
    invariant rope <= at and partners.size == entries.size and seen.added.size == at
    invariant every i in 0..at {
      seen.added[i].date == entries[i].date
        and seen.added[i].value.end == entries[i].span.end
        and seen.added[i].value.negated_index == -i
        and seen.added[i].value.rope <= rope
        and (seen.added[i].value.rope == rope) == (rope <= i)
    }

    invariant every i in 0..at {
      (rope <= i) == (entries[i].rope.key == entries[rope].rope.key)
    }

    // A partner, once it's found or ruled out, is never looked at again.
    invariant every i in 0..at { is_partner(partners[i], entries, i, 0, i, regrowth) }

    if entry.rope.key != entries[rope].rope.key { rope = at }
    partners[at] = if seen.greatest_near(entry.date, regrowth) is some(furthest)
        and furthest.rope == rope
        and entry.span.start < furthest.end {
      -furthest.negated_index
    } else {
      none
    }

    seen.add(entry.date, Reach { rope, end: entry.span.end, negated_index: -at })
  }

  partners
}

// If any later entry that's near in time overlaps, so does the first of them.
fn later_partners(entries: [Entry], regrowth: Days?) -> List<Size?> {
  proved require are_in_order(entries)
  claim result.size == entries.size
  claim every i in 0..entries.size { is_partner(result[i], entries, i, i, entries.size, regrowth) }

  var partners = List<Size?>.filled(entries.size, none), seen = peaks.empty<Int>()
  for at, entry in reverse entries {
    invariant partners.size == entries.size and seen.added.size == entries.size - at
    invariant every i in at..entries.size {
      seen.added[entries.size - 1 - i] == peaks.Dated { date: entries[i].date, value: -i }
    }

    invariant every i in at..entries.size {
      is_partner(partners[i], entries, i, i, entries.size, regrowth)
    }

    next = seen.greatest_near(entry.date, regrowth).map(negated_index => Size(-negated_index))
    is_overlap = next is some(other)
      and entries[other].rope.key == entry.rope.key
      and entries[other].span.start < entry.span.end
    partners[at] = if is_overlap { next } else { none }
    seen.add(entry.date, -at)
  }

  partners
}
