// Keeps entries whose spans overlap out of the totals.
import ./tally { Entry }

// `other` is one of the entries that `entry` overlaps.
pub data Overlap { entry: Entry, other: Entry }

// Both lists are in order of rope, and then of distance along it.
pub data Harvest { counted: List<Entry>, held_out: List<Overlap> }

// Spans that only touch share no rope.
spec fn share_rope(a: Entry, b: Entry) -> Bool {
  a.rope.key == b.rope.key and max(a.span.start, b.span.start) < min(a.span.end, b.span.end)
}

spec fn sharers(entries: [Entry], entry: Entry) -> Int {
  entries.count(other => share_rope(entry, other))
}

// There's no telling which of two overlapping entries is right, so both are held out.
pub fn separate(take entries: List<Entry>) -> Harvest {
  // No stretch of rope is counted twice.
  claim every i in 0..result.counted.size {
    every j in 0..i { not share_rope(result.counted[i], result.counted[j]) }
  }

  // Each entry is either counted or held out, once.
  claim is_permutation(result.counted + result.held_out.map(held => held.entry), old entries)

  // An entry is held out exactly when it shares rope with more entries than just itself.
  claim every entry in result.counted { sharers(old entries, entry) == 1 }
  claim every held in result.held_out { sharers(old entries, held.entry) > 1 }

  // The entry that it's listed with is a real one, which it does overlap.
  claim every held in result.held_out {
    (old entries).has(held.other) and share_rope(held.entry, held.other)
  }

  // It's never the entry itself. An exact copy will do, as when a file is named twice.
  claim every held in result.held_out {
    held.other != held.entry or (old entries).count(entry => entry == held.entry) > 1
  }

  entries.sort_by(entry => (entry.rope.key[..], entry.span.start))
  partners = find_partners(entries)
  var counted = List<Entry>(), held_out = List<Overlap>()
  for index, entry in entries {
    invariant is_permutation(counted + held_out.map(held => held.entry), entries[..index])
    invariant every done in counted {
      every later in index..entries.size { not share_rope(done, entries[later]) }
    }

    invariant every i in 0..counted.size {
      every j in 0..i { not share_rope(counted[i], counted[j]) }
    }

    match partners[index] {
      some(partner) => held_out.push(Overlap { entry, other: entries[partner] })
      none => counted.push(entry)
    }
  }

  Harvest { counted, held_out }
}

spec fn is_in_order(a: Entry, b: Entry) -> Bool {
  a.rope.key < b.rope.key or (a.rope.key == b.rope.key and a.span.start <= b.span.start)
}

// Returns, for each entry, the index of one that it overlaps. Naming just one keeps the work and
// the report in proportion to the input, even if every entry overlaps every other.
fn find_partners(entries: [Entry]) -> List<Size?> {
  proved require every i in 0..entries.size {
    every j in 0..i { is_in_order(entries[j], entries[i]) }
  }

  // An entry has a partner exactly when it overlaps some other entry.
  claim result.size == entries.size
  claim every i in 0..entries.size {
    match result[i] {
      some(j) => j < entries.size and j != i and share_rope(entries[i], entries[j])
      none => every j in 0..entries.size { j == i or not share_rope(entries[i], entries[j]) }
    }
  }

  if entries.is_empty() { return [] }
  var partners = List<Size?>.filled(entries.size, none)
  var furthest: Size = 0  // The entry that reaches furthest along the current rope.
  for at in 1..entries.size {
    invariant furthest < at and partners.size == entries.size
    invariant entries[furthest].rope.key == entries[at - 1].rope.key
    invariant every i in 0..at {
      if entries[i].rope.key == entries[furthest].rope.key {
        entries[i].span.end <= entries[furthest].span.end
      }
    }

    invariant every i in 0..entries.size {
      if partners[i] is some(j) {
        i < at and j < at and j != i and share_rope(entries[i], entries[j])
      }
    }

    invariant every i in 0..at {
      every j in 0..at {
        if partners[i] is none and j != i { not share_rope(entries[i], entries[j]) }
      }
    }

    entry = entries[at]
    is_same_rope = entry.rope.key == entries[furthest].rope.key
    if is_same_rope and entry.span.start < entries[furthest].span.end {
      partners[at] = furthest
      if partners[furthest] is none { partners[furthest] = at }
    }

    if not is_same_rope or entry.span.end > entries[furthest].span.end { furthest = at }
  }

  partners
}
