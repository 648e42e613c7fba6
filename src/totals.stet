// Adds up entries by rope and by boat, on one basis at a time.
import ./names { Name }
import ./reconcile { Amount }
import ./tally { Entry }
import ./units { Basis, Kg, Metres }

// Covers the `entries` that have a weight on one basis, `out_of` those that were offered.
// `worked_out` and `spoiled` are parts of `weight`.
pub data Total {
  entries: Int = 0,
  out_of: Int,
  length: Metres = 0,
  weight: Kg = 0,
  worked_out: Kg = 0,
  spoiled: Kg = 0,
}

pub type Grouping = rope | boat
pub data Group { name: Name, entries: List<Entry> }

pub data TooLarge {}

pub fn total(entries: [Entry], basis: Basis) -> Total {
  // A wet total is the sum of the wet figures and nothing else, and likewise a drained one.
  claim if succeeds and basis is :wet { is_sum(result, entries.map(entry => entry.crop.wet)) }
  claim if succeeds and basis is :drained {
    is_sum(result, entries.map(entry => entry.crop.drained))
  }

  var sum = Total { out_of: entries.size }
  for entry in entries {
    amount = match basis {
      :wet => entry.crop.wet
      :drained => entry.crop.drained
    }

    if amount is some(known) { sum.add(known, entry.span.end - entry.span.start) }
  }

  sum
}

spec fn is_sum(sum: Total, amounts: [Amount?]) -> Bool {
  sum.entries == amounts.count(amount => amount is not none)
    and sum.weight.units == amounts.sum(amount => amount?.weight.units else 0)
    and sum.spoiled.units == amounts.sum(amount => amount?.spoiled.units else 0)
}

fn Total.add(edit self, amount: Amount, length: Metres) {
  @entries += 1
  @length = @length.checked_add(length) else fail TooLarge {}
  @weight = @weight.checked_add(amount.weight) else fail TooLarge {}

  // These can't overflow, since they're no more than the weight.
  if not amount.is_weighed { @worked_out += amount.weight }
  @spoiled += amount.spoiled
}

// Returns a group for each rope or each boat, in order of name.
pub fn groups(entries: [Entry], grouping: Grouping) -> List<Group> {
  var all = List<Group>()
  for members in entries.group_by(entry => grouping.name_in(entry).key).values() {
    all.push(Group { name: grouping.name_in(members[0]), entries: members })
  }

  all.sorted_by(group => (natural_order(group.name.key), group.name.key[..]))
}

fn Grouping.name_in(self, entry: Entry) -> Name {
  match self {
    :rope => entry.rope
    :boat => entry.boat
  }
}

// A sort key that puts A2 before A10, by comparing runs of digits by their length first.
fn natural_order(name: Str) -> List<(Int, List<u8>)> {
  var runs = List<(Int, List<u8>)>()
  for run in name.bytes.chunks_by(byte => byte.is_digit()) {
    runs.push((if run[0].is_digit() { run.size } else { 0 }, copy run))
  }

  runs
}
