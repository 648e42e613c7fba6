import ./tally { Tally }

fn entries_in(text: Str) -> List<Entry> {
  var tally = Tally {}
  tally.add_file("f", text, 0)
  expect tally.refusals.is_empty()
  tally.entries
}

const mixed = """
  boat Tern
  rope A10 0-10m wet 100kg spoiled 10% of wet
  date 2099-12-31
  rope A2 0-20m drained 7kg
  boat Skua
  date 2000-01-01
  rope a10 10-50m wet 1000kg loss 20% of wet spoiled 5% of drained
  boat TERN
  rope B1 0-5m wet 4kg drained 3kg
  """

fn outline(grouping: Grouping) -> List<Text> {
  breakdown(entries_in(mixed), grouping).rows.map(row => "{row.label}: {row.totals.wet.out_of}")
}

expect outline(:rope) == ["A2: 1", "A10: 2", "B1: 1"]
expect outline(:boat) == ["Skua: 1", "Tern: 3"]
expect outline(:date) == ["2000-01-01: 2", "2099-12-31: 1", "Undated: 1"]
expect total([], :wet) == Total { out_of: 0 }

test "each basis is added up by itself" {
  entries = entries_in(mixed)
  expect total(entries, :wet) == Total {
    entries: 3,
    out_of: 4,
    length: 55,
    weight: 1104,
    worked_out: 0,
    spoiled: 10,
    paid_entries: 1,
    payable: 90,
  }

  expect total(entries, :drained) == Total {
    entries: 3,
    out_of: 4,
    length: 65,
    weight: 810,
    worked_out: 800,
    spoiled: 40,
    paid_entries: 3,
    payable: 770,
  }
}

test "a total that doesn't fit is a failure" {
  figures = each("0-1m wet 9000000000000t", "0-9000000000000000m wet 1kg")
  expect total(entries_in("boat Tern\nrope A {figures}\nrope B {figures}"), :wet) fails TooLarge {}
}

test "a mark that counts for nothing doesn't move a row, however the name is first spelled" {
  (rope, boat) = each(("NW1", "OBrien"), ("N-W1", "O'Brien"))
  entries = entries_in("boat {boat}\nrope {rope} 0-5m wet 4kg\nboat Oak\nrope NE1 0-5m wet 4kg")
  expect breakdown(entries, :rope).rows.map(row => row.label.text()) == ["NE1", rope]
  expect breakdown(entries, :boat).rows.map(row => row.label.text()) == ["Oak", boat]
}
