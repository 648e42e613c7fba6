import ./words { Words }

fn crop_of(fields: Str, tolerance: Tolerance = 0.5) -> Crop {
  var line = Words("A1 0-50m {fields}")
  reconcile(notation.read_entry(edit line).figures, tolerance)
}

fn reason_for(fields: Str) -> Text {
  _ = crop_of(fields) catch Mismatch(mismatch) { return mismatch.reason(0.5) }
  "accepted"
}

fn worked_out(weight: Kg) -> Amount { Amount { weight, is_weighed: false } }

expect crop_of("wet 100kg") == Crop { wet: weighed(100), drained: none }
expect crop_of("drained 80kg") == Crop { wet: none, drained: weighed(80) }

test "a loss is measured against the weight that it names, up to the tolerance exactly" {
  (basis, actual) = each(("wet", 20), ("drained", 25))
  fields = "wet 100kg drained 80kg loss"
  both = Crop { wet: weighed(100), drained: weighed(80) }
  expect crop_of("{fields} {actual}% of {basis}", 0) == both
  expect crop_of("{fields} {actual}.5% of {basis}") == both
  expect crop_of("{fields} {actual - 1}.5% of {basis}") == both
  expect crop_of("{fields} {actual}.501% of {basis}") fails :loss_disagrees(_, _, _)
  expect crop_of("{fields} {actual - 1}.499% of {basis}") fails :loss_disagrees(_, _, _)
}

test "a missing weight is worked out from the loss" {
  loss = each("loss 20% of wet", "loss 25% of drained")
  expect crop_of("wet 100kg {loss}") == Crop { wet: weighed(100), drained: worked_out(80) }
  expect crop_of("drained 80kg {loss}") == Crop { wet: worked_out(100), drained: weighed(80) }
}

expect crop_of("wet 100kg loss 200% of drained").drained == worked_out(33.333)
expect crop_of("wet 0.003kg loss 50% of wet").drained == worked_out(0.002)
expect crop_of("drained 0.001kg loss 50% of drained").wet == worked_out(0.002)
expect crop_of("wet 0.001kg loss 99% of wet").drained == worked_out(0)

test "spoilage is a part of the weight that it names, and of no other" {
  of_wet = crop_of("wet 100kg drained 80kg spoiled 10% of wet")
  expect (of_wet.wet?.spoiled, of_wet.drained?.spoiled) == (10, 0)
  of_drained = crop_of("wet 100kg loss 20% of wet spoiled 10% of drained")
  expect (of_drained.wet?.spoiled, of_drained.drained?.spoiled) == (0, 8)
  expect crop_of("wet 100kg spoiled 100% of wet").wet?.spoiled == 100
}

test "an entry is paid on the weight that its spoilage names, or else drained, or else wet" {
  (fields, basis) = each(
    ("wet 100kg", Basis.wet),
    ("drained 80kg", Basis.drained),
    ("wet 100kg drained 80kg", Basis.drained),
    ("wet 100kg loss 20% of wet", Basis.drained),
    ("wet 0.001kg loss 99% of wet", Basis.drained),
    ("wet 100kg drained 80kg spoiled 10% of drained", Basis.drained),
    ("wet 100kg drained 80kg spoiled 10% of wet", Basis.wet),
    ("drained 80kg loss 20% of wet spoiled 0% of wet", Basis.wet),
    ("wet 2kg drained 1kg spoiled 0.001% of wet", Basis.wet),
  )

  expect crop_of(fields).pay_basis() == basis
}

test "figures that can't be right are refused with a reason" {
  (fields, reason) = each(
    ("loss 5% of wet", "the entry needs a wet weight, a drained weight or both"),
    ("wet 180kg drained 180.001kg", "the drained weight is more than the wet weight"),
    ("drained 80kg loss 100% of wet", "a loss has to be less than 100% of wet"),
    ("wet 80kg spoiled 100.001% of wet", "no more than 100% can be spoiled"),
    (
      "wet 80kg spoiled 5% of drained",
      "this is a share of the drained weight, but the entry gives neither that nor a loss",
    ),
    (
      "wet 90kg drained 60kg loss 10% of wet",
      "the loss is given as 10% of wet, but the weights make it 33.333%",
    ),
    (
      "wet 100kg drained 80kg loss 25% of wet",
      `the loss is given as 25% of wet, but the weights make it 20%; was "of drained" meant?`,
    ),
    (
      "wet 9000000000000t drained 0.001kg loss 1% of drained",
      "the loss is given as 1% of drained, but the weights make it an enormous share",
    ),
    (
      "drained 9000000000000t loss 50% of wet",
      "the figures are too large to work out the other weight",
    ),
  )

  expect reason_for(fields) == reason
}

// The true loss is 20.5004%.
expect reason_for("wet 1239kg drained 985kg loss 20% of wet")
  == "the loss is given as 20% of wet, but the weights make it just over 20.5%"

// A loss of 100% of wet is always refused, so it's no use as a suggestion.
expect reason_for("wet 400kg drained 1kg loss 100% of drained")
  == "the loss is given as 100% of drained, but the weights make it 39900%"

type Load = Int where 1 <= it <= 3000
type Nudge = Int where -1 <= it <= 1

// The stated loss is at the edge of the tolerance, where rounding matters.
test "a reason shows a loss that's outside the tolerance" (
  drained: Load,
  lost: Load,
  nudge: Nudge,
) {
  tolerance: Tolerance = each(0, 0.5)
  wet = drained + lost
  (basis, base) = each(("wet", wet), ("drained", drained))
  stated = 100_000 * lost / base + nudge + each(-1, 1) * tolerance.units
  if stated < 0 { return }
  fields = "wet {wet}kg drained {drained}kg loss {Percent.units(stated)}% of {basis}"
  _ = crop_of(fields, tolerance) catch Mismatch(mismatch) {
    if mismatch is :lost_everything { return }
    (_, some(rest)) = mismatch.reason(tolerance).cut_text("make it ") else panic("no figure")
    (wording, figure) = " {rest.cut('%').0}".cut_last(' ')
    shown = units.read_number<Percent>(figure else panic("no figure")).units
    match wording.trim() {
      "just over" => expect shown == stated + tolerance.units and 100_000 * lost > shown * base
      "just under" => expect shown == stated - tolerance.units and 100_000 * lost < shown * base
      else => expect (shown - stated).abs() > tolerance.units
    }

    expect 2 * (100_000 * lost - shown * base).abs() <= base
    return
  }
}

test "the other weight is suggested exactly when that mends the entry" (drained: Load, lost: Load) {
  (basis, other, base) = each(("wet", "drained", drained), ("drained", "wet", drained + lost))
  percent = 100 * lost / base + each(0, 1)
  fields = "wet {drained + lost}kg drained {drained}kg loss {percent}% of"
  reason = reason_for("{fields} {basis}")
  if not reason.starts_with("the loss is given") { return }
  expect reason.ends_with("meant?") == (reason_for("{fields} {other}") == "accepted")
}

test "any figures are accepted or explained" (figures: Figures, tolerance: Tolerance) {
  _ = reconcile(figures, tolerance) catch e {
    expect not e.reason(tolerance).is_empty()
    return
  }
}
