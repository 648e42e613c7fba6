// Checks an entry's weights and percentages against each other, and works out what it yielded.
import ./notation { Field, Figures, Share, Weight }
import ./units { Basis, Kg, Percent }

// 100%, in the thousandths that a Percent counts.
const whole = 100_000

// In percentage points, of whichever weight the loss names.
pub type Tolerance = Percent where it >= 0

// A weight that wasn't weighed was worked out from the other one and the loss. `spoiled` is a part
// of `weight`.
pub data Amount { weight: Kg, is_weighed: Bool, spoiled: Kg = 0 } where 0 <= spoiled <= weight

// `spoiled_of` is the weight that the entry gives spoilage of, even if that comes to nothing. That
// weight is known, and the other has no spoilage.
pub data Crop { wet: Amount?, drained: Amount?, spoiled_of: Basis? = none }
  where (wet is not none or drained is not none)
    and (spoiled_of == :wet or (wet?.spoiled else 0) == 0)
    and (spoiled_of == :drained or (drained?.spoiled else 0) == 0)
    and (spoiled_of != :wet or wet is not none)
    and (spoiled_of != :drained or drained is not none)

// The one weight that an entry is paid on.
pub fn Crop.pay_basis(self) -> Basis {
  @spoiled_of else if @drained is none { :wet } else { :drained }
}

pub type Mismatch =
  | no_weight
  | gained_weight
  | lost_everything
  | loss_disagrees(wet: Weight, drained: Weight, loss: Share)
  | too_large
  | spoiled_over_whole
  | spoiled_of_unknown(Basis)

pub fn reconcile(figures: Figures, tolerance: Tolerance) -> Crop {
  // Weights that disagree with the stated loss are refused, and those that agree aren't refused for
  // disagreeing.
  claim if disagrees(figures, tolerance) { fails }
  claim if fails :loss_disagrees(_, _, _) { disagrees(figures, tolerance) }

  // Every sound entry is accepted, and no other.
  claim succeeds == is_sound(figures, tolerance)

  // A weight that was written is kept exactly, on its own side, and no other passes for weighed.
  claim if succeeds {
    keeps(result.wet, figures.wet) and keeps(result.drained, figures.drained)
  }

  // A weight that wasn't written is worked out exactly when there's a loss. It's the nearest gram,
  // with halves up, to the weight that would make that loss true.
  claim if succeeds and figures.loss is none {
    (result.wet is none) == (figures.wet is none)
      and (result.drained is none) == (figures.drained is none)
  }

  claim if succeeds and figures.loss is some(loss) {
    result.wet is some(wet)
      and result.drained is some(drained)
      and (wet.is_weighed or is_nearest_wet(wet.weight.units, drained.weight.units, loss))
      and (drained.is_weighed or is_nearest_drained(wet.weight.units, drained.weight.units, loss))
  }

  // Draining never adds weight, even to a figure that was worked out.
  claim if succeeds and result.wet is some(wet) and result.drained is some(drained) {
    drained.weight <= wet.weight
  }

  // Spoilage is taken from the weight that it names, to the nearest gram, and from no other.
  claim if succeeds {
    is_spoiled_by(result.wet, :wet, figures.spoiled)
      and is_spoiled_by(result.drained, :drained, figures.spoiled)
  }

  claim if succeeds { result.spoiled_of == figures.spoiled?.of }

  crop = weigh(figures, tolerance)
  spoiled = figures.spoiled else return crop
  match spoiled.of {
    :wet => Crop { ..crop, wet: spoil(crop.wet, spoiled), spoiled_of: :wet }
    :drained => Crop { ..crop, drained: spoil(crop.drained, spoiled), spoiled_of: :drained }
  }
}

// The true loss is 100 * (wet - drained) / base percent, which has to be within the tolerance of
// the stated one. Each side is multiplied by the base here, so that nothing is rounded.
spec fn disagrees(figures: Figures, tolerance: Tolerance) -> Bool {
  wet = figures.wet else return false
  drained = figures.drained else return false
  loss = figures.loss else return false
  base = if loss.of is :wet { wet.units } else { drained.units }
  not ((loss.percent.units - tolerance.units) * base
    <= 100_000 * (wet.units - drained.units)
    <= (loss.percent.units + tolerance.units) * base)
}

// Above 0 if these weights lost more than `loss` says, and below 0 if they lost less. It's the
// definition of a loss, with nothing solved for and nothing rounded.
spec fn excess_loss(wet: Int, drained: Int, loss: Share) -> Int {
  100_000 * (wet - drained) - loss.percent.units * if loss.of is :wet { wet } else { drained }
}

// The weight that makes the loss exact is between half a gram less and half a gram more. These two
// count in half grams.
spec fn is_nearest_wet(wet: Int, drained: Int, loss: Share) -> Bool {
  excess_loss(2 * wet - 1, 2 * drained, loss) <= 0 < excess_loss(2 * wet + 1, 2 * drained, loss)
}

spec fn is_nearest_drained(wet: Int, drained: Int, loss: Share) -> Bool {
  excess_loss(2 * wet, 2 * drained + 1, loss) < 0 <= excess_loss(2 * wet, 2 * drained - 1, loss)
}

spec fn is_sound(figures: Figures, tolerance: Tolerance) -> Bool {
  if figures.wet is none and figures.drained is none { return false }
  if figures.wet is some(wet) and figures.drained is some(drained) and drained > wet {
    return false
  }

  if figures.loss is some(loss) and loss.of is :wet and loss.percent >= 100 { return false }
  if disagrees(figures, tolerance) or is_too_large(figures) { return false }
  spoiled = figures.spoiled else return true
  written = if spoiled.of is :wet { figures.wet } else { figures.drained }
  spoiled.percent <= 100 and (written is not none or figures.loss is not none)
}

spec fn is_too_large(figures: Figures) -> Bool {
  loss = figures.loss else return false
  match (figures.wet, figures.drained) {
    (some(wet), none) => overflows(wet, :wet, loss)
    (none, some(drained)) => overflows(drained, :drained, loss)
    else => false
  }
}

// Whether working out the other weight takes 2^63 or more, of grams or of thousandths of a percent.
spec fn overflows(known: Weight, known_basis: Basis, loss: Share) -> Bool {
  100_000 + loss.percent.units >= 1 << 63
    or (known_basis is :drained and excess_loss((1 << 64) - 1, 2 * known.units, loss) <= 0)
}

spec fn keeps(amount: Amount?, written: Weight?) -> Bool {
  match amount {
    some(kept) => if kept.is_weighed { written == kept.weight } else { written is none }
    none => written is none
  }
}

spec fn is_spoiled_by(amount: Amount?, basis: Basis, stated: Share?) -> Bool {
  if stated is some(share) and share.of == basis {
    known = amount else return false
    -50_000 <= 100_000 * known.spoiled.units - share.percent.units * known.weight.units <= 50_000
  } else {
    (amount?.spoiled else 0) == 0
  }
}

fn weigh(figures: Figures, tolerance: Tolerance) -> Crop {
  if figures.loss is some(loss) and loss.of is :wet and loss.percent >= 100 {
    fail Mismatch.lost_everything
  }

  match (figures.wet, figures.drained) {
    (none, none) => fail Mismatch.no_weight
    (some(wet), none) => Crop { wet: weighed(wet), drained: work_out(wet, :wet, figures.loss) }
    (none, some(drained)) => {
      Crop { wet: work_out(drained, :drained, figures.loss), drained: weighed(drained) }
    }
    (some(wet), some(drained)) => {
      if drained > wet { fail Mismatch.gained_weight }
      if figures.loss is some(loss) and not agrees(wet, drained, loss, tolerance) {
        fail Mismatch.loss_disagrees(wet, drained, loss)
      }

      Crop { wet: weighed(wet), drained: weighed(drained) }
    }
  }
}

fn weighed(weight: Weight) -> Amount { Amount { weight, is_weighed: true } }

fn base_of(wet: Weight, drained: Weight, basis: Basis) -> Weight {
  match basis {
    :wet => wet
    :drained => drained
  }
}

fn agrees(wet: Weight, drained: Weight, loss: Share, tolerance: Tolerance) -> Bool {
  base = i128(base_of(wet, drained, loss.of).units)
  gap = i128((wet - drained).units) * whole - base * loss.percent.units
  max(gap, -gap) <= base * tolerance.units
}

// Returns the other weight to the nearest gram, or none if there's no loss to work it out from.
fn work_out(known: Weight, known_basis: Basis, stated_loss: Share?) -> Amount? {
  proved require not (stated_loss is some(loss) and loss.of is :wet and loss.percent >= 100)
  claim fails == (stated_loss is some(loss) and overflows(known, known_basis, loss))
  claim if succeeds and stated_loss is some(loss) {
    result is some(other) and match known_basis {
      :wet => is_nearest_drained(known.units, other.weight.units, loss)
      :drained => is_nearest_wet(other.weight.units, known.units, loss)
    }
  }

  loss = try stated_loss

  // A loss fixes the ratio of wet to drained: 20% of wet is 100 to 80, and of drained 120 to 100.
  (wet_parts, drained_parts) = match loss.of {
    :wet => (whole, whole - loss.percent.units)
    :drained => (loss.percent.units.checked_add(whole) else fail Mismatch.too_large, whole)
  }

  other = match known_basis {
    :wet => known.mul_div(drained_parts, wet_parts, :half_up)
    :drained => known.mul_div(wet_parts, drained_parts, :half_up)
  }

  Amount { weight: other else fail Mismatch.too_large, is_weighed: false }
}

fn spoil(known: Amount?, share: Share) -> Amount {
  amount = known else fail Mismatch.spoiled_of_unknown(share.of)
  if share.percent > 100 { fail Mismatch.spoiled_over_whole }
  spoiled = amount.weight.mul_div(share.percent.units, whole, :half_up) else never
  Amount { ..amount, spoiled }
}

// The field to point at, or none if it's the whole entry that's wrong.
pub fn Mismatch.field(self) -> Field? {
  match self {
    :no_weight => none
    :gained_weight => :drained
    :lost_everything | :loss_disagrees(_, _, _) | :too_large => :loss
    :spoiled_over_whole | :spoiled_of_unknown(_) => :spoiled
  }
}

pub fn Mismatch.reason(self, tolerance: Tolerance) -> Text {
  match self {
    :no_weight => "the entry needs a wet weight, a drained weight or both"
    :gained_weight => "the drained weight is more than the wet weight"
    :lost_everything => "a loss has to be less than 100% of wet"
    :loss_disagrees(wet, drained, loss) => explain_disagreement(wet, drained, loss, tolerance)
    :too_large => "the figures are too large to work out the other weight"
    :spoiled_over_whole => "no more than 100% can be spoiled"
    :spoiled_of_unknown(basis) => {
      "this is a share of the {basis.name} weight, but the entry gives neither that nor a loss"
    }
  }
}

fn explain_disagreement(wet: Weight, drained: Weight, loss: Share, tolerance: Tolerance) -> Text {
  stated = "{units.short(loss.percent)}% of {loss.of.name}"
  actual = true_loss(wet, drained, loss, tolerance)
  reason = "the loss is given as {stated}, but the weights make it {actual}"
  other: Basis = if loss.of is :wet { :drained } else { :wet }
  mended = Figures { wet, drained, loss: Share { ..loss, of: other } }
  _ = weigh(mended, tolerance) catch _ { return reason }
  "{reason}; was \"of {other.name}\" meant?"
}

// Rounding can bring a loss that's outside the tolerance to its very edge, where it would seem to
// agree with the stated one.
fn true_loss(wet: Weight, drained: Weight, stated: Share, tolerance: Tolerance) -> Text {
  base = base_of(wet, drained, stated.of).units
  lost = (wet - drained).units
  rounded = Percent(100).mul_div(lost, base, :half_up) else return "an enormous share"
  figure = "{units.short(rounded)}%"
  if (rounded.units - stated.percent.units).abs() > tolerance.units { return figure }
  was_rounded_down = i128(lost) * whole > i128(base) * rounded.units
  if was_rounded_down { "just over {figure}" } else { "just under {figure}" }
}
