// Lemmas for the proofs in smith.stet.
part of smith

// Two floats can be equal without being the same, as 0.0 and -0.0 are.
proof fn same_made_up(one: Value, other: Value, make_up: Value, settings: ValidSettings) {
  require one == other.clamp(settings.min_output, settings.max_output)
  claim made_up(one, make_up, settings) == made_up(other, make_up, settings)

  spec plain = other.clamp(settings.min_output, settings.max_output)
  keeps_order(one, make_up, plain, make_up)
  keeps_order(plain, make_up, one, make_up)
}

proof fn same_called_for(
  predictor: Predictor,
  target: Value,
  measured: Value,
  strength: Push,
  shown: F64,
) {
  require shown == predictor.level_measured
  claim predictor.called_for(target, measured, strength, shown)
    == predictor.called_for(target, measured, strength, predictor.level_measured)

  spec level = predictor.model.level
  spec shortfall = (target - measured) / predictor.settings.gain
  spec one = shortfall - (level - shown)
  spec other = shortfall - (level - predictor.level_measured)
  prove -1e37 <= shortfall <= 1e37
  prove level - shown == level - predictor.level_measured
  prove one == other
  prove -1e38 <= other <= 1e38
  prove strength * one == strength * other
  prove level + strength * one == level + strength * other
}

// The largest move doesn't hold back an output that stays where it is, or goes to the nearest
// limit.
proof fn needs_no_move(applied: Value, make_up: Value, settings: ValidSettings) {
  spec moved = moved_toward(applied, applied, settings)
  claim made_up(moved, make_up, settings) == made_up(applied, make_up, settings)

  same_made_up(moved, applied, make_up, settings)
}

// At the start of a fade, the output comes wholly from the outgoing model.
proof fn starts_unmoved(earlier: Controller, later: Controller, target: Value) {
  require earlier.test_status() is not :running, later.test_status() is not :running
  require earlier.outgoing is none
  require later.outgoing is some(fading)
    and identical(fading.replaced, 0.0)
    and identical(fading.predictor, earlier.predictor)
    and identical(fading.caution, earlier.caution())
  require identical(later.measured, earlier.measured), identical(later.make_up, earlier.make_up)
  require identical(later.applied, earlier.applied), identical(later.timing, earlier.timing)
  require identical(later.settings().largest_move, earlier.settings().largest_move)
  claim if earlier.output(target) returns before and later.output(target) returns after {
    after == before
  }

  if earlier.plain_output(target) returns one and later.plain_output(target) returns other {
    prove other == one
    if later.make_up.amount(:target(target)) returns make_up {
      keeps_order(one, make_up, other, make_up)
      keeps_order(other, make_up, one, make_up)
    }
  }
}
