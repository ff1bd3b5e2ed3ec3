// What is believed about one cell, and how a sweep changes that.

// Positive evidence speaks for an obstacle, and negative evidence for empty space. A cell that no
// ray has reached has none.
pub type Evidence = i16

pub type Weight = Int where 1 <= it <= 32_767  // The most that an Evidence can hold.

// The defaults are OctoMap's log odds, times 20. With them, the firmest obstacle is forgotten after
// 9 sweeps pass through it in full, and the emptiest cell is occupied after 3 sweeps hit it.
pub data Weights {
  hit: Weight = 17,             // Added by a sweep that hits the cell.
  pass: Weight = 8,             // Subtracted by a sweep that only passes through it, in full.
  occupied_limit: Weight = 70,  // Evidence never rises above this,
  free_limit: Weight = 40,      // and never falls below minus this.
}

pub type State = unknown | free | occupied

// What a whole sweep saw in a cell that it reached.
pub type Sighting = hit | pass | light_pass

pub fn state_of(evidence: Evidence?) -> State {
  claim (result == :unknown) == (evidence is none)
  claim (result == :free) == (evidence is some(n) and n < 0)

  amount = evidence else return :unknown

  // A tie counts as an obstacle, since driving into one costs more than driving around nothing.
  if amount >= 0 { :occupied } else { :free }
}

pub fn updated(evidence: Evidence?, sighting: Sighting, weights: Weights) -> Evidence {
  spec sum = (evidence else 0) + match sighting {
    :hit => weights.hit
    :pass => -weights.pass
    :light_pass => -((weights.pass + 7) / 8)
  }

  claim result == max(-weights.free_limit, min(sum, weights.occupied_limit))
  claim -weights.free_limit <= result <= weights.occupied_limit
  claim if sighting != :hit and state_of(evidence) != :occupied { state_of(result) == :free }
  claim if sighting is :hit and state_of(evidence) != :free { state_of(result) == :occupied }

  step = match sighting {
    :hit => weights.hit
    :pass => -weights.pass

    // Rounding down could give 0, which never clears an obstacle, and makes one of an unknown cell.
    :light_pass => -weights.pass.ceil_div(8)
  }

  i16((Int(evidence else 0) + step).clamp(-weights.free_limit, weights.occupied_limit))
}
