// Turns the policy's shares of the error correction into whole bits, which is how errors come.

part of shrinkflash

// Errors vary from page to page. So whatever the policy, a page that needs this much of the error
// correction doesn't show that the next one in its block could be read.
const marginal_percent = 80

// For each share, the fewest wrong bits in a page that reach it.
data Thresholds { tired: Int, fading: Int, marginal: Int }

fn Thresholds.new(policy: Policy, geometry: Geometry) -> Thresholds {
  Thresholds {
    tired: bits_for(policy.tired_percent, geometry),
    fading: bits_for(policy.fading_percent, geometry),
    marginal: bits_for(min(policy.fading_percent, marginal_percent), geometry),
  }
}

fn bits_for(percent: Int, geometry: Geometry) -> Int {
  (Int(geometry.correctable_bits) * percent).ceil_div(100)
}

fn are_thresholds_apart(policy: Policy, geometry: Geometry) -> Bool {
  claim result == has_warning(policy, geometry)

  Thresholds { tired, fading, .. } = Thresholds.new(policy, geometry)
  prove if tired != fading { is_warning(tired, policy, geometry) }
  tired != fading
}
