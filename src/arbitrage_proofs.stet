// A loop still gains too much if it starts somewhere else, or takes better bids.
part of arbitrage

pub proof fn starts_anywhere(path: [Leg], at: Int, tolerance: Tolerance) {
  require is_loop(path), gains_beyond(path, tolerance), 0 <= at < path.size
  claim is_loop(path[at..] + path[..at]) and gains_beyond(path[at..] + path[..at], tolerance)

  bids_multiply(path[at..], path[..at])
  bids_multiply(path[..at], path[at..])
}

proof fn bids_multiply(a: [Leg], b: [Leg]) {
  claim true_bid(a + b) == true_bid(a).times(true_bid(b))

  if b.size > 0 { bids_multiply(a, b[..b.size - 1]) }
}

// Whether `other` makes the same trade as `leg`, at a bid that's at least as high.
pub spec fn is_no_worse(other: Leg, leg: Leg) -> Bool {
  other.from() == leg.from() and other.to() == leg.to() and leg_bid(leg).is_at_most(leg_bid(other))
}

pub proof fn better_bids_gain_too(path: [Leg], better: [Leg], tolerance: Tolerance) {
  require is_loop(path), gains_beyond(path, tolerance), better.size == path.size
  require every at in 0..path.size { is_no_worse(better[at], path[at]) }
  claim is_loop(better) and gains_beyond(better, tolerance)

  better_bids_return_more(path, better)
  whole = 10_000 * scale(tolerance.basis_points.places)
  more_is_still_beyond(
    true_bid(path),
    true_bid(better),
    whole,
    tolerance.basis_points.units.value(),
  )
}

proof fn better_bids_return_more(path: [Leg], better: [Leg]) {
  require better.size == path.size
  require every at in 0..path.size { leg_bid(path[at]).is_at_most(leg_bid(better[at])) }
  claim true_bid(path).is_at_most(true_bid(better))

  if path.size > 0 {
    last = path.size - 1
    better_bids_return_more(path[..last], better[..last])
    cross.products_keep_order(
      true_bid(path[..last]),
      true_bid(better[..last]),
      leg_bid(path[last]),
      leg_bid(better[last]),
    )
  }
}

proof fn more_is_still_beyond(x: Ratio, y: Ratio, whole: Int, allowed: Int) {
  require x.is_at_most(y), whole > 0, allowed >= 0, (x.top - x.bottom) * whole > allowed * x.bottom
  claim (y.top - y.bottom) * whole > allowed * y.bottom
}
