// The rules about layouts that compare two calls. The program calls none of these functions.
//
// Each makes the calls, returns whether the rule held, and claims that it did. That covers the
// calls that return, where a `proof fn` would often have to show that they can't panic as well. The
// result is ProofOnly because only a proof can ask whether two values are `identical`.
part of layout

// Wherever the mounts are, a point is in one of its positions.
pub fn positions_are_complete(
  layout: Layout,
  point: PointId,
  arrangement: Arrangement,
) -> ProofOnly<Bool> {
  claim result

  position = if layout.places[point].mount is some(mount) { arrangement[mount] } else { 0 }
  (anywhere, listed) = (layout.pose(point, arrangement), layout.pose_in(point, position))
  count = layout.position_count(point)
  proof_only(position < count and identical(anywhere, listed))
}

// Whether a point is on the hull, or on a mount that's in the same position in both arrangements.
pub spec fn Layout.stays_put(
  self,
  point: PointId,
  first: Arrangement,
  second: Arrangement,
) -> Bool {
  mount = @places.get(point)?.mount else return true
  first.get(mount) == second.get(mount)
}

// Moving mounts changes nothing in an entry that has neither end on one of them.
pub fn other_entries_are_identical(
  layout: Layout,
  entry: Entry,
  first: Arrangement,
  second: Arrangement,
) -> ProofOnly<Bool> {
  claim if layout.stays_put(entry.from, first, second)
      and layout.stays_put(entry.to, first, second) {
    result
  }

  (before, after) = (layout.measure(entry, first), layout.measure(entry, second))
  proof_only(identical(before, after))
}

// However their tilts differ, layouts with the same places agree on them in every position.
pub fn tilts_move_no_point(
  first: Layout,
  second: Layout,
  point: PointId,
  arrangement: Arrangement,
) -> ProofOnly<Bool> {
  claim if first.has_places_of(second) { result }

  (before, after) = (first.pose(point, arrangement), second.pose(point, arrangement))
  proof_only(identical(before.at, after.at))
}

// A lemma for `placing_order`: a list of n numbers that has each of 0..n has no room for a repeat.
proof fn has_no_repeats(order: [u32]) {
  require order.size < 1 << 32, every id in 0..order.size { order.has(u32(id)) }

  claim every later in 0..order.size {
    every earlier in 0..later { order[earlier] != order[later] }
  }

  pigeonhole_in_range(
    range_list(0, order.size),
    id => order.find(u32.wrap(id)) else 0,
    0,
    order.size,
  )
}
