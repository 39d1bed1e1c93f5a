// What a launch is worth, to help you choose one.

// Your nests on a fine day, averaged over the lots, if `others` queens fly with `yours`.
pub fn expected_nests(yours: Size, others: Size, appetite: Size, free_sites: Size) -> F64 {
  swarm: Int = yours + others
  if swarm <= appetite { return 0.0 }
  F64(yours * min(swarm - appetite, free_sites)) / F64(swarm)
}

// Your points on a fine day, if a third of the `others` choose your ground too, and the gulls and
// the sites are shared in exact fractions.
pub fn expected_points(
  yours: Size,
  others: Size,
  appetite: Size,
  free_sites: Size,
  worth: Size,
) -> F64 {
  swarm: Int = yours + others
  if swarm <= appetite { return 0.0 }
  if_all_settle = F64(worth * yours * (swarm - appetite)) / F64(swarm)
  if_it_fills = F64(worth * 3 * yours * free_sites) / F64(3 * yours + others)
  min(if_all_settle, if_it_fills)
}
