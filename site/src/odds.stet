// What a launch is worth, to help you choose one.

// Your nests on a fine day, averaged over the lots, if `others` queens fly with `yours`.
pub fn expected_nests(yours: Size, others: Size, appetite: Size, free_sites: Size) -> F64 {
  swarm: Int = yours + others
  if swarm <= appetite { return 0.0 }
  F64(yours * min(swarm - appetite, free_sites)) / F64(swarm)
}
