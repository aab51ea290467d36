// Why each step of a hash can be undone.

part of hash

proof fn products_cancel(n: u64) {
  claim (n *% 0xbf58_476d_1ce4_e5b9) *% 0x96de_1b17_3f11_9089 == n
  claim (n *% 0x96de_1b17_3f11_9089) *% 0xbf58_476d_1ce4_e5b9 == n
  claim (n *% 0x94d0_49bb_1331_11eb) *% 0x3196_42b2_d24d_8ec3 == n
  claim (n *% 0x3196_42b2_d24d_8ec3) *% 0x94d0_49bb_1331_11eb == n

  inverse_cancels(n, 0xbf58_476d_1ce4_e5b9, 0x96de_1b17_3f11_9089)
  inverse_cancels(n, 0x96de_1b17_3f11_9089, 0xbf58_476d_1ce4_e5b9)
  inverse_cancels(n, 0x94d0_49bb_1331_11eb, 0x3196_42b2_d24d_8ec3)
  inverse_cancels(n, 0x3196_42b2_d24d_8ec3, 0x94d0_49bb_1331_11eb)
}

proof fn inverse_cancels(n: u64, factor: u64, inverse: u64) {
  require factor * inverse % (1 << 64) == 1
  claim (n *% factor) *% inverse == n

  // Each product only loses a multiple of 2^64.
  lost = n * factor / (1 << 64)
  turns = factor * inverse / (1 << 64)
  prove n *% factor == n * factor - lost * (1 << 64)
  prove factor * inverse == 1 + turns * (1 << 64)
  prove (n *% factor) * inverse == n + (n * turns - lost * inverse) * (1 << 64)
}

proof fn shifts_cancel(n: u64) {
  claim unshift_27(n ^ (n >> 27)) == n and unshift_27(n) ^ (unshift_27(n) >> 27) == n
  claim unshift_30(n ^ (n >> 30)) == n and unshift_30(n) ^ (unshift_30(n) >> 30) == n
}

spec fn unshift_27(n: u64) -> u64 { n ^ (n >> 27) ^ (n >> 54) }

spec fn unshift_30(n: u64) -> u64 { n ^ (n >> 30) ^ (n >> 60) }
