test "IPv4 addresses share no quota, even if they differ in just one bit" (address: u32) {
  for bit in 0..32 {
    expect source(:v4(address)) != source(:v4(address ^ (u32(1) << bit)))
  }
}

test "just the first 48 bits of an IPv6 address choose its quota" (high: u64, low: u64) {
  expect source(:v6(high, low)) == source(:v6(high, ~low))
  for bit in 0..64 {
    is_shared = source(:v6(high, low)) == source(:v6(high ^ (u64(1) << bit), low))
    expect is_shared == (bit < 16)
  }
}

test "an IPv6 sender can't use up an IPv4 address's quota" (address: u32) {
  expect source(:v4(address)) != source(:v6(u64(address) << 16, 0))
}
