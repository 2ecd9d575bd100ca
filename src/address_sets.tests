// These lie at the ends of each family, and on either side of a carry between an address's halves.
const samples: List<Addr> = [
  :v4(0),
  :v4(1),
  :v4(2),
  :v4(0xffff_ffff),
  :v6(0, 0),
  :v6(0, 0xffff_0000_0001),
  :v6(0, 0xffff_ffff_ffff_ffff),
  :v6(1, 0),
  :v6(0xffff_ffff_ffff_ffff, 0xffff_ffff_ffff_ffff),
]

test "a set has just its networks' addresses, and a run is all in or out" (picks: List<(u8, u8)>) {
  networks = picks.filter_map(((sample, length)) => {
    Net.new(samples[Int(sample) % samples.size], [0, 1, 31, 32, 63, 64, 96, 128][length % 8])
  })

  for at, address in samples {
    (is_inside, until) = AddressSet(networks).locate(rank(address))
    expect rank(address) < until
    for other in samples[at..].filter(later => rank(later) < until) {
      expect is_inside == networks.any(net => net.contains_exact(other))
    }
  }
}
