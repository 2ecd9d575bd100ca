// The addresses in some networks, kept so that it's quick to tell how far a run of them goes.
import addr { Addr, Net }

// An address's place in a single order, with IPv4 first. The last part has room for one past its
// highest value, to mark where a network ends.
pub type Rank = (Int, u64, i128)

pub const past_every_address: Rank = (7, 0, 0)

// The rank of an address that's in no network, not even one as wide as its family.
pub const stranger: Rank = (0, 0, 0)

pub fn rank(address: Addr) -> Rank {
  match address {
    :v4(bits) => (4, 0, i128(bits))
    :v6(high, low) => (6, high, i128(low))
  }
}

pub fn is_ipv4(address: Rank) -> Bool { address.0 == 4 }

// Where the networks start and end. An address is in one if more have started than ended by there.
pub type AddressSet { starts: List<Rank>, ends: List<Rank> }
  claim @starts.is_sorted() and @ends.is_sorted()
  claim not @has(stranger)

pub spec fn AddressSet.has(self, address: Rank) -> Bool {
  opaque
  @starts.count(edge => edge <= address) > @ends.count(edge => edge <= address)
}

pub spec fn is_in_run(address: Rank, first: Rank, until: Rank) -> Bool {
  address == first or first <= address < until
}

pub fn AddressSet.new(networks: [Net]) -> AddressSet {
  ends = networks.map(net => {
    (family, high, low) = rank(net.last())
    (family, high, low + 1)
  })

  AddressSet { starts: networks.map(net => rank(net.first)).sorted(), ends: ends.sorted() }
}

// Returns whether the set has an address, and a higher rank below which that doesn't change.
pub fn AddressSet.locate(self, address: Rank) -> (Bool, Rank) {
  claim every other: Rank {
    if is_in_run(other, address, result.1) { @has(other) == result.0 }
  }

  (started, next_start) = count_up_to(@starts, address)
  (ended, next_end) = count_up_to(@ends, address)
  (started > ended, min(next_start, next_end))
}

// Returns how many of the edges are at or below the address, and the first that's above it.
fn count_up_to(edges: [Rank], address: Rank) -> (Int, Rank) {
  proved require edges.is_sorted()

  claim every other: Rank {
    if is_in_run(other, address, result.1) { edges.count(edge => edge <= other) == result.0 }
  }

  count = edges.partition_point(edge => edge <= address)
  (count, edges.get(count) else past_every_address)
}
