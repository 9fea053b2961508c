// How many requests one sender may make.
import addr { Addr }
import net
import server/rate

pub type PerMinute = Int where 1 <= it <= 1_000_000_000

// Counts a request, and returns false if its sender has made too many.
pub fn admits(sender: net.Peer, limit: PerMinute) -> Bool {
  // The answer is that of one request spent from the sender's own allowance, and from no other.
  claim rate.spend.calls.size == 1 and rate.spend returned result
  claim before rate.spend(allowance, key, cost) {
    sender.endpoint() is some(from)
      and key == source(from.address)
      and cost == 1
      and allowance.n == limit
      and allowance.per == 1m
  }

  endpoint = sender.endpoint() else panic("a UDP sender has an address")
  rate.spend(rate.Rate { name: "requests", n: limit, per: 1m }, source(endpoint.address), 1)
}

// One IPv6 sender often has a whole /48.
fn source(address: Addr) -> Text {
  match address {
    :v4(_) => "{address}"
    :v6(high, _) => "{high >> 16}/48"
  }
}

expect source(:v4(1)) != source(:v4(2))
expect source(:v6(0x1_0000, 1)) == source(:v6(0x1_ffff, 2))
expect source(:v6(0x1_0000, 1)) != source(:v6(0x2_0000, 1))
