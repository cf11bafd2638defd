// How long it takes to drive between the base and the orchards' gates.
part proofs/drives

import ./units { Minutes }

// The base, or an orchard's gate. The gates are numbered from 1, as orchards.json lists them.
pub type Gate = Size

pub const base: Gate = 0

// A road, in one direction.
pub data Link { from: Gate, to: Gate, minutes: Minutes }

pub type Drives { pub readonly links: List<Link>, pub readonly minutes: List<List<Int>> }
  claim every from, row in @minutes {
    every to, minutes in row { is_quickest(@links, from, to, minutes) }
  }

spec data Chain { links: List<Link> }

// Some chain of links takes just these minutes, and none takes fewer.
spec fn is_quickest(links: [Link], from: Int, to: Int, minutes: Int) -> Bool {
  opaque
  can_take(links, from, to, minutes) and every chain: Chain {
    if leads(chain.links, links, from, to) { minutes <= length(chain.links) }
  }
}

spec fn can_take(links: [Link], from: Int, to: Int, minutes: Int) -> Bool {
  opaque
  any chain: Chain {
    leads(chain.links, links, from, to) and length(chain.links) == minutes
  }
}

spec fn leads(chain: [Link], links: [Link], from: Int, to: Int) -> Bool {
  last = chain.last() else return from == to
  links.has(last) and last.to == to and leads(chain[..chain.size - 1], links, from, last.from)
}

spec fn length(chain: [Link]) -> Int { chain.sum(link => link.minutes) }

// Every gate has to be joined to every other, by some chain of links.
pub fn Drives.of(gate_count: Size, links: [Link]) -> Drives {
  claim result.links == links

  Drives {
    links,
    minutes: List.filled_by(gate_count, start => quickest_from(start, gate_count, links)),
  }
}

pub fn Drives.between(self, from: Gate, to: Gate) -> Int {
  claim result == @listed(from, to) and is_quickest(@links, from, to, result)

  @minutes[from][to]
}

// The same for claims, which need an answer for any two numbers.
pub spec fn Drives.listed(self, from: Gate, to: Gate) -> Int {
  if from < @minutes.size and to < @minutes[from].size { @minutes[from][to] } else { 0 }
}

// Takes each shortcut that it finds, until none is left (the Bellman-Ford algorithm).
fn quickest_from(start: Gate, gate_count: Size, links: [Link]) -> List<Int> {
  claim every to, minutes in result { is_quickest(links, start, to, minutes) }

  proof can_stay(links, start)
  var best = List<Int?>.filled(gate_count, none)
  best[start] = 0
  loop {
    invariant is_possible(best, links, start)

    var is_settled = true
    for i, link in links {
      invariant if is_settled { has_no_shortcut(best, links[..i]) }

      so_far = best[link.from] else continue
      if best[link.to] is some(known) and known <= so_far + link.minutes { continue }
      proof can_go_on(links, start, link, so_far)
      best[link.to] = so_far + link.minutes
      is_settled = false
    }

    if is_settled {
      proof settled_is_quickest(best, links, start)
      return best.map(found => found else panic("the base joins every gate"))
    }
  }
}
