// How long it takes to drive between the base and the orchards' gates.
import ./units { Minutes }

// The base, or an orchard's gate. The gates are numbered from 1, as orchards.json lists them.
pub type Gate = Size

pub const base: Gate = 0

// A road, in one direction.
pub data Link { from: Gate, to: Gate, minutes: Minutes }

pub type Drives { pub readonly links: List<Link>, pub readonly minutes: List<List<Int>> }

// Every gate has to be joined to every other, by some chain of links.
pub fn Drives.of(gate_count: Size, links: [Link]) -> Drives {
  Drives {
    links,
    minutes: List.filled_by(gate_count, start => quickest_from(start, gate_count, links)),
  }
}

pub fn Drives.between(self, from: Gate, to: Gate) -> Int {
  claim result == @listed(from, to)

  @minutes[from][to]
}

// The same for claims, which need an answer for any two numbers.
pub spec fn Drives.listed(self, from: Gate, to: Gate) -> Int {
  if from < @minutes.size and to < @minutes[from].size { @minutes[from][to] } else { 0 }
}

// Takes each shortcut that it finds, until none is left (the Bellman-Ford algorithm).
fn quickest_from(start: Gate, gate_count: Size, links: [Link]) -> List<Int> {
  var best = List<Int?>.filled(gate_count, none)
  best[start] = 0
  loop {
    var is_settled = true
    for link in links {
      so_far = best[link.from] else continue
      if best[link.to] is some(known) and known <= so_far + link.minutes { continue }
      best[link.to] = so_far + link.minutes
      is_settled = false
    }

    if is_settled {
      return best.map(found => found else panic("the base joins every gate"))
    }
  }
}
