// Why no chain is quicker, once no shortcut is left.
part of drives

// Each time that has been found is that of some chain.
spec fn is_possible(best: [Int?], links: [Link], start: Int) -> Bool {
  0 <= start < best.size
    and (best[start] is some(at_start) and at_start <= 0)
    and every to, found in best {
      if found is some(minutes) { can_take(links, start, to, minutes) }
    }
}

spec fn has_no_shortcut(best: [Int?], links: [Link]) -> Bool {
  every link in links {
    if link.from < best.size and best[link.from] is some(so_far) {
      link.to < best.size and best[link.to] is some(known) and known <= so_far + link.minutes
    }
  }
}

proof fn witness(chain: Chain, links: [Link], from: Int, to: Int) {
  require leads(chain.links, links, from, to)
  claim can_take(links, from, to, length(chain.links))
}

proof fn can_stay(links: [Link], start: Int) {
  claim can_take(links, start, start, 0)

  witness(Chain { links: [] }, links, start, start)
}

proof fn can_go_on(links: [Link], start: Int, link: Link, so_far: Int) {
  require links.has(link), can_take(links, start, link.from, so_far)
  claim can_take(links, start, link.to, so_far + link.minutes)

  prove every chain: Chain {
    if leads(chain.links, links, start, link.from) and length(chain.links) == so_far {
      can_take(links, start, link.to, so_far + link.minutes)
    }
  } by {
    witness(Chain { links: chain.links + [link] }, links, start, link.to)
  }
}

proof fn none_is_quicker(best: [Int?], links: [Link], start: Int, chain: [Link], to: Int) {
  require is_possible(best, links, start),
    has_no_shortcut(best, links),
    leads(chain, links, start, to)
  claim 0 <= to < best.size and best[to] is some(minutes) and minutes <= length(chain)
  decreases chain.size

  if chain.last() is some(last) {
    none_is_quicker(best, links, start, chain[..chain.size - 1], last.from)
  }
}

proof fn settled_is_quickest(best: [Int?], links: [Link], start: Int) {
  require is_possible(best, links, start), has_no_shortcut(best, links)
  claim every to, found in best {
    if found is some(minutes) { is_quickest(links, start, to, minutes) }
  }

  prove every to in 0..best.size {
    every chain: Chain {
      if leads(chain.links, links, start, to) {
        best[to] is some(minutes) and minutes <= length(chain.links)
      }
    }
  } by {
    none_is_quicker(best, links, start, chain.links, to)
  }
}
