// Gathers the legs that continue one another into chains. Each chain becomes one journey.
import ./continuation

// Each chain lists its legs from the first to the last. of_leg[n] is the chain that has leg n.
pub data Chains { legs: List<List<Size>>, of_leg: List<Size> }

pub spec fn is_in_order(chain: [Size]) -> Bool {
  every later in 0..chain.size {
    every earlier in 0..later { chain[earlier] < chain[later] }
  }
}

// Holds if each of the legs so far is in just one chain, and the chains are in order of their
// first.
pub spec fn is_partition(chains: Chains) -> Bool {
  (every at, position in chains.of_leg {
    position < chains.legs.size and chains.legs[position].has(at)
  })
    and (every position, chain in chains.legs {
      chain.size > 0 and is_in_order(chain) and every at in chain {
        chain[0] <= at < chains.of_leg.size and chains.of_leg[at] == position
      }
    })
    and every later in 0..chains.legs.size {
      every earlier in 0..later { chains.legs[earlier][0] < chains.legs[later][0] }
    }
}

// Holds if these are the chains of that many legs.
pub spec fn Chains.covers(self, leg_count: Int) -> Bool {
  @of_leg.size == leg_count and is_partition(self)
}

pub spec fn Chains.chain_of(self, at: Int) -> [Size]? { @legs.get(try @of_leg.get(at)) }

// Holds if the leg isn't the first of its chain.
pub spec fn Chains.is_continuation(self, at: Int) -> Bool {
  @chain_of(at) is some(chain) and chain.first() != at
}

// Holds if nothing goes on in the chain's first leg, and each of the others continues the one
// before.
spec fn is_linked(chain: [Size], next: [Size?]) -> Bool {
  chain.size > 0 and (every later in next { later != chain[0] }) and every at in 1..chain.size {
    chain[at - 1] < next.size and next[chain[at - 1]] == chain[at]
  }
}

// `next` has the leg in which each one goes on.
pub fn gather(next: [Size?]) -> Chains {
  proved require continuation.never_merges(next)
  claim result.of_leg.size == next.size and is_partition(result)
  claim every chain in result.legs {
    is_linked(chain, next) and next[chain[chain.size - 1]] is none
  }

  // A leg is never parted from its continuation, and there's one chain for each leg that ends.
  claim every at in 0..next.size {
    if next[at] is some(later) { result.of_leg[later] == result.of_leg[at] }
  }

  claim result.legs.size == next.count(later => later is none)

  var chains = Chains { legs: [], of_leg: [] }
  var previous = List<Size?>.filled(next.size, none)
  for at, goes_on in next {
    invariant chains.of_leg.size == at and previous.size == next.size and is_partition(chains)
    invariant every chain in chains.legs { is_linked(chain, next) }
    invariant every later, link in previous {
      if link is some(from) { from < at and next[from] == later }
    }

    invariant every from in 0..at {
      if next[from] is some(later) { previous[later] == from }
    }

    invariant every from in 0..at {
      if next[from] is some(later) and later < at {
        chains.of_leg[later] == chains.of_leg[from]
      } else {
        chains.legs[chains.of_leg[from]].last() == from
      }
    }

    invariant every chain in chains.legs {
      if next[chain[chain.size - 1]] is some(later) { later >= at }
    }

    invariant chains.legs.size
      == next[..at].count(later => later is none) + previous[at..].count(link => link is not none)

    if previous[at] is some(from) {
      position = chains.of_leg[from]
      chains.legs[position].push(at)
      chains.of_leg.push(position)
    } else {
      chains.of_leg.push(chains.legs.size)
      chains.legs.push([at])
    }

    if goes_on is some(later) { previous[later] = at }
  }

  chains
}
