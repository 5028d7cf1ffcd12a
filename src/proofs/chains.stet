// Why a search finds exactly the components that some chain leads to.
part of chains

spec fn is_whole(contents: [List<Part>]) -> Bool {
  every parts in contents {
    every each in parts { each.component < contents.size }
  }
}

spec fn is_found(arrivals: [Arrival?], at: Int) -> Bool {
  0 <= at < arrivals.size and (at == 0 or arrivals[at] is not none)
}

spec fn depth_of(arrivals: [Arrival?], at: Int) -> Int {
  if 0 <= at < arrivals.size and arrivals[at] is some(arrival) { arrival.depth } else { 0 }
}

// Each arrival is by a real link that may be crossed, from a component that's nearer the product.
spec fn is_sound(contents: [List<Part>], crossing: Crossing, arrivals: [Arrival?]) -> Bool {
  arrivals.size == contents.size
    and arrivals.size > 0
    and arrivals[0] is none
    and every at in 0..arrivals.size {
      if arrivals[at] is some(arrival) {
        is_found(arrivals, arrival.container)
          and 0 <= depth_of(arrivals, arrival.container) < arrival.depth
          and crossing.allows(arrival.link)
          and contents[arrival.container].any(
            each => each.link == arrival.link and each.component == at
          )
      }
    }
}

spec fn is_explored(parts: [Part], crossing: Crossing, arrivals: [Arrival?]) -> Bool {
  every each in parts {
    if crossing.allows(each.link) { is_found(arrivals, each.component) }
  }
}

spec fn is_search(contents: [List<Part>], crossing: Crossing, arrivals: [Arrival?]) -> Bool {
  is_sound(contents, crossing, arrivals) and every at in 0..contents.size {
    if is_found(arrivals, at) { is_explored(contents[at], crossing, arrivals) }
  }
}

spec fn found_chain(arrivals: [Arrival?], at: Size) -> [Part] {
  decreases depth_of(arrivals, at)

  if at < arrivals.size
      and arrivals[at] is some(arrival)
      and 0 <= depth_of(arrivals, arrival.container) < arrival.depth {
    found_chain(arrivals, arrival.container) + [Part { link: arrival.link, component: at }]
  } else {
    []
  }
}

proof fn found_chain_is_real(
  contents: [List<Part>],
  crossing: Crossing,
  arrivals: [Arrival?],
  at: Size,
) {
  require is_sound(contents, crossing, arrivals) and is_found(arrivals, at)
  decreases depth_of(arrivals, at)
  claim is_chain(contents, crossing, found_chain(arrivals, at))
  claim end_of(found_chain(arrivals, at)) == at

  if arrivals[at] is some(arrival) {
    found_chain_is_real(contents, crossing, arrivals, arrival.container)
  }
}

proof fn search_is_exact(
  contents: [List<Part>],
  crossing: Crossing,
  arrivals: [Arrival?],
  at: Size,
) {
  require is_search(contents, crossing, arrivals)
  claim is_found(arrivals, at) == has_chain(contents, crossing, at)

  if is_found(arrivals, at) { found_chain_is_real(contents, crossing, arrivals, at) }

  // By induction on the chain, since whatever is found has had all of its parts explored.
  prove every chain: Chain {
    if is_chain(contents, crossing, chain.parts) { is_found(arrivals, end_of(chain.parts)) }
  }
}
