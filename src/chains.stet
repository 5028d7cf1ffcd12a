// What contains what, and which chains of links lead from a product to each of its components.
// Components are numbered, and the product is number 0. They may contain each other in a cycle.
import json { Json }
import sql { Row }

part proofs/chains

pub type Link = compiled_in | run_separately | build_only
pub Link is Json
pub Link is Row

// The kinds of link that a duty crosses. No field has a default, so counsel decides each one.
pub data Crossing is Json, Row { compiled_in: Bool, run_separately: Bool, build_only: Bool }

pub fn Crossing.allows(self, link: Link) -> Bool {
  // The rules below call this too, so a slip here wouldn't break any of their claims.
  claim if link == :compiled_in { result == @compiled_in }
  claim if link == :run_separately { result == @run_separately }
  claim if link == :build_only { result == @build_only }

  match link {
    :compiled_in => @compiled_in
    :run_separately => @run_separately
    :build_only => @build_only
  }
}

// One link, as seen from the component that contains it.
pub data Part { link: Link, component: Size }

// ## The rule

pub spec data Chain { parts: List<Part> }

pub spec fn end_of(chain: [Part]) -> Int {
  if chain.size == 0 { 0 } else { chain[chain.size - 1].component }
}

// Whether the chain starts at the product, follows recorded links, and may cross every one.
pub spec fn is_chain(contents: [List<Part>], crossing: Crossing, chain: [Part]) -> Bool {
  last = chain.last() else return true
  before = chain[..chain.size - 1]
  is_chain(contents, crossing, before)
    and crossing.allows(last.link)
    and end_of(before) < contents.size
    and contents[end_of(before)].has(last)
}

pub spec fn has_chain(contents: [List<Part>], crossing: Crossing, component: Int) -> Bool {
  any chain: Chain {
    is_chain(contents, crossing, chain.parts) and end_of(chain.parts) == component
  }
}

// ## The search

// The last link of a shortest chain to a component, and how many links that chain has.
type Arrival { container: Size, link: Link, depth: Int }

// There are only eight crossings, so one search for each serves any number of duties.
pub type Structure { pub readonly contents: List<List<Part>>, searches: List<List<Arrival?>> }
  claim @searches.size == 8
  claim every number in 0..8 {
    is_search(@contents, numbered_crossing(number), @searches[number])
  }

// `contents` has each component's parts.
pub fn Structure.new(take contents: List<List<Part>>) -> Structure {
  require contents.size > 0
  require contents.all(parts => parts.all(each => each.component < contents.size))
  claim result.contents == old contents

  var searches = List<List<Arrival?>>()
  for number in 0..8 { searches.push(search(contents, numbered_crossing(number))) }

  Structure { contents, searches }
}

pub fn Structure.reaches(self, crossing: Crossing, component: Size) -> Bool {
  require component < @contents.size
  claim result == has_chain(@contents, crossing, component)

  arrivals = @searches[crossing.number()]
  proof search_is_exact(@contents, crossing, arrivals, component)
  component == 0 or arrivals[component] is not none
}

// Returns a shortest chain from the product to the component.
pub fn Structure.chain_to(self, crossing: Crossing, component: Size) -> List<Part> {
  require component < @contents.size and @reaches(crossing, component)
  claim is_chain(@contents, crossing, result) and end_of(result) == component

  arrivals = @searches[crossing.number()]
  var backward = List<Part>(), at = component
  while arrivals[at] is some(arrival) {
    invariant found_chain(arrivals, component) == found_chain(arrivals, at) + backward.reversed()

    backward.push(Part { link: arrival.link, component: at })
    at = arrival.container
  }

  proof found_chain_is_real(@contents, crossing, arrivals, component)
  backward.reversed()
}

fn Crossing.number(self) -> Size {
  claim result < 8 and numbered_crossing(result) == self

  (if @compiled_in { 4 } else { 0 })
    + (if @run_separately { 2 } else { 0 })
    + (if @build_only { 1 } else { 0 })
}

fn numbered_crossing(number: Size) -> Crossing {
  Crossing {
    compiled_in: number >= 4,
    run_separately: number % 4 >= 2,
    build_only: number % 2 == 1,
  }
}

// A breadth-first search. The product has no arrival, and nor has a component that isn't reached.
fn search(contents: [List<Part>], crossing: Crossing) -> List<Arrival?> {
  proved require contents.size > 0 and is_whole(contents)
  claim is_search(contents, crossing, result)

  var arrivals = List<Arrival?>.filled(contents.size, none), queue: List<Size> = [0], done = 0
  while done < queue.size {
    container = queue[done]
    depth = (arrivals[container]?.depth else 0) + 1
    for index, each in contents[container] {
      invariant is_sound(contents, crossing, arrivals)
      invariant every at in queue { is_found(arrivals, at) }
      invariant depth == depth_of(arrivals, container) + 1

      // Whatever has been found is either waiting in the queue or fully explored.
      invariant every at in 0..contents.size {
        if is_found(arrivals, at) {
          queue[done..].has(at) or is_explored(contents[at], crossing, arrivals)
        }
      }

      invariant is_explored(contents[container][..index], crossing, arrivals)

      if crossing.allows(each.link) and each.component != 0 and arrivals[each.component] is none {
        arrivals[each.component] = Arrival { container, link: each.link, depth }
        queue.push(each.component)
      }
    }

    done += 1
  }

  arrivals
}
