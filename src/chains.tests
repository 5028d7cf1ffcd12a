const linked_only = Crossing { compiled_in: true, run_separately: false, build_only: false }

fn structure_of(size: Size, links: [(Size, Link, Size)]) -> Structure {
  var contents = List<List<Part>>.filled(size, [])
  for (container, link, component) in links { contents[container].push(Part { link, component }) }
  Structure.new(contents)
}

test "one link that can't be crossed stops a duty, wherever it is in the chain" {
  structure = structure_of(5, [
    (0, :run_separately, 1),
    (1, :compiled_in, 2),
    (0, :compiled_in, 3),
    (3, :build_only, 4),
  ])
  expect not structure.reaches(linked_only, 2) and not structure.reaches(linked_only, 4)
  expect structure.reaches(linked_only, 3)
}

test "a duty takes a longer chain if the short one is closed to it" {
  structure = structure_of(3, [(0, :build_only, 2), (0, :compiled_in, 1), (1, :compiled_in, 2)])
  expect structure.chain_to(linked_only, 2).map(each => each.component) == [1, 2]
  expect structure.chain_to(Crossing { ..linked_only, build_only: true }, 2).size == 1
}

type Few = Int where 0 <= it < 5

// Cycles, repeated links and links back to the product all come up.
test "the chain that's shown is a shortest one" (
  links: List<(Few, Link, Few)>,
  crossing: Crossing,
) {
  var distances: List<Int?> = [0, none, none, none, none]
  for distance in 0..5 {
    for (container, link, component) in links {
      if distances[container] == distance
          and crossing.allows(link)
          and distances[component] is none {
        distances[component] = distance + 1
      }
    }
  }

  structure = structure_of(
    5,
    links.map(((container, link, component)) => (Size(container), link, Size(component))),
  )
  for component, distance in distances {
    expect structure.reaches(crossing, component) == (distance is not none)
    if distance is some(size) { expect structure.chain_to(crossing, component).size == size }
  }
}
