// Ways to get from one person to another.
import ./arrow { Person }

// A step that can be taken from the first person to the second.
pub type Hop = (Person, Person)

// Everyone on the way, with both ends. A path has at least one hop, so one that ends where it
// starts is a circle.
pub fn shortest_path(hops: [Hop], start: Person, end: Person) -> List<Person>? {
  var paths = Deque<List<Person>>(), reached = Set.of([start])
  paths.push_back([start])
  while paths.pop_front() is some(path) {
    for (from, to) in hops {
      if from != path.last() { continue }
      if to == end { return path + [to] }
      if reached.add(to) { paths.push_back(path + [to]) }
    }
  }

  none
}

// Keeps each pair that the earlier ones haven't already joined, as a hop in both directions. So
// there's never more than one path between two people.
pub fn spanning_forest(pairs: [Hop]) -> List<Hop> {
  var hops = List<Hop>()
  for (a, b) in pairs {
    if shortest_path(hops, a, b) is none { hops.extend([(a, b), (b, a)]) }
  }

  hops
}

test "the shorter of two circles is found, and hops only go one way" {
  hops: List<Hop> = [(0, 1), (1, 2), (2, 3), (3, 0), (1, 3), (4, 0)]
  expect shortest_path(hops, 0, 0) == some([0, 1, 3, 0])
  expect shortest_path(hops, 0, 4) is none
}

test "a forest leaves out the pair that would close a loop" {
  expect spanning_forest([(0, 1), (2, 1), (0, 2)]) == [(0, 1), (1, 0), (2, 1), (1, 2)]
}
