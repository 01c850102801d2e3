// Follows the caller's references to their final names.
//
// Without a circle, references lead from each of their names to a final one. And if they're
// accepted, all that touch one cluster lead to the same. So a group is either all the clusters that
// lead to one final name, or a single cluster that no reference touches.

import graph

import ../filing { Filing }
import ./decisions { Refusal }
import ./headings { precedes }
import ./joins { Cluster }

// `position` is its index among the caller's decisions.
pub data Reference { position: Size, from: Frozen<Filing>, to: Frozen<Filing> }

// Comparing numbers keeps a long heading from being read again for each of its members.
pub data FinalName { number: Size, heading: Frozen<Filing> }

// The shortest way from a name to a final one. It has `length` references, and starts with `first`.
data Route { final: FinalName, length: Size, first: Reference? }

pub type References {
  // By strict key, for each name at either end of a reference.
  routes: Map<Text, Route>,
  // Of the references that start or end in a cluster, the one that's nearest to the final name.
  nearest: Map<Cluster, Reference>,
}

pub fn References.new(take all: List<Reference>, alone: Set<Text>) -> References fails Refusal {
  // Each tie below goes to the first reference, so the caller's order mustn't be left in them.
  all.sort_with(comes_before)
  var followed = References { routes: find_routes(all), nearest: Map() }

  all.sort_by(reference => route(followed.routes, reference.to).length)
  for reference in all {
    for end in [reference.from, reference.to] {
      nearest = followed.nearest.get_or_insert(joins.cluster(end, alone), reference)
      if followed.final_after(nearest).number != followed.final_after(reference).number {
        at_fault = followed.chain(nearest) + followed.chain(reference)
        fail :two_final_names(at_fault.map(link => link.position))
      }
    }
  }

  followed
}

// Returns the final name of the cluster's group, if it has one.
pub fn References.final_name(self, cluster: Cluster) -> FinalName? {
  @final_after(try @nearest.get(cluster))
}

// Returns the references that lead from the name itself to its final name, if any do.
pub fn References.from_name(self, name: Filing) -> List<Reference> {
  first = @routes.get(name.strict.text)?.first else return []
  @chain(first)
}

// Returns the references that lead from a cluster to a final name that's outside it.
pub fn References.from_cluster(self, cluster: Cluster) -> List<Reference> {
  @chain(@nearest.get(cluster) else panic("only a reference joins a cluster to another"))
}

fn References.final_after(self, reference: Reference) -> FinalName {
  route(@routes, reference.to).final
}

// Returns the reference, and then those that lead on from it to a final name.
fn References.chain(self, start: Reference) -> List<Reference> {
  var links: List<Reference> = [start]
  while route(@routes, links[links.size - 1].to).first is some(next) { links.push(next) }
  links
}

fn comes_before(first: Reference, second: Reference) -> Bool {
  precedes(first.from, second.from)
    or not precedes(second.from, first.from) and precedes(first.to, second.to)
}

fn route(routes: Map<Text, Route>, name: Filing) -> read Route {
  routes.get(name.strict.text) else panic("a name gets its route before those that lead to it")
}

fn find_routes(all: [Reference]) -> Map<Text, Route> fails Refusal {
  onward = all.filter(reference => reference.from.strict.text != reference.to.strict.text)
  leaving = onward.group_by(reference => copy reference.from.strict.text)
  arriving = all.group_by(reference => copy reference.to.strict.text)
  edges = onward.map(reference => (reference.from.strict.text, reference.to.strict.text))
  finals_first = match take graph.dependency_order(leaving.keys() + arriving.keys(), edges) {
    :sorted(names) => names
    :cycle(names) => fail :circle(positions_around(names, onward))
  }

  var routes = Map<Text, Route>()
  for number, name in finals_first {
    invariant every _, found in routes { found.length <= number }

    routes[name] = if leaving.get(name)?.min_by(link => route(routes, link.to).length)
        is some(first) {
      rest = route(routes, first.to)
      Route { final: rest.final, length: rest.length + 1, first }
    } else {
      links = arriving.get(name) else panic("a name that no reference leaves has one to it")
      heading = headings.choose(links.map(link => link.to))
      Route { final: FinalName { number, heading }, length: 0, first: none }
    }
  }

  routes
}

// Returns the position of a reference from each name of a circle to the next.
fn positions_around(circle: [Text], all: [Reference]) -> List<Size> {
  positions = Map.of(all, link => ((link.from.strict.text, link.to.strict.text), link.position))
  List.filled_by(circle.size, at => {
    positions.get((circle[at], circle[(at + 1) % circle.size]))
      else panic("a circle is made of references")
  })
}
