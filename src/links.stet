// Finds the links in a network that have no way around them.
import graph { UnionFind }
import ./grid { Cell }

// What a rival might try to single out.
pub type Secret = diver(Int) | cell(Cell)

// Links that have the same secret don't count as a way around each other. One that has no secret
// needs no way around it.
pub data Link { from: Size, to: Size, secret: Secret? }

// Give each point a height. Two points are connected just if they have to be equally high whenever
// all the links are level, and saying it that way spares the proofs from following paths.
pub spec data Heights { of_points: List<Int> }

pub spec fn Heights.at(self, point: Int) -> Int { @of_points.get(point) else 0 }

pub spec fn Heights.is_level(self, link: Link) -> Bool { @at(link.from) == @at(link.to) }

pub spec fn Heights.are_level_except(self, links: [Link], secret: Secret) -> Bool {
  every link in links { link.secret == secret or @is_level(link) }
}

// Taking out any one secret's links leaves connected all that was.
pub spec fn has_ways_around(links: [Link]) -> Bool {
  every heights: Heights {
    every secret: Secret {
      if heights.are_level_except(links, secret) {
        every link in links { heights.is_level(link) }
      }
    }
  }
}

// Returns some links that have no way around them. Once these have one, so do all the others, since
// every link is either in a spanning forest or can go around through it.
pub fn weak_links(links: [Link]) -> List<Link> {
  claim if result.is_empty() { has_ways_around(links) }

  (forest, others) = split_forest(links)

  // Most ways around are within a second forest, so that's searched first.
  (second, rest) = split_forest(others)
  ordered = forest + second + rest
  forest.filter(link => link.secret is some(secret) and not has_way_around(link, secret, ordered))
}

// Returns a spanning forest, and the links that it leaves out.
fn split_forest(links: [Link]) -> (List<Link>, List<Link>) {
  claim every link in result.0 { links.has(link) }
  claim every link in result.1 { links.has(link) }
  claim every heights: Heights {
    if every link in result.0 { heights.is_level(link) } {
      every link in links { heights.is_level(link) }
    }
  }

  var joined = UnionFind.new(), forest = List<Link>(), others = List<Link>()
  for at, link in links {
    invariant every heights: Heights {
      if every kept in forest { heights.is_level(kept) } {
        heights.has_level_sets(joined) and every done in links[..at] { heights.is_level(done) }
      }
    }

    if joined.union(link.from, link.to) { forest.push(link) } else { others.push(link) }
  }

  (forest, others)
}

fn has_way_around(link: Link, secret: Secret, links: [Link]) -> Bool {
  claim if result {
    every heights: Heights {
      if heights.are_level_except(links, secret) { heights.is_level(link) }
    }
  }

  var joined = UnionFind.new()
  for other in links {
    invariant every heights: Heights {
      if heights.are_level_except(links, secret) { heights.has_level_sets(joined) }
    }

    if other.secret == secret or not joined.union(other.from, other.to) { continue }
    if joined.find(link.from) == joined.find(link.to) { return true }
  }

  false
}

spec fn Heights.has_level_sets(self, joined: UnionFind) -> Bool {
  every point: Int { @at(point) == @at(joined.smallest_in_set(point)) }
}
