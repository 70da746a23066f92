// Finds the links in a network that have no way around them.
import graph { UnionFind }
import ./grid { Cell }

// What a rival might try to single out.
pub type Secret = diver(Int) | cell(Cell)

// Links that have the same secret don't count as a way around each other.
pub data Link { from: Size, to: Size, secret: Secret }

// Returns some links that have no way around them. Once these have one, so do all the others, since
// every link is either in a spanning forest or can go around through it.
pub fn weak_links(links: [Link]) -> List<Link> {
  (forest, others) = split_forest(links)

  // Most ways around are within a second forest, so that's searched first.
  (second, rest) = split_forest(others)
  ordered = forest + second + rest
  forest.filter(link => not has_way_around(link, ordered))
}

// Returns a spanning forest, and the links that it leaves out.
fn split_forest(links: [Link]) -> (List<Link>, List<Link>) {
  var joined = UnionFind.new(), forest = List<Link>(), others = List<Link>()
  for link in links {
    if joined.union(link.from, link.to) { forest.push(link) } else { others.push(link) }
  }

  (forest, others)
}

fn has_way_around(link: Link, links: [Link]) -> Bool {
  var joined = UnionFind.new()
  for other in links {
    if other.secret == link.secret or not joined.union(other.from, other.to) { continue }
    if joined.find(link.from) == joined.find(link.to) { return true }
  }

  false
}
