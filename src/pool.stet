// Gathers finds, and combines those whose large primes pair up.
//
// A large prime is one that's beyond the factor base. Think of each find as an edge between its
// two, with 1 in place of any that it lacks. The finds of a cycle have each prime twice, so their
// product is a relation. A find that closes no cycle waits as an edge of a forest.
import parallel
import ./factor_base { FactorBase }
import ./finds { Find, Harvest }
import ./natural { Natural }
import ./relations { Relation }

data FindId { harvest: u32, find: u32 }

// The edge from a prime towards the root of its tree. 1 is always a root.
data Link { parent: u32, id: FindId }

// `closers` has the find that closed each cycle, and `paired_count` is how many had a large prime.
pub type Pool {
  pub readonly paired_count: Size = 0,
  largest_base_prime: Int,
  harvests: List<Harvest> = [],
  closers: List<FindId> = [],
  links: Map<u32, Link> = Map(),
  closer_tags: Set<u32> = Set(),
}

pub fn Pool.new(largest_base_prime: Int) -> Pool { Pool { largest_base_prime } }

pub fn Pool.relation_count(self) -> Size { @closer_tags.size }

pub fn Pool.waiting_count(self) -> Size { @links.size }

// Stops once there are `wanted` relations. For a small number, the rest would swamp the matrix.
pub fn Pool.add(edit self, take harvest: Harvest, wanted: Size) {
  number = u32(@harvests.size)
  @harvests.push(harvest)
  for at in 0..@harvests[number].finds.size {
    if @relation_count() >= wanted { return }
    @add_find(FindId { harvest: number, find: u32(at) })
  }
}

fn Pool.add_find(edit self, id: FindId) {
  (a, b) = @ends(id)
  ((a_root, a_depth), (b_root, b_depth)) = (@root(a), @root(b))
  if a_root != b_root {
    hangs_a = b_root == 1 or (a_root != 1 and a_depth < b_depth)
    return if hangs_a { @hang(a, Link { parent: b, id }) } else { @hang(b, Link { parent: a, id }) }
  }

  // Two families can find the same root, and a relation times itself splits nothing. The tags of
  // different roots are seldom equal, and then that only loses a relation.
  tag = @find(id).tag
  is_waiting = [a, b].any(end => @links.get(end) is some(link) and @find(link.id).tag == tag)
  if is_waiting or @closer_tags.has(tag) { return }
  @closer_tags.add(tag)
  @closers.push(id)
  @paired_count += Int(a != 1 or b != 1)
}

fn Pool.find(self, id: FindId) -> Find { @harvests[id.harvest].finds[id.find] }

fn Pool.ends(self, id: FindId) -> (u32, u32) {
  [a, b] = @find(id).rest
  (@large_or_one(a), @large_or_one(b))
}

fn Pool.large_or_one(self, prime: u32) -> u32 {
  if prime > @largest_base_prime { prime } else { 1 }
}

// Returns the root of a prime's tree, and how many edges away it is.
fn Pool.root(self, prime: u32) -> (u32, Int) {
  var at = prime, depth = 0
  while at != 1 and @links.get(at) is some(link) { (at, depth) = (link.parent, depth + 1) }
  (at, depth)
}

// Hangs a prime's tree from another by that prime, which turns round the edges above it.
fn Pool.hang(edit self, prime: u32, first_link: Link) {
  var at = prime, link = first_link
  loop {
    above = replace(edit @links.get_or_insert(at, link), link)
    if above == link { return }
    (at, link) = (above.parent, Link { parent: at, id: above.id })
  }
}

// Returns the finds of the cycle that this one closed.
fn Pool.cycle(self, closer: FindId) -> List<FindId> {
  (a, b) = @ends(closer)
  var left = @path_to_root(a), right = @path_to_root(b)
  while not left.is_empty() and left.last() == right.last() {
    left.pop()
    right.pop()
  }

  left.append(right)
  left.push(closer)
  left
}

fn Pool.path_to_root(self, prime: u32) -> List<FindId> {
  var path = List<FindId>(), at = prime
  while @links.get(at) is some(link) {
    path.push(link.id)
    at = link.parent
  }

  path
}

// Returns the relations that are new since the last call. More are hardly ever needed, so it drops
// the finds that are still waiting, which leaves their memory for the matrix.
pub fn Pool.take_relations(edit self, base: FactorBase, number: Natural) -> List<Relation> {
  found = parallel.map(@closers, closer => {
    relations.product(
      @cycle(closer).map(id => @harvests[id.harvest].relation(base, id.find)),
      number,
    )
  })

  (@harvests, @closers, @links) = ([], [], Map())
  found
}
