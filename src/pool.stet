// Gathers finds, and pairs up those that have the same large prime.
import parallel
import ./factor_base { FactorBase }
import ./finds { Find, Harvest }
import ./natural { Natural }
import ./relations { Relation }

data FindId { harvest: u32, find: u32 }

// What a relation will be made from.
data Source { find: FindId, partner: FindId? }

// A find is partial if it has a large prime, one that's beyond the factor base. It waits for
// another with the same prime, and their product has that prime squared.
pub type Pool {
  pub readonly paired_count: Size = 0,
  largest_base_prime: Int,
  harvests: List<Harvest> = [],
  sources: List<Source> = [],
  waiting: Map<u32, FindId> = Map(),
  used_tags: Set<u32> = Set(),
}

pub fn Pool.new(largest_base_prime: Int) -> Pool { Pool { largest_base_prime } }

pub fn Pool.relation_count(self) -> Size { @sources.size }

pub fn Pool.waiting_count(self) -> Size { @waiting.size }

// Stops once there are `wanted` relations. For a small number, the rest would swamp the matrix.
pub fn Pool.add(edit self, take harvest: Harvest, wanted: Size) {
  number = u32(@harvests.size)
  @harvests.push(harvest)
  for at in 0..@harvests[number].finds.size {
    if @sources.size >= wanted { return }
    @add_find(FindId { harvest: number, find: u32(at) })
  }
}

// Two families can find the same root, and a relation times itself splits nothing. The tags of
// different roots are seldom equal, and then that only loses a relation.
fn Pool.add_find(edit self, id: FindId) {
  find = @find(id)
  var partner: FindId? = none
  if find.rest > @largest_base_prime {
    first = @waiting.get_or_insert(find.rest, id)
    if first == id or @find(first).tag == find.tag { return }
    partner = first
  }

  if @used_tags.has(find.tag) { return }
  @used_tags.add(find.tag)
  @sources.push(Source { find: id, partner })
  @paired_count += Int(partner is not none)
}

fn Pool.find(self, id: FindId) -> Find { @harvests[id.harvest].finds[id.find] }

pub fn Pool.relations(self, base: FactorBase, number: Natural) -> List<Relation> {
  parallel.map(@sources, source => {
    relation = @relation(base, source.find)
    partner = source.partner else return relation
    relation.times(@relation(base, partner), number)
  })
}

fn Pool.relation(self, base: FactorBase, id: FindId) -> Relation {
  @harvests[id.harvest].relation(base, id.find)
}
