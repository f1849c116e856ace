// What an inspection found.

pub module

import ./core/census { Census }
import ./core/structure { Structure }

pub type SlotClass = census.SlotClass

pub type Report { structure: Structure, census: Census }

internal fn Report.new(take structure: Structure, take census: Census) -> Report {
  Report { structure, census }
}

// Returns the class of each slot in the pool of this name, by index.
pub fn Report.classes(self, pool_name: Str) -> [SlotClass] {
  pool =
    @structure.pools.first_where(pool => pool.name == pool_name) else panic("no pool has that name")
  @census.classes[pool.first..pool.first + pool.size]
}
