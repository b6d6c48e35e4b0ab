// Decides where to look next. This module is given a memory and the furniture, and never the
// House, so a search can't be steered by where things really are.
import ./furniture { Furniture }
import ./house { ThingId }
import ./memory { Memory, Sighting }
import ./plan { Cell }

// `tried` has the sightings that were followed up in vain. `swept` has the cells already searched.
pub type Search { pub readonly tried: List<Sighting>, swept: List<Cell> }

pub fn Search.new() -> Search {
  claim result.tried.is_empty()

  Search { tried: [], swept: [] }
}

// They remember this thing at `cell`, and haven't looked for it there since.
spec fn is_lead(search: Search, memory: Memory, id: ThingId, cell: Cell) -> Bool {
  memory.sightings.get(id) is some(seen) and seen.cell == cell and not search.tried.has(seen)
}

// Returns the nearest place where a wanted thing was last seen, or after all of those, the nearest
// storage and then the nearest other surface. Returns none when there's nowhere left.
pub fn Search.next_stop(
  self,
  wanted: [ThingId],
  memory: Memory,
  furniture: Furniture,
  from: Cell,
) -> Cell? {
  // While any wanted thing's last known place is untried, they go to such a place and nowhere else.
  claim every id in wanted {
    if memory.sightings.get(id) is some(seen) and not @tried.has(seen) {
      result is some(stop) and any lead in wanted { is_lead(self, memory, lead, stop) }
    }
  }

  leads = wanted.filter_map(id => memory.sightings.get(id)).filter(seen => not @tried.has(seen))
  if leads.min_by(seen => furniture.distance(from, seen.cell)) is some(lead) { return lead.cell }

  unswept = furniture.surfaces.filter(surface => not @swept.has(surface.cell))
  unswept.min_by(
    surface => (not surface.kind.is_storage(), furniture.distance(from, surface.cell))
  )?.cell
}

// Records that a cell has been searched. If a thing is seen there later, that's a new lead.
pub fn Search.rule_out(edit self, cell: Cell, memory: Memory) {
  // Searching one place never writes off a memory of another.
  claim every seen in @tried { seen.cell == cell or (old @tried).has(seen) }

  @skip(cell)
  for _, seen in memory.sightings {
    if seen.cell == cell { @tried.push_unique(seen) }
  }
}

// Leaves a surface out of the sweep, because it could be checked at a glance.
pub fn Search.skip(edit self, cell: Cell) { @swept.push_unique(cell) }
