// Where a searcher has looked, and so where to look next. This module is given a memory and the
// furniture, and never the House, so a search can't be steered by where things really are.
import ./furniture { Furniture, Surface, SurfaceId }
import ./house { ThingId }
import ./memory { Memory, Sighting }
import ./plan { Cell }

// A memory of one thing. Two things can be seen in the same place at the same tick, and a search
// that ruled out one may have come before the other was put down.
pub data Lead { thing: ThingId, seen: Sighting }

// `tried` has the leads that were followed up in vain. `swept` has the surfaces already searched,
// wherever they've been moved to since.
pub type Checklist { pub readonly tried: List<Lead>, pub readonly swept: List<SurfaceId> }

pub fn Checklist.new() -> Checklist {
  claim result.tried.is_empty() and result.swept.is_empty()

  Checklist { tried: [], swept: [] }
}

// They remember this thing at `cell`, and haven't looked for it there since.
spec fn is_lead(checklist: Checklist, memory: Memory, id: ThingId, cell: Cell) -> Bool {
  memory.sightings.get(id) is some(seen)
    and seen.cell == cell
    and not checklist.tried.has(Lead { thing: id, seen })
}

// Returns the nearest place where a wanted thing was last seen, or after all of those, the nearest
// storage and then the nearest other surface. Returns none when there's nowhere left.
pub fn Checklist.next_stop(
  self,
  wanted: [ThingId],
  memory: Memory,
  furniture: Furniture,
  from: Cell,
) -> Cell? {
  // While any wanted thing's last known place is untried, they go to such a place and nowhere else.
  claim every id in wanted {
    if memory.sightings.get(id) is some(seen) and not @tried.has(Lead { thing: id, seen }) {
      result is some(stop) and any lead in wanted { is_lead(self, memory, lead, stop) }
    }
  }

  // Only a lead takes them back to a surface that they've searched, and they stop short of none.
  claim match result {
    some(stop) => any lead in wanted { is_lead(self, memory, lead, stop) }
      or any id, surface in furniture.surfaces { surface.cell == stop and not @swept.has(id) }
    none => every id in 0..furniture.surfaces.size { @swept.has(id) }
  }

  leads = wanted
    .filter_map(id => Lead { thing: id, seen: try memory.sightings.get(id) })
    .filter(lead => not @tried.has(lead))
  if leads.min_by(lead => furniture.distance(from, lead.seen.cell)) is some(lead) {
    return lead.seen.cell
  }

  var unswept = List<Surface>()
  for id, surface in furniture.surfaces {
    if not @swept.has(id) { unswept.push(surface) }
  }

  unswept.min_by(
    surface => (not surface.kind.is_storage(), furniture.distance(from, surface.cell))
  )?.cell
}

// Writes off their memories of a cell that they've searched. If a thing is seen there later, that's
// a new lead.
pub fn Checklist.rule_out(edit self, cell: Cell, memory: Memory) {
  // Searching one place never writes off a memory of another.
  claim every lead in @tried { lead.seen.cell == cell or (old @tried).has(lead) }

  for thing, seen in memory.sightings {
    if seen.cell == cell { @tried.push_unique(Lead { thing, seen }) }
  }
}

// The memories that they've ruled out go along with a surface that they watch being moved, or else
// those would look like new leads.
pub fn Checklist.follow_move(edit self, from: Cell, to: Cell) {
  @tried = @tried.map(lead => Lead { ..lead, seen: lead.seen.after_move(from, to) })
}

pub fn Checklist.forget_surface(edit self, removed: SurfaceId) {
  @swept = @swept.filter(id => id != removed).map(id => furniture.renumber(id, removed))
}

// Leaves a surface out of the sweep, because they've been through it or checked it at a glance.
pub fn Checklist.skip(edit self, surface: SurfaceId) { @swept.push_unique(surface) }
