// What the player remembers of the maze, which may no longer be true.
import ./grid { Edge }
import ./plan { Plan }

// `seen_at` is in seconds since the game began.
pub data Glimpse { is_hedge: Bool, seen_at: F64 }

pub data Memory { glimpses: Map<Edge, Glimpse> = Map() }

// Notes what she sees now, and returns the edges that aren't as she last saw them.
pub fn Memory.take_in(edit self, plan: Plan, seen: Set<Edge>, now: F64) -> List<Edge> {
  var surprises = List<Edge>()
  for edge in seen {
    is_hedge = plan.is_hedge(edge)
    if @glimpses.get(edge) is some(last) and last.is_hedge != is_hedge { surprises.push(edge) }
    @glimpses[edge] = Glimpse { is_hedge, seen_at: now }
  }

  surprises
}

pub fn Memory.has_seen_since(self, edge: Edge, time: F64) -> Bool {
  @glimpses.get(edge) is some(last) and last.seen_at >= time
}
