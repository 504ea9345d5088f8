// Finds the spares to suggest for empty slots.
import ./parts { Design, Wear }
import ./state { State }

const max_suggested = 5

// The first few labels on the shelf for each design and condition, of those that nobody rejects.
pub type Shortlist { labels: Map<(Design, Wear), List<Text>> }

pub fn Shortlist.of(state: State, wanted: Set<Design>) -> Shortlist {
  var labels = Map<(Design, Wear), List<Text>>()
  if wanted.is_empty() { return Shortlist { labels } }
  for row in state.spares.all() {
    spare = row.value()
    if not wanted.has(spare.design) { continue }
    edit found = labels.get_or_insert((spare.design, spare.condition), [])
    if found.size < max_suggested and not state.is_rejected(spare.label) { found.push(spare.label) }
  }

  Shortlist { labels }
}

// The first few spares that have any of these designs: good before worn, and then by label.
pub fn Shortlist.labels_for(self, designs: [Design]) -> List<Text> {
  var best = [Wear.good, Wear.worn].flat_map(condition => {
    designs.flat_map(design => @labels.get((design, condition)) else []).sorted()
  })

  best.truncate(max_suggested)
  best
}
