// Picks that go in a circle, such as Clay over Ants over Bees over Clay. Totals can't, so no marks
// will clear all of a circle's flags.
import graph
import ./flags { Comparison, Preference }
import ./sheet { Id, Sheet }

// The picks of a shortest circle that starts with this one. It's empty if there's no such circle,
// or if this pick isn't flagged. No circle goes through a withdrawn project, since she needn't
// settle its flags.
pub fn starting_from(sheet: Sheet, comparison: Comparison) -> List<Preference> {
  if not comparison.is_flagged() { return [] }
  first = comparison.preference() else return []

  // Each pick leads to those that prefer the project which it passed over.
  picks = [first]
    + flags.answered(sheet)
      .filter(each => each.pair != comparison.pair and not each.has_withdrawn())
      .filter_map(each => each.preference())
  var preferring = Map<Id, List<Int>>()
  for i, pick in picks { preferring.get_or_insert(pick.preferred.id, []).push(i) }
  links = graph.Graph.of(picks, (edges, pick) => {
    if preferring.get(pick.other.id) is some(next) { edges.add_all(next) }
  })

  path = links.shortest_path(0, i => picks[i].other.id == first.preferred.id) else return []
  path.map(i => picks[i])
}
