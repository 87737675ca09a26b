// Other ways to describe the same graph. None of them should make the search slow.
import pace { Edge, Goal }
import random

pub type Listing = by_kind | by_kind_backward | by_node | by_node_backward | shuffled

// Takes edges that are listed kind by kind, and lists them this way.
pub fn Listing.of(self, take edges: List<Edge>) -> List<Edge> {
  if self is :by_node | :by_node_backward { edges.sort_by_int(edge => edge.from) }
  match self {
    :by_kind | :by_node => {}
    :by_kind_backward | :by_node_backward => edges.reverse()
    :shuffled => {
      var rng = random.new(1)
      rng.shuffle(edit edges)
    }
  }

  edges
}

// For the lowest ratio this is the mirror image, which has the same offsets at the opposite period.
pub fn for_goal(goal: Goal, edges: [Edge]) -> List<Edge> {
  edges.map(edge => match goal {
    :highest => edge
    :lowest => Edge { ..edge, from: edge.to, to: edge.from, duration: -edge.duration }
  })
}

pub fn sign_of(goal: Goal) -> Int {
  match goal {
    :highest => 1
    :lowest => -1
  }
}
