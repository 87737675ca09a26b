// Either goal's edges, as links between nodes that push each other later.
//
// An edge's leader can be put off by the edge's slack before it pushes the follower. A wait's
// leader is its first node, and a deadline's is its last. Code that plans asks this module which is
// which, so that it needn't look at the goal.

part proofs/pushes

import ./bounds
import ./checks
import ./cycles { meets_every_edge, spare_ticks, ticks_along }
import ./fraction { Fraction }
import ./input { Edge, Goal }
import ./links { Link, Links }

// Links each edge's leader to its follower, by its slack under these offsets.
pub fn forward(edges: [Edge], offsets: [i128], period: Fraction, goal: Goal) -> Links {
  proved require can_link(edges, offsets, period, goal)
  claim never panics
  claim terminates
  claim result.node_count == offsets.size and are_forward(result.all, edges, offsets, period, goal)

  Links(offsets.size, forward_links(edges, offsets, period, goal))
}

// Links each edge's follower to its leader, by the same slack.
pub fn backward(edges: [Edge], offsets: [i128], period: Fraction, goal: Goal) -> Links {
  proved require can_link(edges, offsets, period, goal)
  claim never panics
  claim terminates
  claim result.node_count == offsets.size and are_backward(result.all, edges, offsets, period, goal)

  ahead = forward_links(edges, offsets, period, goal)
  Links(offsets.size, ahead.map(link => Link { ..link, from: link.to, to: link.from }))
}

fn forward_links(edges: [Edge], offsets: [i128], period: Fraction, goal: Goal) -> List<Link> {
  proved require can_link(edges, offsets, period, goal)
  claim never panics
  claim terminates
  claim are_forward(result, edges, offsets, period, goal)

  slack = checks.slack_ticks(edges, offsets, period, goal) catch _ {
    panic("the offsets satisfy every edge")
  }

  List.filled_by(edges.size, index => {
    edge = edges[index]
    Link { from: leader(edge, goal), to: follower(edge, goal), length: slack[index] }
  })
}

pub fn leader(edge: Edge, goal: Goal) -> Int {
  match goal {
    :highest => edge.from
    :lowest => edge.to
  }
}

pub fn follower(edge: Edge, goal: Goal) -> Int {
  match goal {
    :highest => edge.to
    :lowest => edge.from
  }
}

// The edge, with no rounds, that puts the second node at least `push` after the first.
pub fn edge_between(first: Int, second: Int, push: Int, goal: Goal) -> Edge {
  claim leader(result, goal) == first and follower(result, goal) == second
  claim push_of(result, goal) == push and result.rounds == 0

  match goal {
    :highest => Edge { from: first, to: second, duration: push }
    :lowest => Edge { from: second, to: first, duration: -push }
  }
}

// Whether an edge's duration puts its follower later than its leader.
pub fn has_push(edge: Edge, goal: Goal) -> Bool {
  claim result == (push_of(edge, goal) > 0)

  match goal {
    :highest => edge.duration > 0
    :lowest => edge.duration < 0
  }
}

// Takes a route from leaders to followers, and lists it in the edges' own direction.
pub fn as_chain(take route: List<Int>, goal: Goal) -> List<Int> {
  match goal {
    :highest => route
    :lowest => route.reversed()
  }
}

// A path that visits no node twice, and whose last follower is this node.
pub spec fn is_chain_to(edges: [Edge], chain: [Int], node: Int, goal: Goal) -> Bool {
  if chain.is_empty() or not cycles.is_path(edges, chain) { return false }
  nodes = [edges[chain[0]].from] + chain.map(index => edges.get(index)?.to else 0)
  cycles.has_no_repeats(nodes) and node == nodes[if goal == :highest { chain.size } else { 0 }]
}

// A chain's first leader, which its push comes from.
pub spec fn source_of(edges: [Edge], chain: [Int], goal: Goal) -> Int {
  if chain.is_empty() or not cycles.is_path(edges, chain) { return 0 }
  if goal == :highest { edges[chain[0]].from } else { edges[chain[chain.size - 1]].to }
}

// How far a path puts its last follower's offset after its first leader's.
pub spec fn push_along(edges: [Edge], path: [Int], period: Fraction, goal: Goal) -> Int {
  match goal {
    :highest => ticks_along(edges, path, period)
    :lowest => -ticks_along(edges, path, period)
  }
}

// How far an edge's duration puts its follower after its leader.
pub spec fn push_of(edge: Edge, goal: Goal) -> Int {
  match goal {
    :highest => edge.duration
    :lowest => -edge.duration
  }
}

// The most that the durations along any chain can push.
pub spec fn total_push(edges: [Edge], goal: Goal) -> Int {
  match goal {
    :highest => bounds.positive_total(edges)
    :lowest => bounds.negative_total(edges)
  }
}
