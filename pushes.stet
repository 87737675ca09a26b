// Either goal's edges, as links between nodes that push each other later.
//
// An edge's leader can be put off by the edge's slack before it pushes the follower. A wait's
// leader is its first node, and a deadline's is its last.

part proofs/pushes

import ./bounds
import ./checks
import ./cycles { meets_every_edge, spare_ticks, ticks_along, ticks_needed }
import ./fraction { Fraction }
import ./input { Edge, Goal }
import ./links { Link, Links }

// Links each edge's leader to its follower, by its slack under these offsets.
pub fn forward(edges: [Edge], offsets: [i128], period: Fraction, goal: Goal) -> Links {
  proved require can_link(edges, offsets, period, goal)
  claim never panics
  claim terminates
  claim result.node_count == offsets.size and are_forward(result.all, edges, offsets, period, goal)

  Links(offsets.size, slack_links(edges, offsets, period, goal))
}

// Links each edge's follower to its leader, by the same slack.
pub fn backward(edges: [Edge], offsets: [i128], period: Fraction, goal: Goal) -> Links {
  proved require can_link(edges, offsets, period, goal)
  claim never panics
  claim terminates
  claim result.node_count == offsets.size and are_backward(result.all, edges, offsets, period, goal)

  ahead = slack_links(edges, offsets, period, goal)
  Links(offsets.size, ahead.map(link => Link { ..link, from: link.to, to: link.from }))
}

fn slack_links(edges: [Edge], offsets: [i128], period: Fraction, goal: Goal) -> List<Link> {
  proved require can_link(edges, offsets, period, goal)
  claim never panics
  claim terminates
  claim are_forward(result, edges, offsets, period, goal)

  slack = checks.slack_ticks(edges, offsets, period, goal) catch _ {
    panic("the offsets satisfy every edge")
  }

  List.filled_by(edges.size, index => {
    edge = edges[index]
    Link { from: leader(edge, goal), to: follower(edge, goal), length: slack[index] }
  })
}

pub fn leader(edge: Edge, goal: Goal) -> Int {
  match goal {
    :highest => edge.from
    :lowest => edge.to
  }
}

pub fn follower(edge: Edge, goal: Goal) -> Int {
  match goal {
    :highest => edge.to
    :lowest => edge.from
  }
}

// How far a path puts its last follower's offset after its first leader's.
pub spec fn push_along(edges: [Edge], path: [Int], period: Fraction, goal: Goal) -> Int {
  match goal {
    :highest => ticks_along(edges, path, period)
    :lowest => -ticks_along(edges, path, period)
  }
}

// How far an edge's duration puts its follower after its leader.
pub spec fn push_of(edge: Edge, goal: Goal) -> Int {
  match goal {
    :highest => edge.duration
    :lowest => -edge.duration
  }
}

// The most that the durations along any chain can push.
pub spec fn total_push(edges: [Edge], goal: Goal) -> Int {
  match goal {
    :highest => bounds.positive_total(edges)
    :lowest => bounds.negative_total(edges)
  }
}
