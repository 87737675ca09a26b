// Either goal's edges, as links between nodes that push each other later.
//
// An edge's leader can be put off by the edge's slack before it pushes the follower. A wait's
// leader is its first node, and a deadline's is its last.

import ./checks
import ./fraction { Fraction }
import ./input { Edge, Goal }
import ./links { Link, Links }

// Links each edge's leader to its follower, by its slack under these offsets.
pub fn forward(edges: [Edge], offsets: [i128], period: Fraction, goal: Goal) -> Links {
  Links(offsets.size, slack_links(edges, offsets, period, goal))
}

// Links each edge's follower to its leader, by the same slack.
pub fn backward(edges: [Edge], offsets: [i128], period: Fraction, goal: Goal) -> Links {
  ahead = slack_links(edges, offsets, period, goal)
  Links(offsets.size, ahead.map(link => Link { ..link, from: link.to, to: link.from }))
}

fn slack_links(edges: [Edge], offsets: [i128], period: Fraction, goal: Goal) -> List<Link> {
  slack = checks.slack_ticks(edges, offsets, period, goal) catch _ {
    panic("the offsets satisfy every edge")
  }

  List.filled_by(edges.size, index => {
    edge = edges[index]
    Link { from: leader(edge, goal), to: follower(edge, goal), length: slack[index] }
  })
}

pub fn leader(edge: Edge, goal: Goal) -> Int {
  match goal {
    :highest => edge.from
    :lowest => edge.to
  }
}

pub fn follower(edge: Edge, goal: Goal) -> Int {
  match goal {
    :highest => edge.to
    :lowest => edge.from
  }
}
