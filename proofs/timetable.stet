part of timetable

spec fn is_room(room: Routes, pinned: [Int], backward_links: Links) -> Bool {
  room.are_shortest(backward_links) and every node in 0..backward_links.node_count {
    room.starts[node] == if pinned.has(node) { 0 } else { unreached }
  }
}

// A route that has an end in reach begins at a pinned node.
proof fn route_is_pinned(found: Timetable, pinned: [Int], room: Routes, node: Int) {
  require is_room(room, pinned, found.backward_links), 0 <= node < found.asked.node_count
  require room.distances[node] < unreached

  spec all = found.backward_links.all
  spec route = room.route(node, found.backward_links)
  spec origin = links.origin_of(all, route, node)

  claim links.is_walk(all, route, node) and cycles.has_no_repeats(route)
  claim 0 <= origin < found.asked.node_count and pinned.has(origin)
  claim room.distances[node] == links.length_of(all, route)
  claim every index in route { room.distances[all[index].to] < room.starts[all[index].to] }

  links.route_is_real(room, found.backward_links, node)
}

// The slack along a walk, with its last node's offset, fits an i128.
proof fn walk_fits(found: Timetable, walk: [Int], end: Int) {
  spec all = found.backward_links.all
  spec asked = found.asked

  require links.is_walk(all, walk, end), cycles.has_no_repeats(walk), 0 <= end < asked.node_count

  claim links.length_of(all, walk) + found.offset_ticks[end] < unreached

  pushes.backward_adds_up(all, asked.edges, found.offset_ticks, asked.period, asked.goal, walk, end)
  bounds.chain_fits(asked.node_count, asked.edges, asked.period, walk, 0)
}

proof fn latest_fits(found: Timetable, node: Int) {
  require 0 <= node < found.asked.node_count, found.room.distances[node] < unreached
  claim found.offset_ticks[node] + found.room.distances[node] < unreached

  route_is_pinned(found, found.fixed_nodes, found.room, node)
  walk_fits(found, found.room.route(node, found.backward_links), node)
}

// A route can go on by a link to a node that no route goes through, and still be measured.
proof fn room_fits(found: Timetable, pinned: [Int], room: Routes, index: Int) {
  require is_room(room, pinned, found.backward_links), 0 <= index < found.backward_links.all.size

  spec link = found.backward_links.all[index]

  require room.distances[link.from] < unreached, room.distances[link.to] == room.starts[link.to]

  claim room.distances[link.from] + link.length < unreached

  route_is_pinned(found, pinned, room, link.from)
  spec longer = room.route(link.from, found.backward_links) + [index]
  walk_fits(found, longer, link.to)
}

// How far a candidate puts a node off from its earliest, in its parts of a tick.
spec fn Timetable.delay_in(self, other: Candidate, node: Int) -> Int {
  other.offset(node) - (@offset_ticks.get(node) else 0) * other.parts_per_tick
}

proof fn delays_set_spare(found: Timetable, other: Candidate, index: Int) {
  require 0 <= index < found.backward_links.all.size

  spec link = found.backward_links.all[index]

  claim found.asked.spare_parts(other, found.asked.edges[index])
    == link.length * other.parts_per_tick
      + found.delay_in(other, link.from)
      - found.delay_in(other, link.to)
}

// No timetable that works puts a node off by more than its room, beyond what it does a pinned node.
proof fn room_is_limit(
  found: Timetable,
  pinned: [Int],
  room: Routes,
  other: Candidate,
  node: Int,
  most: Int,
) {
  require is_room(room, pinned, found.backward_links), found.asked.allows(other)
  require 0 <= node < found.asked.node_count, room.distances[node] < unreached
  require every each in pinned { found.delay_in(other, each) <= most }
  claim found.delay_in(other, node) <= most + room.distances[node] * other.parts_per_tick

  spec all = found.backward_links.all
  spec delays = range_list(0, found.asked.node_count).map(each => found.delay_in(other, each))
  prove every index in 0..all.size {
    delays[all[index].to] <= delays[all[index].from] + all[index].length * other.parts_per_tick
  } by {
    delays_set_spare(found, other, index)
  }

  route_is_pinned(found, pinned, room, node)
  links.walk_limits_growth(
    all,
    room.route(node, found.backward_links),
    node,
    delays,
    other.parts_per_tick,
  )
}

proof fn delays_begin_at_zero(found: Timetable, other: Candidate) {
  require found.asked.allows(other)
  claim every node in 0..found.asked.node_count { found.delay_in(other, node) >= 0 }
  claim every node in found.fixed_nodes { found.delay_in(other, node) == 0 }
}

spec fn usable(room: i128, wanted: Int, parts: Int) -> Int {
  if room == unreached { wanted } else { min(wanted, room * parts) }
}

// Puts every node off by the amount that's wanted, or by all its room if that's less.
spec fn Timetable.put_off(self, room: Routes, wanted: Int, parts: Int) -> Candidate {
  Candidate {
    offsets: range_list(0, @offset_ticks.size).map(node => {
      (@offset_ticks.get(node) else 0) * parts
        + usable(room.distances.get(node) else 0, wanted, parts)
    }),
    parts_per_tick: parts,
  }
}

proof fn room_can_be_used(found: Timetable, pinned: [Int], room: Routes, wanted: Int, parts: Int) {
  require is_room(room, pinned, found.backward_links), wanted >= 0, parts > 0
  require every node in found.fixed_nodes { pinned.has(node) }

  spec later = found.put_off(room, wanted, parts)
  spec asked = found.asked

  claim later.parts_per_tick == parts and every node in 0..asked.node_count {
    found.delay_in(later, node) == usable(room.distances[node], wanted, parts)
  }

  claim asked.allows(later)

  prove every index in 0..asked.edges.size {
    asked.spare_parts(later, asked.edges[index]) >= 0
  } by {
    spec link = found.backward_links.all[index]
    prove not links.is_shortcut(link, room.distances)
    if room.distances[link.from] < unreached and room.distances[link.to] == unreached {
      room_fits(found, pinned, room, index)
    }

    prove usable(room.distances[link.to], wanted, parts)
      <= usable(room.distances[link.from], wanted, parts) + link.length * parts
  }
}

// The limit is this many ticks, or there's none because no pinned node is in reach.
spec fn is_limit(limit: Fraction?, ticks: Int, room: i128, period: Fraction) -> Bool {
  if limit is some(most) {
    room < unreached and most.is_ratio_of(ticks + room, period.denominator)
  } else {
    room == unreached
  }
}

// Two fractions that are equal compare alike with a third.
proof fn compare_alike(time: Fraction, top: Int, bottom: Int, other_top: Int, other_bottom: Int) {
  require bottom > 0, other_bottom > 0, time.is_ratio_of(top, bottom)

  spec own = time.numerator * other_bottom - other_top * time.denominator
  spec scaled = top * other_bottom - other_top * bottom

  claim (own < 0) == (scaled < 0) and (own > 0) == (scaled > 0)
}

proof fn range_is_exact(found: Timetable, node: Int, latest: Fraction?) {
  require 0 <= node < found.asked.node_count

  spec ticks = found.offset_ticks[node]
  spec room = found.room.distances[node]
  spec bottom = found.period.denominator

  require is_limit(latest, ticks, room, found.period)

  claim every time: Fraction {
    found.asked.allows_offset(node, time)
      == (time.numerator * bottom >= ticks * time.denominator and is_within(time, latest))
  } by {
    spec wanted = time.numerator * bottom - ticks * time.denominator

    if wanted >= 0 and is_within(time, latest) {
      room_can_be_used(found, found.fixed_nodes, found.room, wanted, time.denominator)

      // This is the timetable that gives the node that offset.
      prove found.put_off(found.room, wanted, time.denominator).offset(node)
        == time.numerator * bottom
    } else {
      prove every other: Candidate {
        if found.asked.allows(other) {
          not time.is_ratio_of(other.offset(node), bottom * other.parts_per_tick)
        }
      } by {
        offset_is_in_range(found, other, node, time)
      }
    }
  }
}

proof fn offset_is_in_range(found: Timetable, other: Candidate, node: Int, time: Fraction) {
  require 0 <= node < found.asked.node_count, found.asked.allows(other)

  spec ticks = found.offset_ticks[node]
  spec room = found.room.distances[node]
  spec bottom = found.period.denominator
  spec parts = other.parts_per_tick

  claim if time.is_ratio_of(other.offset(node), bottom * parts) {
    time.numerator * bottom >= ticks * time.denominator
      and (room == unreached or time.numerator * bottom <= (ticks + room) * time.denominator)
  }

  if time.is_ratio_of(other.offset(node), bottom * parts) {
    scale_down(ticks * time.denominator, time.numerator * bottom, parts)
    if room < unreached {
      room_is_limit(found, found.fixed_nodes, found.room, other, node, 0)
      prove other.offset(node) <= (ticks + room) * parts
    }
  }
}

proof fn scale_down(low: Int, high: Int, parts: Int) {
  require parts > 0
  claim (low * parts <= high * parts) == (low <= high)
}

proof fn margin_is_exact(found: Timetable, routes: Routes, index: Int, margin: Fraction?) {
  require 0 <= index < found.backward_links.all.size

  spec link = found.backward_links.all[index]
  spec pinned = found.fixed_nodes + [link.to]
  spec room = routes.distances[link.from]
  spec edge = found.asked.edges[index]
  spec bottom = found.period.denominator

  require is_room(routes, pinned, found.backward_links),
    is_limit(margin, link.length, room, found.period)

  claim every growth: Fraction {
    found.asked.allows_growth(edge, growth) == is_within(growth, margin)
  } by {
    if margin is some(most) {
      compare_alike(most, link.length + room, bottom, growth.numerator, growth.denominator)
    }

    if is_within(growth, margin) {
      spec wanted = max(growth.numerator * bottom, 0)
      room_can_be_used(found, pinned, routes, wanted, growth.denominator)
      spec later = found.put_off(routes, wanted, growth.denominator)
      delays_set_spare(found, later, index)
      prove found.delay_in(later, link.to) == 0
      prove found.asked.spare_parts(later, edge) >= growth.numerator * bottom
      scale_down(
        growth.numerator * bottom,
        found.asked.spare_parts(later, edge),
        growth.denominator,
      )
      prove found.asked.allows_growth(edge, growth)
    } else {
      prove every other: Candidate {
        if found.asked.allows(other) {
          found.asked.spare_parts(other, edge) * growth.denominator
            < growth.numerator * bottom * other.parts_per_tick
        }
      } by {
        delays_begin_at_zero(found, other)
        room_is_limit(found, pinned, routes, other, link.from, found.delay_in(other, link.to))
        delays_set_spare(found, other, index)
        prove found.asked.spare_parts(other, edge) <= (link.length + room) * other.parts_per_tick
        scale_down(
          found.asked.spare_parts(other, edge),
          (link.length + room) * other.parts_per_tick,
          growth.denominator,
        )
        scale_down(
          growth.numerator * bottom,
          (link.length + room) * growth.denominator,
          other.parts_per_tick,
        )
      }
    }
  }
}
