// Why a search up a slope finds every short way up, and spells the chosen one.

part of climb

// ## The ways up

// One slope, as it's seen from the place `origin`.
pub spec data Hill { stairs: Stairs, direction: Direction, starts: [Start; 2], origin: Int }

pub spec fn Hill.start_path(self, k: Int) -> [u32] {
  start = @starts.get(k) else return []
  start.piece.path(@stairs.segments)
}

pub spec fn Hill.length(self, path: [u32]) -> Int { length_of(@stairs.map, path) }

pub spec fn Hill.is_whole(self) -> Bool {
  @stairs.is_whole() and every k, start in @starts {
    start.distance >= far
      or (start.node < @stairs.spans.size
        and start.distance == @length(@start_path(k))
        and rises(@stairs.map, @direction, @origin, @start_path(k), start.node))
  }
}

pub spec fn Hill.is_valid(self, slopes: Slopes) -> Bool {
  @is_whole() and slopes.has_steps() and @stairs == slopes.stairs
}

pub spec fn Hill.has_step(self, low: Int, at: Int, node: Int) -> Bool {
  span = @stairs.spans.get(low) else return false
  span.start(@direction) <= at < span.end(@direction)
    and @stairs.steps.get(at) is some(step)
    and @stairs.node_of(step.node) == node
    and 0 <= node < low
}

// The path is the road to a start, and then steps up to the node.
pub spec fn Hill.climbs(self, node: Int, path: [u32]) -> Bool {
  opaque

  decreases @stairs.spans.size - node

  (any k, start in @starts {
    start.distance < far and start.node == node and path == @start_path(k)
  })
    or any low in node + 1..@stairs.spans.size {
      any at in 0..@stairs.steps.size {
        @has_step(low, at, node)
          and path == glue(@direction, @before_step(path, at), @stairs.path(at))
          and @climbs(low, @before_step(path, at))
      }
    }
}

// What's left of a path without as many segments at the top as a step has.
spec fn Hill.before_step(self, path: [u32], at: Int) -> [u32] {
  size = min(@stairs.path(at).size, path.size)
  if @direction == :up { path[..path.size - size] } else { path[size..] }
}

pub spec fn Hill.reaches(self, node: Span, bound: Int) -> Bool {
  @stairs.has_node(node) and any path: Path {
    @climbs(@stairs.node_of(node), path.segments) and @length(path.segments) <= bound
  }
}

// No way up to the node within the bound is shorter than this one, and it's the chosen one if any
// is.
pub spec fn Hill.is_best(self, node: Span, way: [u32], bound: Int) -> Bool {
  @climbs(@stairs.node_of(node), way) and every path: Path {
    if @climbs(@stairs.node_of(node), path.segments) and @length(path.segments) <= bound {
      @length(way) <= @length(path.segments)
        and (way == path.segments or not is_direct(@stairs.map, path.segments))
    }
  }
}

pub proof fn Hill.takes_step(self, node: Span, at: Int) {
  require @stairs.is_whole()
    and @stairs.has_node(node)
    and node.start(@direction) <= at < node.end(@direction)
  claim @stairs.is_step(@direction, @stairs.node_of(node), at)
    and @has_step(@stairs.node_of(node), at, @stairs.node_of(@stairs.steps[at].node))
}

pub proof fn Hill.steps_up(self, low: Int, lower: [u32], at: Int, node: Int) {
  require @climbs(low, lower) and @has_step(low, at, node)
  claim @climbs(node, glue(@direction, lower, @stairs.path(at)))
}

pub proof fn Hill.climb_rises(self, node: Int, path: [u32]) {
  require @is_whole() and @climbs(node, path)
  decreases @stairs.spans.size - node
  claim 0 <= node < @stairs.spans.size and rises(@stairs.map, @direction, @origin, path, node)

  prove every low in node + 1..@stairs.spans.size {
    every at in 0..@stairs.steps.size {
      if @has_step(low, at, node) and @climbs(low, @before_step(path, at)) {
        rises(
          @stairs.map,
          @direction,
          @origin,
          glue(@direction, @before_step(path, at), @stairs.path(at)),
          node,
        )
      }
    }
  } by {
    @climb_rises(low, @before_step(path, at))
    ways.stack_up(
      @stairs.map,
      @direction,
      @origin,
      @before_step(path, at),
      low,
      @stairs.path(at),
      node,
    )
  }
}

// The parts of a way up whose last step is `at`.
proof fn Hill.has_parts(self, low: Int, lower: [u32], at: Int, node: Int) {
  require @is_whole() and @climbs(low, lower) and @has_step(low, at, node)

  spec path = glue(@direction, lower, @stairs.path(at))
  claim @length(path) == @length(lower) + @stairs.steps[at].length
    and @stairs.is_step(@direction, low, at)
  claim is_direct(@stairs.map, lower) or not is_direct(@stairs.map, path)

  @climb_rises(low, lower)
  ways.stack_up(@stairs.map, @direction, @origin, lower, low, @stairs.path(at), node)
}

// ## The table

pub spec fn Label.is_set(self) -> Bool { @distance != unreached }

// Every slot from the node's first to this one has another node.
spec fn probes_to(labels: [Label], node: Span, slot: Int) -> Bool {
  home = home_of(node.first, min(labels.size, no_label))
  every at, label in labels {
    if (if home <= slot { home <= at < slot } else { at >= home or at < slot }) {
      label.is_set() and label.node.first != node.first
    }
  }
}

spec fn is_table(labels: [Label]) -> Bool {
  0 < labels.size < no_label
    and labels.size.is_power_of_two()
    and has_each_once(labels)
    and every slot, label in labels { not label.is_set() or probes_to(labels, label.node, slot) }
}

spec fn has_each_once(labels: [Label]) -> Bool {
  every a, one in labels {
    every b, other in labels {
      a == b or not one.is_set() or not other.is_set() or one.node.first != other.node.first
    }
  }
}

spec fn have_same_nodes(labels: [Label], before: [Label]) -> Bool {
  labels.size == before.size and every slot, label in labels {
    label == Label { ..before[slot], step: label.step, previous: label.previous }
  }
}

// ## The labels

// The label is a start, or a step on from another label.
spec fn Hill.is_label(self, labels: [Label], label: Label) -> Bool {
  @stairs.has_node(label.node)
    and label.distance < far
    and if label.previous == no_label {
      @starts.get(label.step) is some(start)
        and start.node == @stairs.node_of(label.node)
        and start.distance == label.distance
    } else {
      labels.get(label.previous) is some(lower)
        and @stairs.steps.get(label.step) is some(step)
        and lower.node.start(@direction) <= label.step < lower.node.end(@direction)
        and step.node == label.node
        and step.length > 0
        and lower.distance + step.length <= label.distance
    }
}

spec fn Hill.are_labels(self, labels: [Label], ties: [Tie]) -> Bool {
  @is_whole()
    and labels.size < no_label
    and has_each_once(labels)
    and (every label in labels { not label.is_set() or @is_label(labels, label) })
    and every tie in ties {
      @is_label(labels, tie.label)
        and labels.get(tie.slot) is some(label)
        and label.is_set()
        and label.node == tie.label.node
    }
}

// The way that a label stands for.
spec fn Hill.way(self, labels: [Label], label: Label) -> [u32] {
  decreases label.distance

  if label.previous == no_label { return @start_path(label.step) }
  lower = labels.get(label.previous) else return []
  if lower.distance < label.distance {
    glue(@direction, @way(labels, lower), @stairs.path(label.step))
  } else {
    []
  }
}

// The path ends as the label's way does.
spec fn Hill.ends_like(self, labels: [Label], label: Label, path: [u32]) -> Bool {
  if label.previous == no_label { return path == @start_path(label.step) }
  lower = labels.get(label.previous) else return false
  @comes_by(@stairs.node_of(lower.node), label.step, path)
}

spec fn Hill.comes_by(self, low: Int, at: Int, path: [u32]) -> Bool {
  path == glue(@direction, @before_step(path, at), @stairs.path(at))
    and @climbs(low, @before_step(path, at))
}

proof fn Hill.way_climbs(self, labels: [Label], ties: [Tie], label: Label) {
  require @are_labels(labels, ties) and @is_label(labels, label)

  spec way = @way(labels, label)

  decreases label.distance

  claim @climbs(@stairs.node_of(label.node), way)
    and @length(way) <= label.distance
    and @ends_like(labels, label, way)

  if label.previous != no_label {
    spec lower = labels[label.previous]
    @way_climbs(labels, ties, lower)
    @takes_step(lower.node, label.step)
    @steps_up(
      @stairs.node_of(lower.node),
      @way(labels, lower),
      label.step,
      @stairs.node_of(label.node),
    )
    @has_parts(
      @stairs.node_of(lower.node),
      @way(labels, lower),
      label.step,
      @stairs.node_of(label.node),
    )
  }
}

// A chosen way up is no longer than a label's, and wins any tie with it.
proof fn Hill.compares(self, labels: [Label], ties: [Tie], label: Label, path: [u32]) {
  require @are_labels(labels, ties)
    and @is_label(labels, label)
    and @climbs(@stairs.node_of(label.node), path)

  spec way = @way(labels, label)
  claim @length(way) <= label.distance and @ends_like(labels, label, way)
  claim if is_direct(@stairs.map, path) {
    not paths.beats(@stairs.map, way, path) and (way == path or paths.beats(@stairs.map, path, way))
  }

  spec node = @stairs.node_of(label.node)
  @way_climbs(labels, ties, label)
  @climb_rises(node, path)
  ways.rivals(@stairs.map, @direction, @origin, path, way, node)
}

// ## While the search runs

spec data Arrival { node: Span, distance: Int, step: Int, previous: Int }

spec fn Label.arrival(self) -> Arrival {
  Arrival { node: @node, distance: @distance, step: @step, previous: @previous }
}

// There's a shorter way to the node, or this one is its label or one of its ties.
spec fn is_known(labels: [Label], ties: [Tie], arrival: Arrival) -> Bool {
  opaque

  any slot, label in labels {
    label.is_set()
      and label.node == arrival.node
      and label.distance <= arrival.distance
      and (label.distance < arrival.distance
        or label.arrival() == arrival
        or any tie in ties { tie.slot == slot and tie.label.arrival() == arrival })
  }
}

spec fn Climb.knows(self, arrival: Arrival) -> Bool { is_known(@labels, @ties, arrival) }

spec fn Climb.is_sound(self, hill: Hill) -> Bool {
  hill.direction == @direction and hill.starts == @starts and hill.are_labels(@labels, @ties)
}

spec fn Climb.has_starts(self, hill: Hill, bound: Int, count: Int) -> Bool {
  every k, start in hill.starts {
    k >= count
      or start.distance > bound
      or start.distance >= far
      or (hill.stairs.spans.get(start.node) is some(node)
        and @knows(Arrival { node, distance: start.distance, step: k, previous: no_label }))
  }
}

// A slot's steps before `end` have been taken.
spec fn Climb.has_steps(self, hill: Hill, bound: Int, slot: Int, end: Int) -> Bool {
  label = @labels.get(slot) else return false
  every at, step in hill.stairs.steps {
    if label.node.start(hill.direction) <= at < end and label.distance + step.length <= bound {
      @knows(Arrival {
        node: step.node,
        distance: label.distance + step.length,
        step: at,
        previous: slot,
      })
    }
  }
}

spec fn Climb.is_running(self, hill: Hill, bound: Int) -> Bool {
  @has_starts(hill, bound, 2) and every slot, label in @labels {
    not label.is_set()
      or label.turn > @scanned
      or @has_steps(hill, bound, slot, label.node.end(hill.direction))
  }
}

// Nothing has been forgotten since `before`, and the labels up to a turn haven't changed.
spec fn Climb.follows(self, before: Climb, turn: Int) -> Bool {
  @labels.size == before.labels.size
    and @direction == before.direction
    and (every arrival: Arrival { @knows(arrival) or not before.knows(arrival) })
    and every slot, label in @labels {
      not label.is_set() or label.turn > turn or label == before.labels[slot]
    }
}

// The search is under way on the hill, or has found all that's within the bound.
pub spec fn Climb.is_on(self, hill: Hill, bound: Int) -> Bool {
  opaque

  @is_sound(hill)
    and if @is_done() { hill.is_final(@labels, @ties, bound) } else { @is_running(hill, bound) }
}

pub spec fn Climb.has_label(self, label: Label) -> Bool { label.is_set() and @labels.has(label) }

pub spec fn Climb.has_scanned(self, label: Label) -> Bool {
  @has_label(label) and label.turn <= @scanned
}

pub spec fn Climb.next(self) -> Label { @labels.get(@queue.get(@scanned) else 0) else Label {} }

proof fn Climb.has_offered(self, before: Climb, hill: Hill, label: Label, slot: Int) {
  require before.is_sound(hill)
    and hill.is_label(before.labels, label)
    and 0 <= slot < before.labels.size

  spec known = before.labels[slot]

  require @starts == before.starts
    and @direction == before.direction
    and (not known.is_set() or known.node.first == label.node.first)
  require if label.distance < known.distance {
    @labels.get(slot) is some(now)
      and now.arrival() == label.arrival()
      and @labels == before.labels.with_item_at(slot, now)
      and @ties == before.ties
  } else {
    @labels == before.labels
      and @ties
        == before.ties
          + if label.distance == known.distance { [Tie { slot: u32(slot), label }] } else { [] }
  }

  claim @is_sound(hill)
    and @knows(label.arrival())
    and every arrival: Arrival { @knows(arrival) or not before.knows(arrival) }

  prove not known.is_set() or known.node == label.node
}

proof fn Climb.has_advanced(self, before: Climb, hill: Hill, bound: Int) {
  require before.is_on(hill, bound)
    and not before.is_done()
    and @is_sound(hill)
    and @scanned == before.scanned + 1
    and @follows(before, @scanned)

  spec slot = before.queue[before.scanned]

  require @labels[slot] == before.labels[slot]
    and @has_steps(hill, bound, slot, @labels[slot].node.end(hill.direction))

  claim @is_on(hill, bound)

  @goes_on(hill, bound)
}

// ## When it's done

// The slot has the node, and is no farther than the path. If that's chosen, its label or a tie ends
// so.
spec fn Hill.is_found(
  self,
  labels: [Label],
  ties: [Tie],
  slot: Int,
  node: Int,
  path: [u32],
) -> Bool {
  label = labels.get(slot) else return false
  label.is_set()
    and @stairs.node_of(label.node) == node
    and label.distance <= @length(path)
    and (not is_direct(@stairs.map, path) or @ends_like(labels, label, path) or any tie in ties {
      tie.slot == slot
        and tie.label.distance == label.distance
        and @ends_like(labels, tie.label, path)
    })
}

spec fn Hill.is_final(self, labels: [Label], ties: [Tie], bound: Int) -> Bool {
  @are_labels(labels, ties) and every node in 0..@stairs.spans.size {
    every path: Path {
      if @climbs(node, path.segments) and @length(path.segments) <= bound {
        any slot in 0..labels.size { @is_found(labels, ties, slot, node, path.segments) }
      }
    }
  }
}

proof fn Climb.goes_on(self, hill: Hill, bound: Int) {
  require @is_sound(hill) and @is_running(hill, bound)
  claim @is_on(hill, bound)

  prove every node in 0..hill.stairs.spans.size {
    every path: Path {
      if @is_done() and hill.climbs(node, path.segments) and hill.length(path.segments) <= bound {
        any slot in 0..@labels.size { hill.is_found(@labels, @ties, slot, node, path.segments) }
      }
    }
  } by {
    @finds(hill, bound, node, path.segments)
  }
}

proof fn Climb.finds(self, hill: Hill, bound: Int, node: Int, path: [u32]) {
  require @is_sound(hill)
    and @is_running(hill, bound)
    and @is_done()
    and hill.climbs(node, path)
    and hill.length(path) <= bound

  spec is_found = any slot in 0..@labels.size { hill.is_found(@labels, @ties, slot, node, path) }

  decreases hill.stairs.spans.size - node

  claim is_found

  prove hill.stairs.node_of(hill.stairs.spans[node]) == node
  prove every label in @labels {
    if label.is_set()
        and label.node == hill.stairs.spans[node]
        and is_direct(hill.stairs.map, path) {
      label.distance >= hill.length(path)
    }
  } by {
    hill.compares(@labels, @ties, label, path)
  }

  prove every k, start in hill.starts {
    if start.distance < far and start.node == node and path == hill.start_path(k) { is_found }
  }

  prove every low in node + 1..hill.stairs.spans.size {
    every at in 0..hill.stairs.steps.size {
      if hill.has_step(low, at, node) and hill.comes_by(low, at, path) { is_found }
    }
  } by {
    spec (step, lower) = (hill.stairs.steps[at], hill.before_step(path, at))
    hill.has_parts(low, lower, at, node)
    @finds(hill, bound, low, lower)
    prove every slot, label in @labels {
      if hill.is_found(@labels, @ties, slot, low, lower) { is_found }
    } by {
      prove @knows(Arrival {
        node: step.node,
        distance: label.distance + step.length,
        step: at,
        previous: slot,
      })
    }
  }
}

pub proof fn Climb.lowers_bound(self, hill: Hill, bound: Int, lower: Int) {
  about @is_on(hill, bound), @is_on(hill, lower)

  require @is_on(hill, bound) and lower <= bound

  claim @is_on(hill, lower)
}

pub proof fn Climb.has_way_to(self, hill: Hill, bound: Int, label: Label) {
  require @is_on(hill, bound) and @has_label(label)
  claim hill.reaches(label.node, label.distance)

  hill.way_climbs(@labels, @ties, label)
}

pub proof fn Climb.has_scanned_all(self, hill: Hill, bound: Int, node: Int, path: [u32]) {
  require @is_on(hill, bound)
    and @is_done()
    and hill.climbs(node, path)
    and hill.length(path) <= bound
  claim any label: Label {
    @has_scanned(label)
      and hill.stairs.spans.get(node) == label.node
      and label.distance <= hill.length(path)
  }

  hill.climb_rises(node, path)
}

proof fn Climb.has_reached(self, hill: Hill, bound: Int, node: Span, slot: Int) {
  require @is_on(hill, bound)
    and @is_done()
    and hill.reaches(node, bound)
    and 0 <= slot < @labels.size
  require every at, label in @labels {
    if label.is_set() and label.node.first == node.first { at == slot }
  }

  claim @is_sound(hill) and @labels[slot].is_set() and @labels[slot].node == node
}

// No label on the way down from a slot has a tie.
spec fn is_untied(labels: [Label], ties: [Tie], slot: Int) -> Bool {
  decreases labels.get(slot)?.distance else 0

  label = labels.get(slot) else return true
  (every tie in ties { tie.slot != slot or tie.label.distance != label.distance })
    and if labels.get(label.previous) is some(lower) and lower.distance < label.distance {
      is_untied(labels, ties, label.previous)
    }
}

proof fn is_untied_below(hill: Hill, labels: [Label], ties: [Tie], slot: Int) {
  require hill.are_labels(labels, ties) and labels.get(slot) is some(label) and label.is_set()
  require every tie in ties { tie.label.node.first < labels[slot].node.first }
  decreases labels[slot].distance
  claim is_untied(labels, ties, slot)

  spec top = labels[slot]
  if top.previous != no_label { is_untied_below(hill, labels, ties, top.previous) }
}

// With no ties below it, a label that ends like a chosen way up is that way.
proof fn Hill.spells(self, labels: [Label], ties: [Tie], bound: Int, label: Label, path: [u32]) {
  require @is_final(labels, ties, bound)
    and @is_label(labels, label)
    and is_untied(labels, ties, label.previous)
  require @ends_like(labels, label, path)
    and is_direct(@stairs.map, path)
    and @length(path) <= bound
  decreases label.distance
  claim @way(labels, label) == path

  if label.previous != no_label {
    spec below = labels[label.previous]
    spec low = @stairs.node_of(below.node)
    @takes_step(below.node, label.step)
    spec lower = @before_step(path, label.step)
    @has_parts(low, lower, label.step, @stairs.node_of(label.node))
    prove @is_found(labels, ties, label.previous, low, Path { segments: lower }.segments)
    @spells(labels, ties, bound, below, lower)
  }
}

proof fn Climb.spells_best(self, hill: Hill, bound: Int, node: Span, slot: Int) {
  require @is_on(hill, bound)
    and @is_done()
    and @labels.get(slot) is some(label)
    and label.is_set()
    and label.node == node
  require @ties.is_empty() or is_untied(@labels, @ties, slot)

  spec way = hill.way(@labels, @labels[slot])
  claim hill.is_best(node, way, bound) and @is_sound(hill)

  if @ties.is_empty() { is_untied_below(hill, @labels, @ties, slot) }
  hill.way_climbs(@labels, @ties, @labels[slot])
  prove every path: Path {
    if hill.climbs(hill.stairs.node_of(node), path.segments)
        and hill.length(path.segments) <= bound {
      hill.length(way) <= hill.length(path.segments)
        and (way == path.segments or not is_direct(hill.stairs.map, path.segments))
    }
  } by {
    prove hill.is_found(@labels, @ties, slot, hill.stairs.node_of(node), path.segments)
    if is_direct(hill.stairs.map, path.segments) {
      hill.spells(@labels, @ties, bound, @labels[slot], path.segments)
    }
  }
}

proof fn Hill.ignores_order(self, labels: [Label], ties: [Tie], sorted: [Tie], bound: Int) {
  require @is_final(labels, ties, bound)
    and (every tie in ties { sorted.has(tie) })
    and every tie in sorted { ties.has(tie) }
  claim @is_final(labels, sorted, bound)
}

// The first tie is for the lowest node that has one, and has replaced its label if it wins.
proof fn Hill.settles(self, before: [Label], labels: [Label], ties: [Tie], bound: Int) {
  require @is_final(before, ties, bound)
    and ties.size > 0
    and every each in ties { each.label.node.first <= ties[0].label.node.first }

  spec slot = ties[0].slot
  spec tie = ties[0].label
  spec known = before[slot]
  spec wins =
    tie.distance == known.distance and paths.wins_tie(@way(before, tie), @way(before, known))

  require labels
    == if wins {
      before.with_item_at(slot, Label { ..known, step: tie.step, previous: tie.previous })
    } else {
      before
    }

  claim @is_final(labels, ties[1..], bound)

  if tie.previous != no_label {
    @takes_step(before[tie.previous].node, tie.step)
    is_untied_below(self, before, ties, tie.previous)
  }

  if known.previous != no_label { @takes_step(before[known.previous].node, known.step) }

  prove every node in 0..@stairs.spans.size {
    every path: Path {
      every at in 0..labels.size {
        if @climbs(node, path.segments)
            and @length(path.segments) <= bound
            and @is_found(before, ties, at, node, path.segments) {
          @is_found(labels, ties[1..], at, node, path.segments)
        }
      }
    }
  } by {
    if at == slot and is_direct(@stairs.map, path.segments) {
      @compares(before, ties, tie, path.segments)
      @compares(before, ties, known, path.segments)
      if @ends_like(before, known, path.segments) {
        @spells(before, ties, bound, known, path.segments)
      }

      if @ends_like(before, tie, path.segments) { @spells(before, ties, bound, tie, path.segments) }
    }
  }
}
