import random
import ./graph { Segment }
import ./samples

// Keys are made of two parts, so that they fall in the same bucket, in others, and past the last.
data Key { thousands: Thousands, ones: u8 }
type Thousands = Int where 0 <= it <= 20
type Step = push(Key) | pop(Key) | pop_any | reset(Key)
type SmallShift = Int where 0 <= it <= 3

fn Key.value(self) -> Int { 1000 * @thousands + @ones }

test "a frontier agrees with a plain list" (steps: List<Step>, shift: SmallShift) {
  // Each entry's distance is its key, and its junction is the step that pushed it.
  var frontier = Frontier { shift, distant: Heap() }, model = List<Open>()
  for number, step in steps {
    match step {
      :push(key) => {
        open = Open { distance: key.value(), junction: u32(number) }
        frontier.push(key.value(), open)
        model.push(open)
      }
      :pop(limit) => pop_both(edit frontier, edit model, limit.value())
      :pop_any => pop_both(edit frontier, edit model, Int.max_value())
      :reset(base) => {
        frontier.reset(base.value())
        model.clear()
      }
    }

    var held = List<Open>()
    frontier.list(edit held)
    expect held.sorted_by(open => open.junction) == model
  }
}

fn pop_both(edit frontier: Frontier, edit model: List<Open>, limit: Int) {
  if frontier.pop(limit) is some(open) {
    model.remove(model.find(open) else panic("it was never pushed, or was popped twice"))
  } else {
    expect model.all(open => open.distance > limit)
  }
}

test "keys come out in order, to within a bucket" (keys: List<Key>, shift: SmallShift) {
  var frontier = Frontier { shift, distant: Heap() }
  for key in keys {
    frontier.push(key.value(), Open { distance: key.value(), junction: 0 })
  }

  for key in keys.map(key => key.value()).sorted() {
    expect frontier.pop(Int.max_value()) is some(open) and (open.distance - key).abs() < 1 << shift
  }
}

test "a pop stops at the limit" {
  var frontier = Frontier { shift: 0, distant: Heap() }
  key = each(7, max_buckets - 1, max_buckets, 1 << 40)
  frontier.push(key, Open { distance: 1, junction: 2 })
  expect frontier.pop(key - 1) is none
  expect frontier.pop(key) == Open { distance: 1, junction: 2 }
}

// A fan is a street with a road from its start to each junction, which is a little longer than the
// street is. A search that takes those roads first finds a better way at every step.
type Shape = grid | fan
type Side = Int where 2 <= it <= 24
type Scale = Int where 0 <= it <= 21

data Quarter { shape: Shape, side: Side, scale: Scale }
type Quarters = List<Quarter> where 1 <= it.size <= 4

fn Quarter.segments(self, edit rng: random.Rng) -> List<Segment> {
  unit = u32(1) << @scale
  match @shape {
    :grid => samples.grid(@side, _ => unit * u32(rng.between(1, 100)))
    :fan => List.filled_by(@side * @side - 1, at => u32(at)).flat_map(at => [
      Segment { from: at, to: at + 1, length: unit },
      Segment { from: 0, to: at + 1, length: 2 * (at + 1) * unit },
    ])
  }
}

// Each quarter starts at the last junction of the one before.
fn joined(quarters: Quarters, edit rng: random.Rng) -> Graph {
  var segments = List<Segment>(), first = u32(0)
  for quarter in quarters {
    for segment in quarter.segments(edit rng) {
      segments.push(Segment { ..segment, from: first + segment.from, to: first + segment.to })
    }

    first += u32(quarter.side * quarter.side - 1)
  }

  rng.shuffle(edit segments)
  Graph.new(first + 1, segments)
}

// Searches all of a network from junction 0, and counts the times that it finds a better way.
fn count_improvements(graph: Graph) -> Int {
  var frontier = Frontier.for_graph(graph), count = 0
  var distances = List.filled(graph.junction_count, Int.max_value())
  distances[0] = 0
  frontier.push(0, Open { distance: 0, junction: 0 })
  while frontier.pop(Int.max_value()) is some(Open { distance, junction }) {
    if distance != distances[junction] { continue }
    for exit in graph.exits_of(junction) {
      further = distance + exit.length
      if further >= distances[exit.to] { continue }
      distances[exit.to] = further
      frontier.push(further, Open { distance: further, junction: exit.to })
      count += 1
    }
  }

  count
}

// With a heap, each segment would give a better way at most once.
test "a search's work is in proportion to the network, whatever the mix of lengths" (
  quarters: Quarters,
  seed: u32,
) {
  var rng = random.new(seed)
  graph = joined(quarters, edit rng)
  expect count_improvements(graph) <= 4 * graph.segments.size
}

test "a junction with many exits isn't gone beyond once for each short segment before it" {
  var rng = random.new(0)
  (near, wide) =
    (Quarter { shape: :fan, side: 4, scale: 0 }, Quarter { shape: :fan, side: 12, scale: 9 })
  graph = joined([near, wide], edit rng)
  expect count_improvements(graph) <= 4 * graph.segments.size
}

test "a few very short segments don't make the buckets narrow" {
  segments = samples.grid(20, here => if here % 23 == 0 { 1 } else { 50_000 })
  expect Frontier.for_graph(Graph.new(400, segments)).shift == shift_for(50_000)
}
