// A made-up region of two towns that no road joins, and a fleet that drives in both. At a side of
// 300, these are what LIMITS.md calls "the towns".

import detours { Codec, Network, Segment }
import random
import ../demo/road { Road }

// The fewest and the most segments in a trip that the fleet accepts.
const shortest_trip = 24
const longest_trip = 1100

// `crossings` has the junctions of a square grid, row by row.
data Town { side: Size, crossings: List<u32>, popular: List<u32> }

pub type Region {
  pub readonly junction_count: Size = 0,
  pub readonly segments: List<Segment> = [],
  towns: List<Town> = [],
}

// The larger town is `side` blocks across, and the smaller has a tenth of all the junctions.
pub fn Region.new(side: Size, edit rng: random.Rng) -> Region {
  var region = Region {}
  region.add_town(side, edit rng)
  region.add_town(side / 3, edit rng)
  region.shuffle(edit rng)
  region
}

fn Region.add_junction(edit self) -> u32 {
  @junction_count += 1
  u32(@junction_count - 1)
}

fn Region.add_town(edit self, side: Size, edit rng: random.Rng) {
  crossings = List.filled_by(side * side, _ => @add_junction())
  for at, here in crossings {
    (x, y) = (at % side, at / side)
    if x > 0 { @add_road(crossings[at - 1], here, Road.along(y), edit rng) }
    if y > 0 {
      @add_road(crossings[at - side], here, Road.along(x), edit rng)
    }

    if rng.chance(0.1) {
      dead_end = @add_junction()
      @add_pieces(here, dead_end, :street, true, edit rng)
    }
  }

  popular = List.filled_by(40, _ => crossings[rng.below(crossings.size)])
  @towns.push(Town { side, crossings, popular })
}

// Some streets are missing, and some are one-way.
fn Region.add_road(edit self, a: u32, b: u32, road: Road, edit rng: random.Rng) {
  if road == :street and rng.chance(0.1) { return }
  (from, to) = if rng.chance(0.5) { (a, b) } else { (b, a) }
  is_two_way = road != :street or rng.chance(0.8)
  @add_pieces(from, to, road, is_two_way, edit rng)
}

// Adds a road that's split at up to two bends.
fn Region.add_pieces(
  edit self,
  start: u32,
  end: u32,
  road: Road,
  is_two_way: Bool,
  edit rng: random.Rng,
) {
  pieces = 1 + rng.below(3)
  var from = start
  for piece in 1..=pieces {
    to = if piece == pieces { end } else { @add_junction() }
    length = u32(road.block_time * rng.between(70, 130) / (100 * pieces))
    @segments.push(Segment { from, to, length })
    if is_two_way { @segments.push(Segment { from: to, to: from, length }) }
    from = to
  }
}

fn Region.shuffle(edit self, edit rng: random.Rng) {
  var numbers = List.filled_by(@junction_count, junction => u32(junction))
  rng.shuffle(edit numbers)
  rng.shuffle(edit @segments)
  for edit segment in @segments {
    segment = Segment { ..segment, from: numbers[segment.from], to: numbers[segment.to] }
  }

  for edit town in @towns {
    for edit junction in town.crossings { junction = numbers[junction] }
    for edit junction in town.popular { junction = numbers[junction] }
  }
}

// Most trips leave the shortest path up to five times, and one in twenty does dozens of times.
pub fn Region.trips(self, count: Size, edit rng: random.Rng) -> List<List<u32>> {
  network = Network.new(@junction_count, @segments)
  var car = Car { network, planner: Codec.train(network, []) }, trips = List<List<u32>>()
  while trips.size < count {
    town = @towns[Int(rng.chance(0.1))]
    detours = if rng.chance(0.05) { rng.between(24, 60) } else { rng.below(6) }
    if car.drive(town, detours, edit rng)
        and min(shortest_trip, town.side) <= car.trip.size <= longest_trip {
      trips.push(car.trip[..].list())
    }
  }

  trips
}

fn Town.stop(self, edit rng: random.Rng) -> u32 {
  if rng.chance(0.5) {
    @popular[rng.below(@popular.size)]
  } else {
    @crossings[rng.below(@crossings.size)]
  }
}

type Car { network: read Network, planner: Codec, here: u32 = 0, trip: List<u32> = [] }

// Returns false if the car gets stuck, since a few junctions are cut off.
fn Car.drive(edit self, town: Town, detours: Int, edit rng: random.Rng) -> Bool {
  @trip.clear()
  @here = town.stop(edit rng)
  end = town.stop(edit rng)
  for left in reverse 0..detours {
    plan = @planner.shortest_path(@here, end) else return false
    @follow(plan.first_items(rng.below(2 * plan.size / (left + 2) + 1)))
    left_at = @here
    match rng.below(5) {
      0 => {  // A U-turn.
        @wander(1 + rng.below(3), edit rng)
        if not @head_for(left_at) { return false }
      }
      1 => {  // A loop.
        @wander(6 + rng.below(10), edit rng)
        if not @head_for(left_at) { return false }
      }
      else => @wander(1 + rng.below(16), edit rng)
    }
  }

  @head_for(end)
}

fn Car.head_for(edit self, junction: u32) -> Bool {
  @follow(@planner.shortest_path(@here, junction) else return false)
  true
}

fn Car.follow(edit self, path: [u32]) {
  @trip.extend(path)
  if path.last() is some(last) { @here = @network.segments[last].to }
}

// Takes turns at random, and only turns around where it has to.
fn Car.wander(edit self, segments: Int, edit rng: random.Rng) {
  for _ in 0..segments {
    exits = @network.exits_of(@here)
    behind = @trip.last().map(last => @network.segments[last].from)
    onward = exits.filter(exit => exit.to != behind)
    exit = rng.choice(onward) else exits.first() else return
    @follow([exit.segment])
  }
}
