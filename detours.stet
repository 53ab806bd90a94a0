// Compresses a fleet's trips by storing only where each car left the shortest path.
//
// A trip is a list of segment numbers, in which each segment starts where the one before it ends.

pub module

import ./archive
import ./check_byte { but_last, is_right }
import ./codebook { Codebook, is_sealed }
import ./graph { Graph }
import ./legs { are_waypoints }
import ./network
import ./paths { Path, is_chosen, is_direct, leads }
import ./route { Route, Routes, are_routes_of, is_route_of }
import ./navigator { Navigator }
import ./search
import ./training

pub type Segment = graph.Segment
pub type Exit = graph.Exit
pub type Network = network.Network
pub type BadNetwork = graph.BadNetwork
pub type BadTrip = graph.BadTrip
pub type BadSample = training.BadSample
pub type Damaged = codebook.Damaged
pub type BadCheckedTrip = codebook.BadCheckedTrip
pub type BadCodebook = codebook.BadCodebook
pub type Archive = archive.Archive
pub type Condition = archive.Condition
pub type Counts = archive.Counts
pub type NotAnArchive = archive.NotAnArchive
pub type BadAddition = archive.BadAddition
pub type BadRead = archive.BadRead

// Encodes and decodes the trips of one network. Its methods edit only its scratch space, so an
// answer never depends on the calls before it. A copy has its own scratch space and shares the
// rest, so give each thread one.
pub type Codec {
  internal readonly graph: Frozen<Graph>,
  internal readonly codebook: Frozen<Codebook>,
  check_key: u64,
  navigator: Navigator,
}
  claim @navigator.is_for(@graph) and @codebook.fits(@graph)
  claim if @codebook.check_key(@graph) returns key { @check_key == key }

// Makes a codec that gives shorter codes to the places that the sample's trips use most. It can
// encode any trip, even if the sample is empty. Only a codec with the same codes can decode what it
// writes.
pub fn Codec.train(network: Network, sample: [List<u32>]) -> Codec fails BadSample {
  claim succeeds == every trip in sample { network.can_drive(trip) }
  claim if succeeds { result.is_for(network) and result.is_trained_on(sample) }

  // The slower search is costly to set up, so that's done at most once.
  claim search.Search.new.calls.size <= 1

  navigator = Navigator.new(network)
  routes = training.routes_of(network.graph, sample, navigator)
  codebook = Frozen.of(Codebook.train(network.graph, routes))

  // These are the routes that `is_trained_on` asks for.
  prove are_routes_of(network.graph.segments, sample, Routes { all: routes }.all)
  Codec { graph: network.graph, codebook, check_key: codebook.check_key(network.graph), navigator }
}

// Returns the codes as bytes. Keep them, and the network, for as long as any trip that was encoded.
pub fn Codec.save_codebook(self) -> List<u8> {
  claim @is_saved_as(result)

  @codebook.save(@graph)
}

// Makes a codec with the codes that `save_codebook` returned. The network has to be the same in
// every number, since a change to one length could change where a trip's bytes lead.
pub fn Codec.load(network: Network, saved: [u8]) -> Codec fails BadCodebook {
  claim if succeeds { result.is_for(network) and is_sealed(network.graph, saved) }
  claim every saver: Codec {
    if saver.is_for(network) and saver.is_saved_as(saved) { succeeds and result.matches(saver) }
  }

  codebook = Frozen.of(Codebook.load(network.graph, saved))
  navigator = Navigator.new(network)
  Codec { graph: network.graph, codebook, check_key: codebook.check_key(network.graph), navigator }
}

pub fn Codec.encode(edit self, trip: [u32]) -> List<u8> fails BadTrip {
  claim succeeds == (old self).can_drive(trip)
  claim if succeeds { @is_encoding(result, trip) }
  claim @matches(old self)

  @codebook.encode(route.of_trip(@graph, trip, edit @navigator))
}

// Damage isn't always noticed, but what's returned is always a trip that can be driven.
pub fn Codec.decode(edit self, bytes: [u8]) -> List<u32> fails Damaged {
  claim every trip: List<u32> {
    if @is_encoding(bytes, trip) { succeeds and result == trip }
  }

  claim if succeeds { @can_drive(result) }
  claim @matches(old self)

  found = @codebook.decode(bytes) else return []
  trip = found.trip(@graph, edit @navigator)
  proof route.comes_back(@graph, found, trip)
  trip else fail :no_path
}

// Returns what `encode` does, and then a check byte that depends on the codebook and the network
// too.
pub fn Codec.encode_checked(edit self, trip: [u32]) -> List<u8> fails BadTrip {
  claim succeeds == (old self).can_drive(trip)
  claim if succeeds { @is_checked_form(result, trip) }
  claim @matches(old self)

  bytes = @encode(trip)
  check_byte.append(@check_key, bytes)
}

// Reads what `encode_checked` wrote. It always refuses that if it has one byte changed, is cut
// short or has bytes added. With worse damage, or another codebook or network, up to about 1 trip
// in 256 gets through.
pub fn Codec.decode_checked(edit self, bytes: [u8]) -> List<u32> fails BadCheckedTrip {
  claim every trip: List<u32> {
    if @is_checked_form(bytes, trip) { succeeds and result == trip }
  }

  claim if succeeds { @can_drive(result) }
  claim @matches(old self)

  // A wrong check byte is refused before any path is searched for.
  claim if not (old self).has_check_byte(bytes) {
    fails :wrong_check and Navigator.trip never called
  }

  plain = check_byte.strip(@check_key, bytes) else fail :wrong_check
  @decode(plain) catch problem { fail :damaged(problem) }
}

// Returns the segments by which a trip left the shortest path. They're what `encode` stores, along
// with the trip's two ends.
pub fn Codec.waypoints(edit self, trip: [u32]) -> List<u32> fails BadTrip {
  claim succeeds == @can_drive(trip)
  claim if succeeds {
    result.is_empty() == @is_chosen_path(trip)
      and (trip.is_empty() or are_waypoints(@graph.segments, trip, result))
  }

  claim @matches(old self)

  found = route.of_trip(@graph, trip, edit @navigator) else return []
  proof legs.direct_has_none(@graph.segments, trip, found.waypoints)
  found.waypoints
}

// Returns the length of a segment's code as a waypoint, or none if there's no such segment.
pub fn Codec.waypoint_bits(self, segment: u32) -> Size? {
  claim if result is some(bits) {
    bits == @codebook.bits_for(segment)
  } else {
    segment >= @graph.segments.size
  }

  if segment < @graph.segments.size { @codebook.waypoint_bits(segment) } else { none }
}

// Returns the trip between two junctions that needs no waypoints, or none if there's no way between
// them in the network. Of equally short paths, it's the one whose last segment has the lowest
// number, then whose last but one has, and so on.
pub fn Codec.shortest_path(edit self, from: u32, to: u32) -> List<u32>? {
  claim if result is some(path) {
    is_chosen(@graph.segments, from, path, to) and @is_chosen_path(path) and @can_drive(path)
  }

  claim result is none or max(from, to) < @graph.junction_count
  claim if result is none and max(from, to) < @graph.junction_count {
    every way: Path { not leads(@graph.segments, from, way.segments, to) }
  }

  claim @matches(old self)

  if max(from, to) >= @graph.junction_count { return none }

  found = @navigator.trip(@graph, from, [], to)
  proof route.is_one_leg(@graph, from, to, found)
  found
}

pub spec fn Codec.segments(self) -> [Segment] { @graph.segments }

pub spec fn Codec.can_drive(self, trip: [u32]) -> Bool { @graph.can_drive(trip) }

// The trip is the chosen path between its own two ends.
pub spec fn Codec.is_chosen_path(self, trip: [u32]) -> Bool { is_direct(@graph.segments, trip) }

// The bytes hold the trip's two ends and its waypoints.
pub spec fn Codec.is_encoding(self, bytes: [u8], trip: [u32]) -> Bool {
  any found: Route? {
    @codebook.spells(bytes, found) and is_route_of(@graph.segments, trip, found)
  }
}

pub spec fn Codec.is_checked_form(self, bytes: [u8], trip: [u32]) -> Bool {
  @is_encoding(but_last(bytes), trip) and @has_check_byte(bytes)
}

// The last byte is this codec's check byte for the others.
pub spec fn Codec.has_check_byte(self, bytes: [u8]) -> Bool { is_right(@key(), bytes) }

internal spec fn Codec.key(self) -> u64 { @check_key }

// A waypoint that the trips have more often never has a longer code.
pub spec fn Codec.is_trained_on(self, sample: [List<u32>]) -> Bool {
  any routes: Routes {
    are_routes_of(@graph.segments, sample, routes.all) and @codebook.favors(@graph, routes.all)
  }
}

// The two codecs differ only in their scratch space.
pub spec fn Codec.matches(self, other: Codec) -> Bool {
  identical(@graph, other.graph)
    and identical(@codebook, other.codebook)
    and @check_key == other.check_key
}

pub spec fn Codec.is_for(self, network: Network) -> Bool { identical(@graph, network.graph) }

pub spec fn Codec.is_saved_as(self, saved: [u8]) -> Bool { @codebook.is_saved_as(@graph, saved) }
