// Writes a route as bits, with the codes that a sample of routes has shown to be best.
//
// A trip is these fields, highest bit first, and then zeros up to a whole byte:
//
//   0                      for the empty trip, which has no other fields
//   1, a junction's code   where it starts
//   1, a segment's code    for each waypoint
//   0, a junction's code   where it ends
//
// There's no checksum, since one would be a large part of a trip's few bytes. A trip's checked form
// is those bytes and one more, which is described at the top of check_byte.stet.
//
// A saved codebook has the counts that its codes are made from. Its numbers are little-endian:
//
//   4 bytes    "DTR1"
//   8 bytes    the network's fingerprint
//   varints    for the ends and then the waypoints: how many were used, and for each of those, how
//              many unused ones come just before it, and how often it was used
//   4 bytes    the CRC-32 of all of the above, which codebook_checksum.stet adds and checks

import leb128
import xxh
import ./bit_string { Reader, Writer, bits_of, is_padding }
import ./code { Code }
import ./codebook_checksum { ends_in_checksum }
import ./graph { Graph }
import ./ranking { Ranking, Used }
import ./route { Route }

// This has to change if the format, the rule for ties or the way that codes are made from counts
// does.
const signature = "DTR1"
const header_size = 12

// `no_path` means that the bytes describe a trip that can't be driven in this network.
pub type Damaged = truncated | trailing_data | no_path

Damaged is Shown {
  fn text(self) -> Text {
    match self {
      :truncated => "the trip's bytes are cut short"
      :trailing_data => "there's more data after the end of the trip"
      :no_path => "the network has no way between two of the trip's points"
    }
  }
}

// With `damaged`, the check byte was right by chance, but the bytes before it aren't a trip.
pub type BadCheckedTrip = wrong_check | damaged(Damaged)

BadCheckedTrip is Shown {
  fn text(self) -> Text {
    match self {
      :wrong_check => "the bytes are damaged or were written with another codebook"
      :damaged(problem) => "{problem}"
    }
  }
}

pub type BadCodebook = unknown_format | corrupt | other_network

BadCodebook is Shown {
  fn text(self) -> Text {
    match self {
      :unknown_format => "this isn't a codebook that this version can read"
      :corrupt => "the codebook is damaged"
      :other_network => "the codebook was made for a different network"
    }
  }
}

// One code is for the junctions where trips start or end, and one is for waypoints.
pub type Codebook { ends: Code, waypoints: Code }
  // Nothing but the counts decides the codes.
  claim is_from_counts(@ends) and is_from_counts(@waypoints)

spec fn is_from_counts(code: Code) -> Bool {
  if Code.new(code.ranking.uses) returns made { identical(made, code) }
}

pub fn Codebook.train(graph: Graph, sample: [Route?]) -> Codebook {
  claim result.fits(graph)

  // A waypoint that the sample used more never has a longer code.
  claim every a in 0..graph.segments.size {
    every b in 0..graph.segments.size {
      if times_used(sample, a) > times_used(sample, b) { result.bits_for(a) <= result.bits_for(b) }
    }
  } by {
    result.waypoints.favors_used(a, b)
  }

  var ends = List.filled(graph.junction_count, u32(0))
  var waypoints = List.filled(graph.segments.size, u32(0))
  for done, found in sample {
    route = found else continue
    ends[route.start] += 1
    ends[route.end] += 1
    for at, waypoint in route.waypoints {
      invariant every segment, count in waypoints {
        count
          == times_used(sample[..done], segment)
            + route.waypoints[..at].count(each => each == segment)
      }

      waypoints[waypoint] += 1
    }
  }

  Codebook { ends: Code.new(ends), waypoints: Code.new(waypoints) }
}

pub spec fn Codebook.favors(self, graph: Graph, sample: [Route?]) -> Bool {
  every a in 0..graph.segments.size {
    every b in 0..graph.segments.size {
      if times_used(sample, a) > times_used(sample, b) { @bits_for(a) <= @bits_for(b) }
    }
  }
}

spec fn times_used(sample: [Route?], segment: Int) -> Int {
  sample.sum(found => if found is some(route) {
    route.waypoints.count(each => each == segment)
  } else {
    0
  })
}

// There's a code for each of the network's junctions and segments.
pub spec fn Codebook.fits(self, graph: Graph) -> Bool {
  @ends.size() == graph.junction_count and @waypoints.size() == graph.segments.size
}

pub spec fn Codebook.bits_for(self, segment: Int) -> Int { @waypoints.length_of(segment) }

pub fn Codebook.waypoint_bits(self, segment: u32) -> Size {
  claim result == @bits_for(segment)

  @waypoints.length(segment)
}

// The route only names junctions and segments that have codes.
pub spec fn Codebook.has_codes_for(self, route: Route?) -> Bool {
  some(points) = route else return true
  max(points.start, points.end) < @ends.size()
    and every waypoint in points.waypoints { waypoint < @waypoints.size() }
}

// The bytes are the route's, in the format that's described above.
pub spec fn Codebook.spells(self, bytes: [u8], route: Route?) -> Bool {
  @has_codes_for(route)
    and @fields_of(route).is_prefix_of(bits_of(bytes))
    and is_padding(bits_of(bytes)[@fields_of(route).size..])
}

spec fn Codebook.fields_of(self, route: Route?) -> [Bool] {
  some(points) = route else return [false]
  [true] + @ends.bits_of(points.start) + @fields_after(points, 0)
}

// The fields that follow the start and some of the waypoints.
spec fn Codebook.fields_after(self, route: Route, done: Int) -> [Bool] {
  decreases route.waypoints.size - done

  waypoint = route.waypoints.get(done) else return [false] + @ends.bits_of(route.end)
  [true] + @waypoints.bits_of(waypoint) + @fields_after(route, done + 1)
}

// The empty trip has no route.
pub fn Codebook.encode(self, route: Route?) -> List<u8> {
  claim @spells(result, route)

  var output = Writer.new()
  output.put(route is not none)
  some(points) = route else return output.finish()
  @ends.write(points.start, edit output)
  for done, waypoint in points.waypoints {
    invariant output.bits + @fields_after(points, done) == @fields_of(route)
    invariant every each in points.waypoints[..done] { each < @waypoints.size() }

    output.put(true)
    @waypoints.write(waypoint, edit output)
  }

  output.put(false)
  @ends.write(points.end, edit output)
  output.finish()
}

pub fn Codebook.decode(self, bytes: [u8]) -> Route? fails Damaged {
  claim every route: Route? {
    if @spells(bytes, route) { succeeds and result == route }
  }

  claim if succeeds { @has_codes_for(result) }
  claim never panics
  claim terminates

  var input = Reader.new(bytes)
  route = @read_fields(edit input)
  if not input.is_at_padding() { fail :trailing_data }
  route
}

// Returns how many bytes the first route takes, where more may follow it.
pub fn Codebook.size_of_first(self, bytes: [u8]) -> Size fails Damaged {
  claim every route: Route? {
    every size in 0..=bytes.size {
      if @spells(bytes[..size], route) { succeeds and result == size }
    }
  }

  claim if succeeds { result <= bytes.size }

  var input = Reader.new(bytes)
  _ = @read_fields(edit input)
  input.position.ceil_div(8)
}

fn Codebook.read_fields(self, edit input: Reader) -> Route? {
  spec all = (old input).rest()
  claim every route: Route? {
    if @has_codes_for(route) and @fields_of(route).is_prefix_of(all) {
      succeeds and result == route and all == @fields_of(route) + input.rest()
    }
  }

  claim if succeeds { @has_codes_for(result) }

  if not read_bit(edit input) { return none }

  start = read_point(@ends, edit input)
  var waypoints = List<u32>()
  loop {
    invariant input.bytes == old input.bytes and waypoints.size <= input.position
    invariant every waypoint in waypoints { waypoint < @waypoints.size() }
    invariant every route: Route {
      if @has_codes_for(route) and @fields_of(route).is_prefix_of(all) {
        start == route.start
          and waypoints.is_prefix_of(route.waypoints)
          and @fields_after(route, waypoints.size) + all[@fields_of(route).size..] == input.rest()
      }
    }

    decreases 8 * input.bytes.size - input.position

    if not read_bit(edit input) { break }
    waypoints.push(read_point(@waypoints, edit input))
  }

  Route { start, waypoints, end: read_point(@ends, edit input) }
}

inline fn read_bit(edit input: Reader) -> Bool { input.next() else fail Damaged.truncated }

// A code has no symbols only if the network has no segments, and so no trips.
inline fn read_point(code: Code, edit input: Reader) -> u32 {
  code.read(edit input) else fail if code.size() == 0 { Damaged.no_path } else { Damaged.truncated }
}

// The bytes are this codebook's, for this network.
pub spec fn Codebook.is_saved_as(self, graph: Graph, saved: [u8]) -> Bool {
  is_sealed(graph, saved)
    and saved[header_size..saved.size - 4]
      == counts_of(@ends.ranking.used) + counts_of(@waypoints.ranking.used)
}

// The bytes have the signature, the network's fingerprint and their own checksum.
pub spec fn is_sealed(graph: Graph, saved: [u8]) -> Bool {
  header_size + 4 <= saved.size <= 1 << 48
    and saved.starts_with(signature)
    and saved.le64(signature.size) == graph.fingerprint
    and ends_in_checksum(saved)
}

spec fn counts_of(used: [Used]) -> [u8] { leb128.encoding(used.size) + counts_from(used, 0) }

spec fn counts_from(used: [Used], at: Int) -> [u8] {
  decreases used.size - at

  each = used.get(at) else return []
  leb128.encoding(max(each.symbol - symbol_after(used, at), 0))
    + leb128.encoding(each.count)
    + counts_from(used, at + 1)
}

// The symbol after the first `count` that were used.
spec fn symbol_after(used: [Used], count: Int) -> Int { (used.get(count - 1)?.symbol else -1) + 1 }

pub fn Codebook.save(self, graph: Graph) -> List<u8> {
  claim @is_saved_as(graph, result)

  var saved = copy signature.bytes
  saved.put_le64(graph.fingerprint)
  put_uses(@ends.ranking.used, edit saved)
  put_uses(@waypoints.ranking.used, edit saved)
  codebook_checksum.append(edit saved)
  saved
}

// The key for trips' check bytes.
pub fn Codebook.check_key(self, graph: Graph) -> u64 { xxh.xxh64(@save(graph)) }

pub fn Codebook.load(graph: Graph, saved: [u8]) -> Codebook fails BadCodebook {
  claim if succeeds { result.fits(graph) and is_sealed(graph, saved) }
  claim every book: Codebook {
    if book.fits(graph) and book.is_saved_as(graph, saved) { succeeds and identical(result, book) }
  }

  if not saved.starts_with(signature) { fail :unknown_format }
  body = saved[..saved.size - 4]
  if body.size < header_size or not codebook_checksum.is_right(saved) { fail :corrupt }
  if body.le64(signature.size) != graph.fingerprint { fail :other_network }

  var at = header_size
  ends = read_uses(body, edit at, graph.junction_count) else fail :corrupt
  waypoints = read_uses(body, edit at, graph.segments.size) else fail :corrupt
  if at < body.size { fail :corrupt }
  Codebook { ends: Code.new(ends), waypoints: Code.new(waypoints) }
}

fn put_uses(used: [Used], edit output: List<u8>) {
  claim output == old output + counts_of(used)

  leb128.put(edit output, u64(used.size))
  var next = 0
  for at, Used { symbol, count } in used {
    invariant next == symbol_after(used, at)
      and output + counts_from(used, at) == old output + counts_of(used)

    leb128.put(edit output, u64(symbol - next))
    leb128.put(edit output, count)
    next = symbol + 1
  }
}

fn read_uses(input: [u8], edit at: Int, symbol_count: Size) -> List<u32>? {
  claim if result is some(uses) { uses.size == symbol_count }
  claim every saved: Ranking {
    if saved.size == symbol_count and appears_at(input, counts_of(saved.used), old at) {
      result is some(uses) and uses == saved.uses and at == old at + counts_of(saved.used).size
    }
  }

  var uses = List.filled(symbol_count, u32(0)), next = 0
  count = try read_u32(input, edit at)
  for done in 0..count {
    invariant uses.size == symbol_count
    invariant every saved: Ranking {
      if saved.size == symbol_count and appears_at(input, counts_of(saved.used), old at) {
        count == saved.used.size
          and next == symbol_after(saved.used, done)
          and appears_at(input, counts_from(saved.used, done), at)
          and at + counts_from(saved.used, done).size == old at + counts_of(saved.used).size
          and every symbol, each in uses {
            each == if symbol < next { saved.uses[symbol] } else { 0 }
          }
      }
    }

    prove every saved: Ranking { saved.skips_unused(done) } by { saved.has_gap(done) }
    symbol = next + try read_u32(input, edit at)
    if symbol >= symbol_count { return none }
    uses[symbol] = try read_u32(input, edit at)
    next = symbol + 1
  }

  prove every saved: Ranking { saved.skips_unused(count) } by { saved.has_gap(count) }
  uses
}

fn read_u32(input: [u8], edit at: Int) -> u32? {
  claim every n: u32 {
    if appears_at(input, leb128.encoding(n), old at) {
      result == n and at == old at + leb128.encoding(n).size
    }
  }

  u32.of(try leb128.read(input, edit at))
}
