// Writes a route as bits, with the codes that a sample of routes has shown to be best.
//
// A trip is these fields, highest bit first, and then zeros up to a whole byte:
//
//   0                      for the empty trip, which has no other fields
//   1, a junction's code   where it starts
//   1, a segment's code    for each waypoint
//   0, a junction's code   where it ends
//
// There's no checksum, since one would be a large part of a trip's few bytes.

import cursor
import cursor/bits
import ./code { Code }
import ./network { Network }
import ./route { Route }

// `no_path` means that the bytes describe a trip that can't be driven in this network.
pub type Damaged = truncated | trailing_data | no_path

Damaged is Shown {
  fn text(self) -> Text {
    match self {
      :truncated => "the trip's bytes are cut short"
      :trailing_data => "there's more data after the end of the trip"
      :no_path => "the network has no way between two of the trip's points"
    }
  }
}

// One code is for the junctions where trips start or end, and one is for waypoints.
pub type Codebook { ends: Code, waypoints: Code }

pub fn Codebook.train(network: Network, sample: [Route]) -> Codebook {
  var ends = List.filled(network.junction_count, u32(0))
  var waypoints = List.filled(network.segments.size, u32(0))
  for route in sample {
    ends[route.start] += 1
    ends[route.end] += 1
    for waypoint in route.waypoints { waypoints[waypoint] += 1 }
  }

  Codebook { ends: Code.new(ends), waypoints: Code.new(waypoints) }
}

pub fn Codebook.waypoint_bits(self, segment: u32) -> Size { @waypoints.length(segment) }

// The empty trip has no route.
pub fn Codebook.encode(self, route: Route?) -> List<u8> {
  some(points) = route else return [0]
  var output = bits.Writer.new()
  output.put(1, 1)
  @ends.write(points.start, edit output)
  for waypoint in points.waypoints {
    output.put(1, 1)
    @waypoints.write(waypoint, edit output)
  }

  output.put(0, 1)
  @ends.write(points.end, edit output)
  output.finish()
}

pub fn Codebook.decode(self, bytes: [u8]) -> Route? fails Damaged {
  var input = bits.reader(bytes)
  route = @read_fields(edit input) catch cursor.Error(_) { fail Damaged.truncated }
  if input.align() != 0 or input.remaining() > 0 { fail :trailing_data }
  route
}

fn Codebook.read_fields(self, edit input: bits.Reader) -> Route? {
  if input.unsigned(1) == 0 { return none }

  start = read_point(@ends, edit input)
  var waypoints = List<u32>()
  while input.unsigned(1) == 1 { waypoints.push(read_point(@waypoints, edit input)) }
  Route { start, waypoints, end: read_point(@ends, edit input) }
}

// A code has no symbols only if the network has no segments, and so no trips.
fn read_point(code: Code, edit input: bits.Reader) -> u32 {
  code.read(edit input) else fail Damaged.no_path
}
