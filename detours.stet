// Compresses a fleet's trips by storing only where each car left the shortest path.

pub module

import ./network

pub type Segment = network.Segment
pub type Network = network.Network
pub type BadNetwork = network.BadNetwork
pub type BadTrip = network.BadTrip
