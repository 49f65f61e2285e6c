// A compressed index of car trips, which counts those that followed an exact run of streets.

pub module

import ./core/network

// One direction of a street, as in `Road { from: 4, to: 7 }`, where 4 and 7 are junctions.
pub type Road = network.Road

// A road's position in the list of roads, as a u32. Trips and routes are lists of these.
pub type Segment = network.Segment

// Why a trip or a route can't be driven: `empty`, `unknown_segment(at)` or `disconnected(at)`.
pub type RouteError = network.RouteError
