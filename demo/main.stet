// Indexes a day of simulated trips in a small city, and asks about a delivery van's route.

import random
import tripindex { Builder, Estimate, Index, Piece, Segment }
import ./city { City, Junction }

const trip_count = 20_000
const min_passages = 50
const percentile = 50

fn main() {
  hubs = [Junction { x: 0, y: 4 }, Junction { x: 8, y: 8 }, Junction { x: 12, y: 0 }]
  town = City(13, hubs.list())
  var builder = Builder(town.roads), rng = random.new(1), traffic = random.new(2), driven = 0
  for _ in 0..trip_count {
    trip = town.random_trip(edit rng)
    builder.add_timed(trip, town.random_seconds(trip, edit traffic))
    driven += trip.size
  }

  index = builder.finish()
  Console.print("{trip_count} trips drove {driven} segments, which is {4 * driven} bytes as lists.")
  Console.print("The index takes {index.size_in_bytes()} bytes, with a time for each segment.\n")

  route =
    town.route(hubs[0], [(:east, 8), (:south, 6), (:east, 3), (:north, 2), (:east, 1), (:north, 8)])
  for size in [1, 4, 8, 12] { print_next_turns(town, index, route[..size]) }

  pieces = index.divide(route, min_passages)
  Console.print("\nThe whole route, in the fewest pieces that have {min_passages} passages each:\n")
  print_map(town, route, pieces)
  for number, piece in pieces {
    segments = (piece.end - piece.start).with_noun("segment", "segments")
    flag = if piece.is_thin { ", thinly traveled" } else { "" }
    Console.print("{Char(label(number, piece))}  {segments}, {piece.count} passages{flag}")
  }

  Console.print("\nIts estimate, at percentile {percentile} of each piece's times:\n")
  print_estimate(index.estimate(route, min_passages, percentile))
}

fn print_estimate(estimate: Estimate) {
  for piece in estimate.pieces {
    time = if piece.time is some(seconds) { "{seconds} s" } else { "no time" }
    passages = piece.count.with_noun("timed passage", "timed passages")
    flag = if piece.is_thin { ", thinly traveled" } else { "" }
    Console.print("Segments {piece.start}..{piece.end}: {time}, from {passages}{flag}")
  }

  if estimate.total is some(total) {
    Console.print("Total: about {total} s")
  } else {
    Console.print("There's no total, since a piece has no time.")
  }
}

fn print_next_turns(town: City, index: Index, route: [Segment]) {
  passages = index.follow(route)
  next = passages.next_turns()
  turns = next.turns.map(turn => "{turn.count} {town.headings[turn.segment].name}").join(", ")
  Console.print("Up to segment {route.size}: {passages.count()} passages")
  Console.print("  next: {turns}, and {next.ended} ended")
}

fn label(number: Int, piece: Piece) -> u8 {
  if piece.is_thin { '!' } else { u8('A' + number % 26) }
}

// Draws each junction as a dot, and each segment of the route as its piece's label.
fn print_map(town: City, route: [Segment], pieces: [Piece]) {
  var rows = List.filled(2 * town.width - 1, List.filled(4 * town.width - 3, u8(' ')))
  for y in 0..town.width {
    for x in 0..town.width { rows[2 * y][4 * x] = '.' }
  }

  for number, piece in pieces {
    for segment in route[piece.start..piece.end] {
      from = town.junction(town.roads[segment].from)
      to = town.junction(town.roads[segment].to)
      rows[from.y + to.y][2 * (from.x + to.x)] = label(number, piece)
      rows[2 * to.y][4 * to.x] = '+'
    }
  }

  for row in rows { Console.print("   {row.utf8_lossy()}".trim_end()) }
  Console.print("")
}
