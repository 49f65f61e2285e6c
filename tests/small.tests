// Every answer, in every world of up to two short trips on three roads.

import tripindex { Segment }
import ./plain
import ./worlds { loops }

fn all_routes(max_size: Int) -> List<List<Segment>> {
  var routes = List<List<Segment>>()
  for size in 1..=max_size {
    for number in 0..Int(3).pow(size) {
      routes.push(List.filled_by(size, at => u32(number / Int(3).pow(at) % 3)))
    }
  }

  routes
}

fn expect_plain_answers(trips: List<List<Segment>>, routes: [List<Segment>]) {
  index = loops(3, trips).index()
  for route in routes {
    passages = index.follow(route)
    next = passages.next_turns()
    expect passages.count() == plain.count(trips, route) and next.ended == plain.ended(trips, route)
    expect next.turns.map(turn => (turn.segment, Int(turn.count))) == plain.turns(trips, route)
    for min_passages in 1..=2 {
      expect index.divide(route, min_passages).size
        == plain.fewest_pieces(trips, route, min_passages)
    }
  }
}

test "every small world has the plain answers" {
  set_time_limit(120s)
  (trips, routes) = (all_routes(3), all_routes(4))
  for at, first in trips {
    expect_plain_answers([first], routes)
    for second in trips[at..] { expect_plain_answers([first, second], routes) }
  }
}
