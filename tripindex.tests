test "a trip that doesn't fit is refused, and a shorter one is still accepted" {
  var builder = Builder { ..Builder([Road { from: 0, to: 0 }]), room: 6 }
  builder.add([0, 0])
  expect builder.add([0, 0, 0]) fails Full {}
  builder.add([0, 0])
  expect builder.add([0]) fails Full {}

  index = builder.finish()
  expect index.follow([0]).count() == 4
}

expect "{Full {}}" == "an index holds at most 4294967295 roads, trips and trip segments"

test "a timed trip takes the same room, and is only refused as full if it has no fault" {
  var builder = Builder { ..Builder([Road { from: 0, to: 0 }]), room: 6 }
  builder.add_timed([0, 0], [1, 2])
  expect builder.add_timed([0, 0, 1], [3]) fails :unknown_segment(2)
  expect builder.add_timed([0, 0, 0], [-1]) fails :wrong_count(3, 1)
  expect builder.add_timed([0, 0, 0], [3, 4, -1]) fails :out_of_range(2)
  expect builder.add_timed([0, 0, 0], [3, 4, 5]) fails Full {}
  builder.add_timed([0, 0], [6, 7])
  expect builder.add([0]) fails Full {}

  index = builder.finish()
  expect index.follow([0]).count() == 4 and index.follow([0]).times() == [1, 2, 6, 7]
}

test "so does a trip with blanks, and one that's refused leaves no blank behind" {
  var builder = Builder { ..Builder([Road { from: 0, to: 0 }]), room: 8 }
  builder.add_partly_timed([0, 0], [1, none])
  builder.add_partly_timed([0], [none])
  expect builder.add_partly_timed([0, 0, 0], [none]) fails :wrong_count(3, 1)
  expect builder.add_partly_timed([0, 0, 0], [none, 4, -1]) fails :out_of_range(2)
  expect builder.add_partly_timed([0, 0, 0], [none, 4, 5]) fails Full {}
  expect builder.add_partly_timed([0, 0, 0], [none, none, none]) fails Full {}
  builder.add_partly_timed([0, 0], [6, 7])
  expect builder.add([0]) fails Full {}

  index = builder.finish()
  expect index.follow([0]).count() == 5 and index.follow([0]).times() == [1, 6, 7]
}
