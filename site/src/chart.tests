fn sample() -> Chart { Chart.written([10, 30, 60], [4, 2, 1, 2, 3]) }

test "each frame shows the drawing that's held over it" {
  expect List.filled_by(12, frame => sample().drawing_at(frame))
    == [0, 0, 0, 0, 1, 1, 2, 3, 3, 4, 4, 4]
}

test "a tick pushes its neighbors along, and stops short of a key pose" {
  var chart = sample()
  chart.move_tick(1, 400)
  expect chart.ticks == [0, 400, 410, 600, 1000]
  chart.move_tick(1, 5000)
  expect chart.ticks == [0, 970, 980, 990, 1000]
  chart.move_tick(2, -5000)
  expect chart.ticks == [0, 10, 20, 990, 1000]
}

test "the key poses can't be moved" {
  var chart = sample()
  chart.move_tick(each(0, 4), 500)
  chart.move_edge(each(0, 5), 6)
  expect chart == sample()
}

test "a longer hold borrows from the nearest later drawing with a frame to spare, then from earlier ones" {
  var chart = sample()
  chart.lengthen(1)
  expect chart.holds() == [4, 3, 1, 1, 3]
  for _ in 0..3 { chart.lengthen(1) }
  expect chart.holds() == [3, 6, 1, 1, 1]
  for _ in 0..9 { chart.lengthen(1) }
  expect chart.holds() == [1, 8, 1, 1, 1]
}

test "a shorter hold passes its frame to a neighbor, and never gives up its last" {
  var chart = sample()
  chart.shorten(2)
  expect chart == sample()
  chart.shorten(0)
  expect chart.holds() == [3, 3, 1, 2, 3]
  chart.shorten(4)
  expect chart.holds() == [3, 3, 1, 3, 2]
}

expect sample().evened() == Chart.written([25, 50, 75], [2, 2, 3, 2, 3])
expect Chart.written([1, 2], [1, 1, 1, 9]).evened() == Chart.written([33, 67], [3, 3, 3, 3])
expect List.filled_by(5, drawing => sample().label(drawing)) == ["A", "1", "2", "3", "B"]
