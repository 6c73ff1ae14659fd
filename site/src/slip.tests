import ./effort { Footing, Friction, Slack }

fn even_ground(columns: Size, depth: Size) -> List<List<Footing>> {
  List.filled(columns, List.filled(depth, Footing { friction: 70 }))
}

test "in even sand, a path ramps up to the surface at about 30 degrees" {
  path = easiest(even_ground(120, 60)).path
  ramp = path.filter(y => y > 0)
  expect path[path.size - 1] >= 60
  expect 25.0 < (60.0 / F64(ramp.size * effort.cell_width)).atan().to_degrees() < 35.0
}

test "a path runs along a slippery floor, to get out from under a heavy load" {
  var ground = even_ground(40, 90) + even_ground(80, 30)
  for edit column in ground { column[0].friction = 10 }
  expect easiest(ground).path[..30].all(y => y == 0)
}

test "a path follows a weak line" {
  var ground = even_ground(120, 20)
  weak_line = List.filled_by(26, x => Size(max(x - 5, 0)))
  for x, y in weak_line[..25] { ground[x][y].friction = 5 }
  expect easiest(ground).path == weak_line
}

test "a path turns somewhere else if the sand is jammed where it would have" {
  var ground = even_ground(120, 20)
  foot = easiest(ground).path.find_last_where(y => y == 0) else panic("it starts on the floor")
  for edit footing in ground[foot] { footing.slack = Slack { up: 0, down: 9 } }
  expect easiest(ground).path.find_last_where(y => y == 0) == foot + 1
}

test "there's a path even with no sand at the wall, or no room to reach the surface" {
  expect easiest(even_ground(9, 0)) == Slip { path: [0], work: 0 }
  expect easiest(even_ground(4, 50)).path == [0, 1, 3, 6]
}

// Tries every way on from here.
fn least_by_trying(ground: Ground, x: Size, y: Size, rise: Rise) -> Int {
  if x + 1 == ground.size or y >= ground[x].size { return tip_work(ground, x, y) }
  var works = List<Int>()
  for turn in [-1, 0, 1] {
    next = Rise.of(rise + turn) else continue
    if y + next < 0 { continue }
    here = overburden(ground, x, y).bend_work(rise, next) + slide_work(ground, x, y, next)
    works.push(here + least_by_trying(ground, x + 1, y + next, next))
  }

  works.min() else panic("a path can always go on")
}

test "the search agrees with trying every path" (columns: [List<(Friction, (u8, u8)?)>; 7]) {
  ground = columns.map(column => column.map(((friction, room)) => {
    Footing { friction, slack: room.map(((up, down)) => Slack { up: up % 4, down: down % 4 }) }
  }))

  expect easiest(ground).work == least_by_trying(ground, 0, 0, 0)
}
