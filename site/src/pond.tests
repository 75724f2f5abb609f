const plain = Traits { rear_tenths: 40, footprint: 200, nooks: 60, lean: 0 }

// These are too soggy to hop, and no stray crumbs come, so only the test moves things.
fn still_pond(offsets: [F64]) -> Pond {
  var scene = Pond { ..Pond(1), seconds_to_stray: 1000.0 }
  for id, x in offsets {
    scene.launch(id, plain, Condition { wetness: 100.0, fullness: 0.0 })
    scene.change(id, it => it.at = water.middle + Vector { x })
  }

  scene
}

fn run(edit scene: Pond, seconds: Int) {
  for _ in 0..seconds * 20 { scene.advance(0.05, 0) }
}

fn fullness(scene: Pond) -> List<F64> { scene.swimmers.map(it => it.condition.fullness.round()) }

test "a crumb that two can reach is eaten once, by the nearer" {
  var scene = still_pond([-55.0, 45.0])
  scene.scatter(water.middle, 1, 0.0)
  run(edit scene, 1)
  expect fullness(scene) == [0.0, 20.0] and scene.crumbs.is_empty()
}

test "crumbs that are fed by hand go to that creature, even if another is nearer" {
  var scene = still_pond([-50.0, 50.0])
  scene.change(0, it => it.bearing = 90.0)
  scene.feed(0)
  run(edit scene, 1)
  expect fullness(scene) == [60.0, 0.0]
}

test "a crumb drifts clockwise round the pond" {
  var scene = still_pond([])
  scene.scatter(water.middle + Vector { y: -200.0 }, 1, 0.0)
  run(edit scene, 1)
  expect scene.crumbs[0].at.distance_to(water.middle + Vector { x: 26.2, y: -199.4 }) < 0.5

  // A quarter of a lap takes just under 20 seconds.
  run(edit scene, 19)
  expect scene.crumbs[0].at.distance_to(water.middle + Vector { x: 328.0, y: 6.0 }) < 3.0
}

test "a creature that can't move catches a crumb that drifts into its reach" {
  var scene = still_pond([200.0])
  scene.scatter(water.middle + Vector { y: -122.0 }, 1, 0.0)
  run(edit scene, 5)
  expect fullness(scene) == [0.0] and scene.crumbs.size == 1
  while not scene.crumbs.is_empty() { scene.advance(0.05, 0) }
  expect fullness(scene) == [20.0]
}

test "stray crumbs come by themselves, one every seven seconds" {
  var scene = Pond(1)
  run(edit scene, 2)
  expect scene.crumbs.size == 1
  run(edit scene, 14)
  expect scene.crumbs.size == 3
}

test "a creature that's neglected gets soggy and hungry, and care still brings it back" {
  var scene = still_pond([])
  scene.launch(0, plain, Condition { fullness: 100.0 })
  for _ in 0..900 { scene.advance(1.0, 0) }
  expect scene.swimmers[0].status() == :soggy and fullness(scene) == [0.0]
  scene.send_to_dry(0)
  scene.feed(0)
  run(edit scene, 8)
  expect scene.swimmers[0].status() == :ready
}

test "crumbs don't pile up for ever" {
  var scene = still_pond([])
  scene.scatter(water.middle, 100, 200.0)
  expect scene.crumbs.size == 40
  run(edit scene, 31)
  expect scene.crumbs.is_empty()
}

test "creatures that are put in one place drift apart" {
  var scene = still_pond([0.0, 0.0, 0.0])
  run(edit scene, 5)
  places = scene.swimmers.map(it => it.at)
  for i in 0..3 { expect places[i].distance_to(places[(i + 1) % 3]) > 70.0 }
}

test "side by side, a good catcher is better fed than a poor one" {
  var eaten = [0.0, 0.0]
  for seed in 0..4 {
    var scene = Pond(seed)
    scene.launch(0, Traits { ..plain, nooks: 150 }, Condition { fullness: 0.0 })
    scene.launch(1, Traits { ..plain, nooks: 0 }, Condition { fullness: 0.0 })
    run(edit scene, 45)
    for id in 0..2 { eaten[id] += fullness(scene)[id] }
  }

  expect eaten[0] > eaten[1]
}

test "nobody leaves the pond" (seed: u8) {
  var scene = Pond(Int(seed))
  for id in 0..10 {
    scene.launch(id, Traits { ..plain, lean: 10 * id - 50 }, Condition {})
  }

  for round in 0..10 {
    scene.scatter(Vector { x: 100.0 * F64(round) }, 5, 60.0)
    scene.send_to_dry(round)
    run(edit scene, 1)
    expect scene.swimmers.all(it => 0.0 < it.at.x < water.width and 0.0 < it.at.y < water.height)
  }
}

test "a crumb that the player drops counts as care, and a stray one doesn't" {
  var scene = still_pond([0.0])
  scene.drop_crumb(water.middle, is_stray: true)
  scene.advance(1.0, 500)
  expect fullness(scene) == [20.0] and scene.swimmers[0].condition.fed_at == 0
  scene.scatter(water.middle, 1, 0.0)
  scene.advance(1.0, 700)
  expect fullness(scene) == [40.0] and scene.swimmers[0].condition.fed_at == 700

  var strewn = Pond(1)
  run(edit strewn, 2)
  expect strewn.crumbs.map(it => it.is_stray) == [true]
}
