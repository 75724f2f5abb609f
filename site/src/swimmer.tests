// These score 40 for hop, 60 for float and 40 for catch.
const plain = Traits { rear_tenths: 40, footprint: 200, nooks: 60, lean: 0 }

const above = Vector { x: water.middle.x, y: 100.0 }

fn in_the_middle(shape: Traits) -> Swimmer {
  Swimmer {
    id: 0,
    traits: shape,
    condition: Condition {},
    at: water.middle,
    activity: :resting(0.0),
  }
}

fn after(take swimmer: Swimmer, tenths: Int, crumb: Vector? = none) -> Swimmer {
  var rng = random.new(1)
  for _ in 0..tenths { swimmer.advance(0.1, 0, crumb, edit rng) }
  swimmer
}

fn first_hop(shape: Traits, crumb: Vector) -> Vector {
  :hopping(hop) = after(in_the_middle(shape), 1, crumb: crumb).activity else panic("it didn't hop")
  hop.to - hop.from
}

test "a thicker rear hops further, but never past the crumb" {
  expect first_hop(plain, above).length().is_near(45.0 + 2.4 * 40.0, 0.01)
  expect first_hop(Traits { ..plain, rear_tenths: 16 }, above).length().is_near(69.0, 0.01)
  expect first_hop(plain, water.middle + Vector { x: 90.0 }).length().is_near(90.0, 0.01)
}

test "a lopsided creature veers toward its heavy side" {
  expect first_hop(plain, above).bearing().is_near(0.0, 0.01)
  expect first_hop(Traits { ..plain, lean: 30 }, above).bearing().is_near(30.0, 0.01)
}

test "a broad creature soaks more slowly" {
  wetness = [200, 80].map(footprint => {
    var afloat = in_the_middle(Traits { ..plain, footprint })
    afloat.drift(45.0)
    afloat.condition.wetness
  })

  expect wetness[0].is_near(70.0 * 45.0 / 270.0, 0.01) and wetness[1].is_near(35.0, 0.01)
}

test "the current carries a good floater further, and a soggy one hardly at all" {
  start = water.middle + Vector { y: -100.0 }
  carried = [(200, 0.0), (80, 0.0), (200, 80.0)].map(((footprint, wetness)) => {
    var afloat = Swimmer {
      ..in_the_middle(Traits { ..plain, footprint }),
      at: start,
      condition: Condition { wetness },
    }

    afloat.drift(1.0)
    (afloat.at.x - start.x) / water.current(start).x
  })

  expect carried.map(share => share.to_fixed(2)) == ["0.80", "0.20", "0.10"]
}

test "a lily pad keeps a creature dry and still" {
  var sitter = Swimmer { ..in_the_middle(plain), at: water.lily_pads[0].at }
  sitter.drift(60.0)
  expect sitter.condition.wetness == 0.0 and sitter.at == water.lily_pads[0].at
}

test "nooks let it catch from further off, unless it's full" {
  crumb = water.middle + Vector { x: 55.0 }
  expect in_the_middle(plain).can_catch(crumb)
  expect not in_the_middle(Traits { ..plain, nooks: 30 }).can_catch(crumb)
  expect not Swimmer { ..in_the_middle(plain), condition: Condition { fullness: 95.0 } }.can_catch(
    crumb
  )
}

test "a catch of 40 reaches 60 units, and only while it's afloat" {
  catcher = in_the_middle(plain)
  expect catcher.can_catch(water.middle + Vector { x: 59.9 })
  expect not catcher.can_catch(water.middle + Vector { x: 60.1 })
  expect not Swimmer { ..catcher, activity: :held }.can_catch(water.middle)
}

test "a soggy creature can't hop until it has dried on the stone" {
  var soggy = Swimmer { ..in_the_middle(plain), condition: Condition { wetness: 80.0 } }
  expect after(soggy, 100, crumb: above).at.distance_to(water.middle) < 0.01

  soggy.hop_to(water.stone.at)
  expect after(soggy, 20).activity is :basking
  dried = after(soggy, 55)
  expect dried.condition.wetness < 1.0 and not water.stone.has(dried.at)
}

test "a creature that's set down anywhere ends up afloat or on the stone" (x: i16, y: i16) {
  var dropped = Swimmer { ..in_the_middle(plain), at: Vector { x: F64(x), y: F64(y) } }
  dropped.land(1.0)
  expect water.stone.has(dropped.at) == (dropped.activity is :basking)
  expect water.stone.has(dropped.at) or water.remoteness(dropped.at) <= 1.0001
}
