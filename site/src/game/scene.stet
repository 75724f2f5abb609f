// This tab's water, and what the player can do to those who are in it.
import tab
import ../condition { Condition }
import ../creature { Id }
import ../merging { Merged }
import ../pond { Pond }
import ../swimmer { Status }
import ../traits
import ../vector { Vector }
import ../water
import ./dialogs
import ./family
import ./gauges

pub var pond = Pond(Random.below(1_000_000))

// The water follows the list of residents, which another tab may change too.
task stock_pond {
  restart on family.residents, family.creatures, family.listed

  @pond.keep_only(family.residents)
  for id in family.residents {
    shape = traits.measure(family.creatures[id].paper().scraps)
    if @pond.find(id) is none {
      @pond.launch(id, shape, gauges.known(id))
    } else {
      // If two tabs saved at once, this id may now be someone else's.
      @pond.change(id, it => it.traits = shape)
    }
  }
}

// The pond waits while the player is busy with something else.
task run_pond {
  run while tab.visible and not dialogs.is_any_open

  var last_frame = await Window.next_frame()
  loop {
    now = await Window.next_frame()

    // A device that's asleep gives no frames, so a long gap counts as a short one.
    @pond.advance(min(now - last_frame, 250.0) / 1000.0, Clock.now().ms())
    gauges.save()
    last_frame = now
  }
}

pub fn scatter_at(place: Vector) { @pond.scatter(place, 3, 40.0) }
pub fn scatter_everywhere() { @pond.scatter(water.middle, 14, 330.0) }
pub fn feed(id: Id) { @pond.feed(id) }
pub fn send_to_dry(id: Id) { @pond.send_to_dry(id) }

pub fn carry(id: Id, to: Vector) { @pond.change(id, it => it.carry_to(to)) }

pub fn set_down(id: Id) {
  @pond.change(id, it => if it.activity is :held { it.land(2.0) })
}

pub fn status_of(id: Id) -> Status { @pond.find(id)?.status() else :hungry }

pub fn change_condition(id: Id, make_change: pure fn(edit Condition)) {
  @pond.change(id, it => make_change(edit it.condition))
}

pub fn renumber(merged: Merged) { @pond.renumber(merged.ids) }
