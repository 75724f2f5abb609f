// The page's state, and what a player can do to it.
import storage
import ./colony { Colony }
import ./condition { Condition }
import ./creature { Creature, Id }
import ./pond { Pond }
import ./traits
import ./vector { Vector }
import ./water

live saved = storage.slot("colony", Colony())

pub live creatures = @saved.value.album.creatures
pub live residents = @saved.value.residents

pub var scene = Pond(Random.below(1_000_000))

// The water follows the list of residents, which another tab may change too.
task stock_pond {
  restart on @residents

  @scene.keep_only(@residents)
  for id in @residents {
    if @scene.find(id) is none {
      @scene.launch(id, traits.measure(@creatures[id].paper().scraps), Condition {})
    }
  }
}

task run_pond {
  var last_frame = await Window.next_frame()
  loop {
    now = await Window.next_frame()

    // A hidden tab gets no frames, so a long gap counts as a short one.
    @scene.advance(min(now - last_frame, 250.0) / 1000.0)
    last_frame = now
  }
}

pub fn scatter_at(place: Vector) { @scene.scatter(place, 3, 40.0) }
pub fn scatter_everywhere() { @scene.scatter(water.middle, 14, 330.0) }
