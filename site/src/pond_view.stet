// The pond as it's seen from above.
import ./creature { Id }
import ./figure { Figure }
import ./game/family
import ./game/scene
import ./game/selection
import ./pond { Ripple }
import ./portrait { Body, Shadow, mood_for }
import ./scenery { Scenery }
import ./swimmer { Swimmer }
import ./vector { Vector }
import ./water

// How many of the pond's units a unit of paper takes up.
const paper_scale = 4.3

// An event gives pixels on the screen, and the pond may be drawn at any size.
fn place_of(event: PointerEvent) -> Vector {
  Vector { x: event.x, y: event.y } * (water.width / event.width)
}

data Grip { id: Id, pointer: Int, moved: F64 = 0.0 }

// A press that moves fewer pixels than this only selects the creature, and doesn't pick it up.
const least_drag = 6.0

pub view PondView() {
  var grip: Grip? = none

  // The fingers and pens that are down on the water. The browser cancels one that starts to swipe.
  var tapping = Set<Int>()

  fn touch_water(event: PointerEvent) {
    if not event.target_is_self or event.button != 0 { return }
    if event.touch or event.pen {
      _ = @tapping.add(event.id)
    } else {
      scene.scatter_at(place_of(event))
    }
  }

  fn take_hold(id: Id, event: PointerEvent) {
    if event.button != 0 or @grip is not none { return }
    @grip = Grip { id, pointer: event.id }
    selection.select(id)
  }

  fn drag(event: PointerEvent) {
    edit held = @grip else return
    if held.pointer != event.id { return }
    held.moved += event.dx.hypot(event.dy)
    if held.moved >= least_drag { scene.carry(held.id, place_of(event)) }
  }

  fn end_drag(event: PointerEvent) {
    _ = @tapping.swap_remove(event.id)
    held = @grip else return
    if held.pointer != event.id { return }
    scene.set_down(held.id)
    @grip = none
  }

  <div class="pond">
    // The scenery has a picture of its own, so that it isn't painted again at every frame.
    <svg viewBox="0 0 {water.width} {water.height}" aria-hidden="true"><Scenery/></svg>
    <svg
      class="life"
      viewBox="0 0 {water.width} {water.height}"
      role="img"
      aria-label="The pond"
      on.pointerdown={touch_water(event)}
      on.pointermove={drag(event)}
      on.pointerup={
        if @tapping.has(event.id) { scene.scatter_at(place_of(event)) }
        end_drag(event)
      }
      on.pointercancel={end_drag(event)}
    >
      for ripple in scene.pond.ripples { <Ring ripple={ripple}/> }
      for crumb in scene.pond.crumbs {
        <g transform="translate({crumb.at.x} {crumb.at.y}) rotate({crumb.id * 67})">
          <path class="crumb" d="M-6 -3L1 -6L6 -1L3 5L-4 5Z"/>
        </g>
      }
      for pet in scene.pond.swimmers { <Pet pet={pet} on.grab={take_hold(pet.id, value)}/> }
    </svg>
  </div>
}

view Ring(ripple: Ripple) {
  <circle
    class="ripple"
    cx={ripple.at.x}
    cy={ripple.at.y}
    r={30.0 + 40.0 * ripple.age}
    opacity={0.6 - ripple.age / 2.0}
  />
  if ripple.crumb is some(from) and ripple.age < 0.3 {
    at = from.toward(ripple.at, ripple.age / 0.3)
    <path class="tongue" d="M{ripple.at.x} {ripple.at.y}L{at.x} {at.y}"/>
    <circle class="morsel" cx={at.x} cy={at.y} r="6"/>
  }
}

view Pet(pet: Swimmer, on.grab: PointerEvent) {
  live id = pet.id
  live shape = family.creatures.get(@id).map(it => Figure(it.paper().scraps, it.face, it.back))
  live name = family.name_of(@id)
  live mood = mood_for(pet.status())
  live lift = pet.altitude()

  drawn = @shape else return

  <g
    class="pet"
    data-name={@name}
    transform="translate({pet.at.x} {pet.at.y})"
    on.pointerdown={on.grab(event)}
  >
    <circle class="halo" class.selected={selection.selected == @id} r="62"/>
    <g transform="translate({2.0 + 10.0 * @lift} {4.0 + 12.0 * @lift}) rotate({pet.bearing}) scale({paper_scale})">
      <Shadow shape={drawn}/>
    </g>
    <g transform="translate(0 {-16.0 * @lift}) rotate({pet.bearing}) scale({paper_scale * (1.0 + 0.22 * @lift)})">
      <Body shape={drawn} mood={@mood}/>
    </g>
    if @mood == :droopy {
      <path class="drip" d="M40 -52C52 -36 50 -26 40 -26S28 -36 40 -52Z"/>
    }
    // On the stone, a name would run into the stone's own label.
    if selection.selected == @id and @mood != :basking { <Label name={@name} x={pet.at.x}/> }
  </g>
}

// The widest letters take up about this much of the pond.
const letter_width = 24.0

// Text in a picture can't wrap, so a name that might run off the pond's edge runs inward instead.
view Label(name: Str, x: F64) {
  half = letter_width * F64(name.char_count()) / 2.0

  if x < half {
    <text class="rightward" x="-25" y="80">{name}</text>
  } else if x > water.width - half {
    <text class="leftward" x="25" y="80">{name}</text>
  } else {
    <text y="80">{name}</text>
  }
}
