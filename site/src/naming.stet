// The form that names a newcomer and puts it in the pond.
import icons { Icon }
import unicode
import ./game/family
import ./names

// A name is suggested until one has been typed. `obstacle` says why it can't be launched yet,
// whatever it's called.
pub view LaunchForm(typed: Text?, obstacle: Str? = none, on.rename: Text, on.launch: Text) {
  live others = family.listed.map(id => family.creatures[id])
  live shown: Text = typed else names.unused(@others, 1)[0]
  live name = Text(unicode.trim(@shown))
  live objection = family.crowding() else names.objection(@name, @others)
  live is_blocked = obstacle is not none or @objection is not none

  <form on.submit={if not @is_blocked { on.launch(@name) }}>
    <label>"Name" <input value={@shown} on.input={on.rename(value)} autocomplete="off"/></label>
    <button class="primary" disabled={@is_blocked}>
      <Icon name={icons.sailboat}/>"Set afloat"
    </button>
    <p role="status">
      if @objection is some(why) { <span class="danger">{why}</span> } else { {obstacle else ""} }
    </p>
  </form>
}
