// The selected creature, with what it's good at and what it needs.
import icons { Icon }
import ./bar { Bar }
import ./condition { Condition }
import ./creature { Id }
import ./game/deeds
import ./game/dialogs
import ./game/family
import ./game/scene
import ./portrait { Portrait }
import ./swimmer { Status }
import ./talents { Talents }

pub view Card(id: Id) {
  live status = scene.status_of(id)
  live shape = scene.pond.find(id)?.traits
  live state = scene.pond.find(id)?.condition else Condition {}
  live obstacle = family.crowding() else unwillingness(@status)

  member = family.creatures.get(id) else return

  <article class="sheet" aria-label="Selected creature">
    <header>
      <div class="frame"><Portrait of={member} mood={portrait.mood_for(@status)}/></div>
      <div>
        <h2>{member.name}</h2>
        <p class="lineage">{family.lineage(member)}</p>
        <p class="folds">
          "Generation {family.generations[id]} · {member.genes.size.with_noun("fold", "folds")}"
        </p>
        // The next creature takes this one's place, so a double click would press that one too.
        <button
          class="link press"
          on.click={if event.click_count < 2 { deeds.press_with_undo(id) }}
        >
          "Press into album"
        </button>
      </div>
    </header>
    if @shape is some(measured) { <Talents of={measured}/> }
    <div class="needs">
      <Need
        label="Damp"
        percent={@state.gauges().damp}
        mark={condition.soggy_from}
        is_water={true}
        word={if @state.is_soggy() { "Soggy" } else { "Crisp" }}
      />
      <button disabled={@status == :drying} on.click={scene.send_to_dry(id)}>
        <Icon name={icons.sun}/>"Dry out"
      </button>
      <Need
        label="Belly"
        percent={@state.gauges().belly}
        mark={condition.fed_from}
        word={if @state.is_hungry() { "Hungry" } else { "Fed" }}
      />
      <button disabled={@state.is_full()} on.click={scene.feed(id)}>
        <Icon name={icons.cookie}/>"Feed"
      </button>
    </div>
    <div class="actions">
      <button class="primary" on.click={dialogs.unfold(id)}>
        <Icon name={icons.map}/>"Unfold"
      </button>
      <button
        class="primary"
        disabled={@obstacle is not none}
        on.click={dialogs.open(:pairing(id))}
      >
        <Icon name={icons.heart}/>"Pair"
      </button>
    </div>
    if @obstacle is some(why) { <p class="obstacle">{why}</p> }
  </article>
}

fn unwillingness(status: Status) -> Text? {
  match status {
    :drying => "It can pair once it's back in the water."
    :soggy => "It's too soggy to hop or pair. Dry it out."
    :hungry => "It's too hungry to pair. Feed it first."
    :ready => none
  }
}

// `mark` is the level at which the word changes.
view Need(label: Str, word: Str, percent: Int, mark: F64, is_water: Bool = false) {
  <div class="need">
    <b>{label}</b>
    <span>{word}</span>
    <Bar
      class="gauge"
      class.water={is_water}
      role="meter"
      aria-label={label}
      aria-valuenow={percent}
      percent={percent}
      mark={mark}
    />
  </div>
}
