// Lists every creature that hasn't been let go, in the pond or out of it.
import fields { Fields }
import extra/data_table { DataTable }
import ./creature { Creature, Id }
import ./farewell { Farewell }
import ./game/deeds
import ./game/dialogs
import ./game/family
import ./panel { Panel }
import ./portrait { Portrait }
import ./traits
import ./colony

data Entry { id: Id, name: Text, parents: Text, generation: Int, hop: Int, float: Int, catch: Int }
Entry is Fields

fn entry_for(id: Id) -> Entry {
  member = family.creatures[id]
  shape = traits.measure(member.paper().scraps)
  Entry {
    id,
    name: member.name,
    parents: family.lineage(member),
    generation: family.generations[id],
    hop: shape.score(:hop),
    float: shape.score(:float),
    catch: shape.score(:catch),
  }
}

pub view AlbumView() {
  var asking_about: (Id, Creature)? = none

  live newest_first = family.listed.map(id => entry_for(id)).reversed()
  live columns = [
    data_table.column("name", "Creature", also_shows: ["parents"]),
    data_table.column("generation", "Generation", searchable: false),
    data_table.column("hop", "Hop", searchable: false),
    data_table.column("float", "Float", searchable: false),
    data_table.column("catch", "Catch", searchable: false),
    data_table.actions_column("Actions", width: 310),
  ]
  live table = data_table.table(@newest_first, entry => "{entry.id}", @columns)

  <Panel title="Family album" on.close={dialogs.close()}>
    <p class="about">
      "The pond has {family.residents.size} of its {colony.max_residents} places filled. "
      if family.listed.is_empty() {
        "The album is empty."
      } else {
        "A creature that's pressed into the album keeps its creases, and can return whenever there's room."
      }
    </p>
    <DataTable
      table={@table}
      label="Creatures"
      empty="Nobody is left. Fold your own to start a new family."
    >
      view cell(entry, field) {
        match field {
          "name" => <Heading entry={entry}/>
          "actions" => <Actions
            entry={entry}
            on.let_go={@asking_about = (entry.id, family.creatures[entry.id])}
          />
          else => "{@table.cell_text(entry, field)}"
        }
      }
    </DataTable>
  </Panel>
  if @asking_about is some((id, member)) {
    <Farewell id={id} member={member} on.close={@asking_about = none}/>
  }
}

view Heading(entry: Entry) {
  member = family.creatures.get(entry.id) else return

  <div class="heading">
    <Portrait of={member}/>
    <div><b>{entry.name}</b><small>{entry.parents}</small></div>
  </div>
}

view Actions(entry: Entry, on.let_go) {
  live is_resident = family.residents.has(entry.id)
  live move = if @is_resident { "Press into album" } else { "Return to pond" }

  <div class="actions">
    <button class="small" aria-label="Unfold {entry.name}" on.click={dialogs.unfold(entry.id)}>
      "Unfold"
    </button>
    <button
      class="small move"
      class.primary={not @is_resident}
      aria-label="{@move}: {entry.name}"
      disabled={not @is_resident and family.crowding() is not none}
      on.click={if @is_resident { deeds.press(entry.id) } else { deeds.recall(entry.id) }}
    >
      {@move}
    </button>
    if not @is_resident {
      <button class="small" aria-label="Let go: {entry.name}" on.click={on.let_go()}>
        "Let go"
      </button>
    }
  </div>
}
