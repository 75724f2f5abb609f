import ./founders
import ./portrait { Portrait }

var family = founders.first_album()

view Page() {
  <main class="flow">
    <h1>"The Paper Frog Pond"</h1>
    <div class="columns">
      for id, member in @family.creatures key id {
        <figure><Portrait of={member}/><figcaption>{member.name}</figcaption></figure>
      }
    </div>
  </main>
}
