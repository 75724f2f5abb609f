import icons { Icon }
import widgets/toasts
import ./album_view { AlbumView }
import ./card { Card }
import ./game/dialogs
import ./game/family
import ./game/scene
import ./game/selection
import ./pairing { Pairing }
import ./pond_view { PondView }
import ./ribbon_board { RibbonBoard }
import ./roster { Roster }
import ./unfolding { Unfolding }
import ./workbench { Workbench }

view Page() {
  <div class="page light">
    <header>
      <hgroup>
        <h1>"The Paper Frog Pond"</h1>
        <p>"Their genes are their creases."</p>
      </hgroup>
      <div class="row">
        <button on.click={scene.scatter_everywhere()}>
          <Icon name={icons.wheat}/>"Scatter crumbs"
        </button>
        <button on.click={dialogs.open(:workbench)}>
          <Icon name={icons.origami}/>"Fold your own"
        </button>
        <button on.click={dialogs.open(:album)}><Icon name={icons.book_open}/>"Album"</button>
      </div>
    </header>
    if family.is_save_unreadable {
      <p class="alert warning">"The saved pond couldn't be read, so this one will replace it."</p>
    }
    <main>
      <section aria-label="Pond">
        <PondView/>
        <Roster/>
        <p class="hint">
          "Click the water to drop crumbs, and drag a soggy creature onto the stone. Any two that are dry and fed can pair."
        </p>
      </section>
      <aside>
        if selection.selected is some(id) {
          <Card id={id}/>
        } else if family.listed.is_empty() {
          <p class="sheet">
            "The pond and the album are empty. Fold your own to start a new family."
          </p>
        } else {
          <p class="sheet">"The pond is empty. Open the album to bring someone back."</p>
        }
        <RibbonBoard/>
      </aside>
    </main>
    match dialogs.current {
      some(:pairing(id)) => if family.residents.has(id) { <Pairing id={id}/> }
      some(:album) => <AlbumView/>
      some(:workbench) => <Workbench/>
      none => {}
    }
    if dialogs.unfolding is some(id) and family.creatures.get(id) is some(member) {
      <Unfolding key={id} id={id} member={member}/>
    }
    <toasts.ToastList/>
  </div>
}
