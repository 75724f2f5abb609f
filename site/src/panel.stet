// The wide dialog that a pairing, an unfolding, the album, the mat and a craft sheet each open in.
import icons { Icon }
import widgets/dialog

pub view Panel(title: Str, on.close, children: view()) {
  <dialog.Dialog class="panel" aria-label={title} on.close={on.close()}>
    <div class="title">
      <h2>{title}</h2>
      <button class="ghost icon" aria-label="Close" on.click={on.close()}>
        <Icon name={icons.x}/>
      </button>
    </div>
    children()
  </dialog.Dialog>
}
