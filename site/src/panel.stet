import icons { Icon }
import widgets/dialog
import ./double_press

// A dialog with a title, a note beside it, and a button that closes it.
pub view Panel(title: Str, note: Str = "", on.close, children: view()) {
  <dialog.Dialog aria-label={title} on.close={on.close()} on.keydown={double_press.hear_key(event)}>
    <header>
      <h2>{title}</h2>
      <p class="note">{note}</p>
      <button class="ghost icon" aria-label="Close" on.click={on.close()}>
        <Icon name={icons.x}/>
      </button>
    </header>
    children()
  </dialog.Dialog>
}
