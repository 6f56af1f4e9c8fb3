// The section of Levels that has the made ones.
import browser
import icons { Icon }
import router
import widgets/dialog
import ../game
import ../opener
import ../tile { Tile }
import ./design { Design }
import ./editor
import ./entry { Entry }
import ./shelf

// The level is after the "#", which a browser doesn't send to any server.
fn link_to(design: Design) -> Text {
  "{window.origin}{router.url.cut('#').0.cut('?').0}#{design.to_link()}"
}

fn ask_to_remove(entry: Entry) {
  is_sure = await dialog.confirm(
    "Remove “{entry.design.name}”?",
    detail: "Your best is kept, in case you make or open it again.",
    accept: "Remove it",
    decline: "Keep it",
    is_destructive: true,
  )
  if is_sure { shelf.remove(entry.design.layout) }
}

pub view YourLevels(focus_key: Str, on.close) {
  // The key of the level whose link was last asked for, and whether the browser copied it.
  var copying: (Text, Bool)? = none

  fn copy_link(entry: Entry) {
    is_copied = await Clipboard.write(link_to(entry.design))
    @copying = (entry.key(), is_copied)
  }

  fn make() {
    editor.open(game.level)
    on.close()
  }

  fn make_from_here() {
    editor.open_at(game.desert)
    on.close()
  }

  fn play(entry: Entry) {
    opener.pick_made(entry)
    on.close()
  }

  <section class="yours" aria-labelledby="yours" tabindex="-1">
    <h3 id="yours">"Your levels"</h3>
    <div class="row">
      <button on.click={make()}><Icon name={icons.plus}/>"Make a level"</button>
      <button disabled={game.attempt.move_count() == 0 or game.is_won} on.click={make_from_here()}>
        <Icon name={icons.map_pin}/>"Make from here"
      </button>
    </div>
    <div class="tiles noon">
      for entry in shelf.entries key entry.key() {
        <div class="made" role="group" aria-label={entry.design.name}>
          <Tile
            title={entry.design.name}
            start={entry.design.layout.start()}
            best_key={entry.key()}
            par={entry.par}
            has_focus={entry.key() == focus_key}
            on.pick={play(entry)}
          />
          <div class="row">
            <button class="ghost" on.click={await copy_link(entry)}>
              <Icon name={icons.link}/>"Copy link"
            </button>
            if not game.is_in(entry.key()) {
              <button class="ghost" on.click={await ask_to_remove(entry)}>
                <Icon name={icons.trash}/>"Remove"
              </button>
            }
            <small role="status">
              if @copying == (entry.key(), true) { "Copied." }
            </small>
          </div>
          if @copying == (entry.key(), false) {
            <label>
              "Copy this link yourself"
              <input readonly autofocus value={link_to(entry.design)} on.mount={element.select()}/>
            </label>
          }
        </div>
      }
    </div>
  </section>
}
