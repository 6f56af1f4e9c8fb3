// The section of Levels that has the made ones.
import icons { Icon }
import ../game
import ../tile { Tile }
import ./editor
import ./entry { Entry }
import ./opener
import ./shelf

pub view YourLevels(focus_key: Str, on.close) {
  fn make() {
    editor.open(game.level)
    on.close()
  }

  fn play(entry: Entry) {
    if entry.key() != game.level.key() { opener.open(:tile(entry)) }
    on.close()
  }

  <section class="yours" aria-labelledby="yours">
    <h3 id="yours">"Your levels"</h3>
    <button on.click={make()}><Icon name={icons.plus}/>"Make a level"</button>
    <div class="tiles noon">
      for entry in shelf.entries key entry.key() {
        <div class="made">
          <Tile
            title={entry.design.name}
            start={entry.design.layout.start()}
            best_key={entry.key()}
            par={entry.par}
            has_focus={entry.key() == focus_key}
            on.pick={play(entry)}
          />
        </div>
      }
    </div>
  </section>
}
