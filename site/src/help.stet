// The dialog that explains the game. Its pictures are worked out by the real rules.
import browser
import widgets/shortcuts
import ./game_screen { listed_commands }
import ./paint/diagram
import ./panel { Panel }
import ./sketch
import ./snake { Move }

const swing_sketch = """
  . . . ~ ~
   . . . # .
  . . 3 2 1
   5 4 . . .
  6 . . . .
  """

const flip_sketch = """
  . . 4 3 .
   . 5 . 2 .
  . 6 . # 1
   . . . . .
  . . . . .
  """

const herd_sketch = """
  . . 3 4 . .
   . 2 . 5 . .
  . . 1 6 . .
   . . b . b O
  . . . . p .
   . . . . . .
  """

pub view Help(on.close) {
  <Panel title="How to play" on.close={on.close()}>
    <p class="goal">
      "Herd every beetle into a burrow, and get the snake's head into the shade, "
      "in as few moves as you can."
    </p>
    <div class="lessons">
      <Lesson title="Swing" drawn={swing_sketch} move={:swing(2, 5)}>
        "Pick a segment to plant it. Then pick a ring on the sand, and the nearer end swings there."
      </Lesson>
      <Lesson title="Flip" drawn={flip_sketch} move={:flip(0, 5)}>
        "Plant two segments, and the loop between them flips across. "
        "It passes over anything, but needs clear ground to land on."
      </Lesson>
      <Lesson title="Herd" drawn={herd_sketch} move={:flip(0, 5)}>
        "Beetles and pebbles roll straight away from the segments that land beside them, "
        "unless they're pressed equally from both sides."
      </Lesson>
    </div>
    <details>
      <summary>"The finer points"</summary>
      <ul>
        <li>"Point at a move, or hold a finger on it, to see what it would do."</li>
        <li>"Planted segments shove nothing. Only those that were in the air do."</li>
        <li>
          "Nothing rolls onto a stone, onto the snake, into something else or out of the clearing."
        </li>
        <li>
          "A loop lands as its mirror image. If that would fall between the spots, "
          "it lands with its bends in the opposite order instead."
        </li>
      </ul>
    </details>
    <details>
      <summary>"Your own levels"</summary>
      <ul>
        <li>
          "In Levels, Make a level opens a copy of the one you're on. "
          "Choose what to put down, and pick spots."
        </li>
        <li>
          "Part of the way through a level, Make from here opens the position as it stands, "
          "and finds its par. Your game stays as you left it."
        </li>
        <li>"For a new snake, choose Snake, pick 4 to 8 spots from the head on, and confirm."</li>
        <li>"Find par works out the fewest moves that win. Then name the level, and save it."</li>
        <li>
          "It goes in Your levels, with a best of its own, and doesn't count toward the 54 stars. "
          "Saving the same layout again renames it, and removing it keeps its best."
        </li>
        <li>"Copy link gives you a link that adds the level to a friend's, and plays it."</li>
      </ul>
    </details>
    <details>
      <summary>"Keys"</summary>
      <p>"Choose with the arrow keys, and pick with Enter or Space."</p>
      <shortcuts.Sheet commands={listed_commands}/>
    </details>
  </Panel>
}

view Lesson(title: Str, drawn: Str, move: Move, children: view()) {
  <section>
    <canvas
      aria-hidden="true"
      on.mount={diagram.paint(
        element,
        sketch.read(drawn) else panic("a lesson's sketch is wrong"),
        move,
      )}
    ></canvas>
    <h3>{title}</h3>
    <p>children()</p>
  </section>
}
