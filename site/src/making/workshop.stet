// The editor's screen, which takes the game's place.
import icons
import widgets/shortcuts
import ../tool { Tool }
import ./cursor
import ./easel { Easel }
import ./editor
import ./layout { Piece }

pub type Command = undo | redo | help

pub const commands: List<shortcuts.Command<Command>> = [
  shortcuts.Command { id: :undo, label: "Undo", keys: "z" },
  shortcuts.Command { id: :undo, label: "Undo", keys: "mod+z" },
  shortcuts.Command { id: :redo, label: "Redo", keys: "y" },
  shortcuts.Command { id: :redo, label: "Redo", keys: "mod+shift+z" },
  shortcuts.Command { id: :help, label: "Help", keys: "?" },
]

fn advice() -> Text {
  if editor.objection is some(objection) { return objection.reason }
  if editor.cursor is some(spot) { return cursor.describe(editor.layout, spot) }
  "Pick a spot to put {editor.brush.label} there."
}

pub view Workshop(on.help) {
  live is_searching = editor.find_par.running

  <header>
    <hgroup><h1>"Sidewinder Steps"</h1><h2>"Make a level"</h2></hgroup>
    <p role="status" id="verdict" class.unknown={editor.verdict is none}>
      {editor.verdict else "No par yet"}
    </p>
    <div class="tools">
      <Tool label="Help" icon={icons.circle_question_mark} on.click={on.help()}/>
      <Tool label="Leave" icon={icons.x} on.click={_ = await editor.ask_to_leave()}/>
    </div>
  </header>
  <div class="stage"><Easel/></div>
  <footer>
    <p role="status" class="advice" class.refused={editor.objection is not none}>{advice()}</p>
    <div class="tools brushes" role="group" aria-label="What to put down">
      <Brush label="Sand" icon={icons.grip} brush={:sand}/>
      <Brush label="Stone" icon={icons.flame} brush={:stone}/>
      <Brush label="Shade" icon={icons.tree_deciduous} brush={:shade}/>
      <Brush label="Burrow" icon={icons.circle_dot} brush={:burrow}/>
      <Brush label="Beetle" icon={icons.bug} brush={:beetle}/>
      <Brush label="Pebble" icon={icons.egg} brush={:pebble}/>
    </div>
    <div class="tools">
      <Tool
        label="Undo"
        icon={icons.undo_2}
        disabled={not editor.can_undo}
        on.click={editor.step_back()}
      />
      <Tool
        label="Redo"
        icon={icons.redo_2}
        disabled={not editor.can_redo}
        on.click={editor.step_forward()}
      />
      <Tool
        label={if @is_searching { "Cancel" } else { "Find par" }}
        icon={if @is_searching { icons.square } else { icons.search }}
        on.click={if @is_searching { editor.withdraw_par() } else { editor.find_par() }}
      />
    </div>
  </footer>
}

view Brush(label: Str, icon: icons.Drawing, brush: Piece) {
  <Tool
    label={label}
    icon={icon}
    aria-pressed={editor.brush == brush}
    on.click={editor.choose(brush)}
  />
}
