// The editor's screen, which takes the game's place, and its keys.
import icons
import widgets/shortcuts
import ../double_press
import ../notice { Notices }
import ../overlay
import ../tool { Tool }
import ./cursor { Way }
import ./design { longest_name }
import ./easel { Easel }
import ./editor
import ./layout { longest_snake, shortest_snake }

pub type Command = step(Way) | drop_picks | undo | redo | help

pub const commands: List<shortcuts.Command<Command>> = [
  shortcuts.Command { id: :step(:left), label: "Left", keys: "left" },
  shortcuts.Command { id: :step(:right), label: "Right", keys: "right" },
  shortcuts.Command { id: :step(:up), label: "Up", keys: "up" },
  shortcuts.Command { id: :step(:down), label: "Down", keys: "down" },
  shortcuts.Command { id: :drop_picks, label: "Drop the new snake", keys: "escape" },
  shortcuts.Command { id: :undo, label: "Undo", keys: "z" },
  shortcuts.Command { id: :undo, label: "Undo", keys: "mod+z" },
  shortcuts.Command { id: :redo, label: "Redo", keys: "y" },
  shortcuts.Command { id: :redo, label: "Redo", keys: "mod+shift+z" },
  shortcuts.Command { id: :help, label: "Help", keys: "?" },
]

pub fn run(command: Command) {
  match command {
    :step(way) => easel.step(way)
    :drop_picks => editor.drop_picks()
    :undo => editor.step_back()
    :redo => editor.step_forward()
    :help => overlay.show(:help)
  }
}

fn advice() -> Text {
  if editor.objection is some(objection) { return objection.reason }
  if editor.is_name_too_long {
    return "That name is too long. It can have up to {longest_name} characters."
  }

  place = editor.cursor.map(spot => cursor.describe(editor.layout, spot))
  match editor.brush {
    :put(piece) => place else "Pick a spot to put {piece.label} there."
    :snake => if place is some(said) { "{said} {about_snake()}" } else { about_snake() }
  }
}

fn about_snake() -> Text {
  count = editor.picked.size
  if count == 0 {
    return "Pick {shortest_snake} to {longest_snake} spots, head first."
  }

  if editor.can_confirm { return "Confirm these {count} segments." }
  "Pick at least {shortest_snake - count} more."
}

pub view Workshop() {
  live is_searching = editor.find_par.running

  <header>
    <hgroup><h1>"Sidewinder Steps"</h1><h2>"Make a level"</h2></hgroup>
    <p role="status" id="verdict" class.unknown={editor.verdict is none}>
      if @is_searching { "Working it out…" } else { {editor.verdict else "No par yet"} }
    </p>
    <div class="tools">
      <Tool label="Help" icon={icons.circle_question_mark} on.click={run(:help)}/>
      <Tool label="Leave" icon={icons.x} on.click={_ = await editor.ask_to_leave()}/>
    </div>
  </header>
  <div class="stage"><Easel/><Notices is_in_editor={true}/></div>
  <footer>
    <p
      role="status"
      class="advice"
      class.refused={editor.objection is not none or editor.is_name_too_long}
    >
      {advice()}
    </p>
    <div class="tools brushes" role="group" aria-label="What to put down">
      <Brush label="Sand" icon={icons.grip} brush={:put(:sand)}/>
      <Brush label="Stone" icon={icons.flame} brush={:put(:stone)}/>
      <Brush label="Shade" icon={icons.tree_deciduous} brush={:put(:shade)}/>
      <Brush label="Burrow" icon={icons.circle_dot} brush={:put(:burrow)}/>
      <Brush label="Beetle" icon={icons.bug} brush={:put(:beetle)}/>
      <Brush label="Pebble" icon={icons.egg} brush={:put(:pebble)}/>
      <Brush label="Snake" icon={icons.worm} brush={:snake}/>
    </div>
    <double_press.GuardedGroup class="tools steps">
      if editor.brush == :snake {
        <Tool
          label="Confirm"
          icon={icons.check}
          disabled={not editor.can_confirm}
          on.click={
            editor.confirm_snake()
            Window.focus("board")
          }
        />
      }
      <Tool
        label="Undo"
        icon={icons.undo_2}
        disabled={not editor.can_undo}
        on.click={editor.step_back()}
      />
      <Tool
        label="Redo"
        icon={icons.redo_2}
        disabled={not editor.can_redo}
        on.click={editor.step_forward()}
      />
      <Tool
        label={if @is_searching { "Cancel" } else { "Find par" }}
        icon={if @is_searching { icons.square } else { icons.search }}
        on.click={if @is_searching { editor.withdraw_par() } else { editor.find_par() }}
      />
    </double_press.GuardedGroup>
    <form on.submit={if editor.save() is some(key) { overlay.show(:levels(key)) }}>
      <input
        aria-label="Name"
        placeholder="Name"
        dir="auto"
        autocomplete="off"
        aria-invalid={editor.is_name_too_long}
        value={editor.typed_name}
        on.input={editor.type_name(value)}
      />
      <button class="primary" disabled={not editor.can_save}>"Save"</button>
    </form>
  </footer>
}

view Brush(label: Str, icon: icons.Drawing, brush: editor.Brush) {
  <Tool
    label={label}
    icon={icon}
    aria-pressed={editor.brush == brush}
    on.click={editor.choose(brush)}
  />
}
