// Presses buttons twice in a hurry, with something to lose behind each.
import test_tabs { BrowserTab, css, open_blank_tab, wait }
import ./levels { levels }
import ./making/design { Design }
import ./making/entry { Entry }
import ./making/samples { five_mover }
import ./playing { Player }

with test_tabs

type Scene =
  | in_play
  | levels_list
  | help_in_play
  | checking
  | won
  | ready_to_save
  | snake_laid
  | help_in_editor
  | asked_by_leave
  | asked_by_link

// The buttons that take themselves away or bring up others. Undo and Redo are meant to repeat.
const buttons: List<(Scene, Text)> = [
  (:in_play, "Levels"),
  (:in_play, "Restart"),
  (:levels_list, "Close"),
  (:levels_list, "Make a level"),
  (:levels_list, "Make from here"),
  (:levels_list, css(".tile[aria-current=true]")),
  (:levels_list, css(".tile", showing: "The Kiln")),
  (:levels_list, css(".made .tile")),
  (:help_in_play, "Close"),
  (:checking, "Cancel"),
  (:won, "Play again"),
  (:won, "Next level"),
  (:ready_to_save, "Save"),
  (:ready_to_save, "Leave"),
  (:snake_laid, "Confirm"),
  (:help_in_editor, "Close"),
  (:asked_by_leave, "Keep editing"),
  (:asked_by_leave, "Lose my edits"),
  (:asked_by_link, "Keep editing"),
  (:asked_by_link, "Lose my edits"),
]

const game_key = "sidewinder-steps-game"

fn made() -> Design { Design { name: "Five", layout: five_mover() } }

fn press_each(tab: BrowserTab, keys: Str) {
  for key in keys.words() { tab.press(key) }
}

// Each scene has a move made in level 7. Wherever there's a board, it has had the focus, and the
// keyboard is on a move or on bare sand, so that one more Enter there would change something.
fn start_in(scene: Scene, width: Int = 800, height: Int = 560) -> BrowserTab {
  tab = open_blank_tab()
  tab.resize(width, height)
  tab.set_frame_rate(4)
  tab.set_reduced_motion(true)
  tab.store(:local, game_key, `{"level":"Room for Two","moves":[{"flip":[0,5]}]}`)
  tile = Entry { design: made(), par: 5, order: 1 }.to_text()
  tab.store(:local, "sidewinder-steps-level/{made().layout.code()}", tile)
  tab.visit("/")
  press_each(tab, "right enter left")
  match scene {
    :in_play => {}
    :levels_list => tab.press("l")
    :help_in_play => tab.press("?")
    :won => {
      tab.press("r")
      Player { tab, level: levels[6] }.follow_route()
    }
    else => go_to_editor(tab, scene)
  }

  // A check would be over by then.
  if scene != :checking { wait(500ms) }
  tab
}

fn go_to_editor(tab: BrowserTab, scene: Scene) {
  for button in ["Levels", "Make from here"] { tab.click(button) }
  wait(500ms)
  tab.press("right")
  if scene is :asked_by_leave | :asked_by_link { press_each(tab, "enter right") }
  match scene {
    :ready_to_save => tab.type("Name", "Halfway")
    :snake_laid => {
      tab.click("Snake")
      press_each(tab, "left left enter right enter right enter right enter")
    }
    :help_in_editor => tab.press("?")
    :asked_by_leave => tab.click("Leave")
    else => tab.visit("/#{made().to_link()}")
  }
}

// The game and the layout, and what the page shows of any pick in either.
fn standing(tab: BrowserTab) -> List<Text> {
  [tab.stored(:local, game_key) else "", tab.stored(:session, "sidewinder-steps-editor") else ""]
    + tab.texts(css("main > header h2, #moves, #verdict, .advice"))
}

test "a button that's pressed twice by a key changes no more than it does once" {
  set_time_limit(120s)
  (scene, button) = buttons[each(0..buttons.size)]
  key = each("enter", "space")
  tab = start_in(scene)
  tab.press_in(button, key)
  wait(100ms)
  once = standing(tab)
  tab.press(key)
  wait(500ms)
  expect standing(tab) == once
}
