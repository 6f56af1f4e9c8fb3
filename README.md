# Sidewinder Steps

Sidewinder Steps is a puzzle that you play in a browser. You're a snake on a grid of hexagons, and you move by lifting part of your body and setting it down to one side. Each landing pushes up a ridge that rolls the beetles and pebbles beside it. Herd every beetle into a burrow and get your head into the shade, in as few moves as you can.

There are eighteen levels, a new one each day, and an editor in which to make your own and send them to a friend. The game is written in Stet, whose pages are experimental, and it has only been tried in Chromium.

## Getting started

You need Stet, and Node 22.15 or later. Run this in the project's folder, and open http://127.0.0.1:8080.

    stet run --watch

### Win the first level

There are two kinds of move. To **swing**, pick a segment to plant it, and then pick a ring on the sand, and the nearer end of the snake swings there. To **flip**, pick two segments, and the loop between them flips across. Point at a move to see what it would do.

The first level takes one swing. Click the glowing segment and then the glowing ring, or use the keys:

1. Press Right three times, and then Enter. The line under the board begins "Segment 3 is planted."
2. Press Left three times. It says "Swing the head 60° counterclockwise around segment 3: 1 beetle goes home, the head reaches the shade."
3. Press Enter. The beetle rolls into its burrow, and a card says "Shade in 1 move".

Z takes a move back, H gives a hint, and ? opens the help, which lists the other keys.

### Make and share a level

1. While you're in the first level, press Levels, and then "Make a level". The editor opens on a copy of it, with Stone chosen.
2. Click the sand just left of the stone in the middle, which the editor calls spot 4 of row 4.
3. Press "Find par". It says "Par 5", which is the fewest moves that win.
4. Type "Five" as the name, and press Save. The level's tile appears in Your levels.
5. Press "Copy link". The link holds the whole level, and opening it plays that level:

       http://127.0.0.1:8080/#ssosss-sssbhhs-sssshhss-65sxxss-ss4321ss-ssssssx.Rml2ZQ.a464a489

The link begins with the page's own address, so for a friend to open it, the page has to be on a host that they can reach. `stet release` writes the site to site/dist, ready to serve from the top of one.

## What's proved, and what's only tested

`stet prove` proves the claims in the code for every input, and `stet test --scripts` runs the tests, which need Chromium and Python.

### Proved

- **The snake** keeps its number of segments, each touches the next, and no two share a spot. Every flip and swing lands as the rules below say, and is allowed exactly when they allow it, whatever it passes over. A refusal gives a true reason.
- **Beetles and pebbles** roll, or stay put, exactly as those rules say. None is lost, or ends up on a stone, under the snake, outside the clearing or on another, apart from beetles that are down a burrow.
- **The board's choices** include every segment, and once one is planted, every allowed move that plants it. A preview is refused exactly when its move is, and otherwise holds just what then happens.
- **Scoring** follows the rules. A move adds one to the count, no move follows a win, and a level is won and given its stars as they say. Only a win can be recorded as a best, and it changes no other level's, even one of the same name. Recording a win, a visit or the sound switch never loses a best or makes it worse. A saved best that's under par is never read.
- **A saved game** holds its level and every move. Once it has been read and its level found, it's accepted exactly when it has a move, each is allowed and none wins. Its position, and each one for Undo, is then what those moves make. The step that turns to a level never saves over a game that could go on in it.
- **A search** misses no allowed move, and when it finds a win, there's no shorter one. So a made level can be won in its par and no fewer, whatever link or saved text it came from. "There's no way to win." is found only if that's true, and "Add some shade." and "Add a burrow." exactly when they apply.
- **The editor's layouts** follow its rules for putting down a piece, laying a snake and copying a position, which includes finding whether any ground was covered.
- **Saves stay apart.** The steps that write the game, the editor's layout or a tile never write the scores, and the last two never write the game. Opening the editor on a position, saving its level and leaving it write neither the scores nor the game. The step that brings a game back writes nothing. The only other code that can save is that which records or mends the scores.

The proofs are about code that finishes. They say nothing of a step that panics or never ends, and they assume that memory lasts and that a level's sketch can be read. A move is proved always to end, and to panic only if a coordinate overflows 64 bits. The claims about saving also rest on Stet's model of a page. `stet prove -v` lists the assumptions.

### Only tested

- **The page itself** is only tested. No claim says that it gives the rules the right position, records each win for the right level, opens the level that was asked for, or draws and words the answers faithfully. Tests play it by mouse, touch and keys, in many sizes of window, read the canvas back, and compare Undo, Redo, reloads and two tabs with a plain model. They also cover double presses, the editor and the messages.
- **What reaches the browser's storage** is only tested. That includes the text that's written, that every change is saved and kept until you come back, that every good part of damaged scores is read, and that older saves still open.
- **The pars of the numbered levels and the dunes** are only tested, and so are the hints along their routes. Two separate searches agree on the eighteen levels, and one is run on two years of dunes and on random dates.
- **That a search finishes before it gives up** is only tested, and so is how many moves a hint says to undo.
- **Sketches and links** are only tested: that a sketch is read as it's drawn, that every good link is read as the level that the editor showed, and that a link leaves the address. Each time a link is opened, the page checks that it's exactly the one that its name and layout would be given.

No test listens to the sounds.

## The exact rules

### Moves and scores

- A flip lifts the segments between the planted two. They land as their mirror image in the line between those two. If that image would fall between the spots, they take half a turn about the middle of the line instead.
- A swing turns the nearer end around the planted segment. Around the middle segment of a snake of 5 or 7, it's the head that swings.
- A move has to change the snake's shape. The snake can't land on itself, a hot stone, a beetle or a pebble, or outside the clearing. It can lie over a burrow.
- Each segment that lands presses the six spots around it, straight away from itself. Planted segments press nothing. A beetle or a pebble rolls to the nearest spot in the direction of the sum of its presses, and stays put if they cancel out.
- A roll is stopped by a stone, the snake, the edge, or a thing that stays where it is. A slanting roll is also stopped if both of the spots that it passes between are stone, snake or outside.
- Two things that head for one spot both stay put, unless they're beetles and it's a burrow. One that's stopped by a stone, the snake or the edge isn't heading anywhere. Things that are shoved at each other, or round in a ring, all stay put.
- A burrow holds any number of beetles, and they stay there. A pebble sits on top of a burrow, and shuts it until it's rolled off.
- A level is won when the head is in the shade while every beetle is home.
- A flip and a swing each count as one move. Par is the fewest moves possible, and gets three stars. Up to three more get two, and any other win gets one. Hints and Undo cost nothing, and no level is locked.

### The controls

- Two clicks, two taps or one drag make a move. A click or a tap picks what it came down on, even if the hand slips a little. Holding a finger on a move previews it.
- The arrow keys choose, and Enter or Space picks. In the game they skip moves that are refused, unless you hold Shift with Left or Right. In the editor they move over the board as it's shown. Z and Y are Undo and Redo in both. A key that types a letter which isn't Latin goes by its place on a US keyboard.
- Whenever the advice under the board names a segment, that segment shows its number. The head is 1.
- A hurried second press changes the game and the layout no more than the first did, unless its button is meant to repeat, as Undo is. So once a press has taken away or disabled its button, or closed or opened a dialog, a second within half a second picks nothing on a board, and presses no tile, Restart or the like that has just come there. A click or a tap counts as a second if it's within 16 pixels of the first, or 32 for a finger on a board. A second Enter or Space does nothing at all once the first one's button has gone or been disabled, and nor does holding it. Tab, or an arrow key outside a dialog, ends that wait.
- The press that wins a level never also presses a button on its card.
- In any window that's at least 320 pixels wide, the board is at least 300 by 240. If the rest doesn't then fit, the page scrolls up and down, and a finger scrolls it from bare sand, or from anywhere on the editor's board. On a phone that's held sideways, the score and the buttons are beside the board, if that leaves it wide enough.
- The picture follows the device's setting for reduced motion.

### What the browser keeps

- It keeps your best scores, the numbered level that you last opened, and the sound switch.
- It keeps one unfinished game, which is whichever changed last in any tab, if that has a move and isn't won. So winning, undoing every move, restarting, playing in another tab or opening another level drops it without asking. It's also dropped, whole and silently, if there's no room for it, or if it can't be read, names no level, has a refused move or is already won.
- That game comes back at a reload, even if it's an earlier day's dune, and whenever its own level is opened by a tile, a link or Next level. Undo then takes its moves back one by one, and Redo starts empty. With no such game, a reload opens the last numbered level at its start.
- No tab's play changes another's board, and a tab that's already playing a level keeps its board when that level is opened. The exception is a link to a level that the tab has just won, which opens it again.
- If the scores are damaged, every good part is kept and saved at once, and the damaged text is put aside as `sidewinder-steps.unread`. A best is good if it's a whole number that fits in 64 bits and is no less than its level's par. A bad best counts as none, and a bad switch or last level gets its default. Bests for unknown levels are left alone, whatever they hold.

### Messages over the board

- If a best was lost, or the scores were unreadable, the page says "Some saved scores couldn't be read." That isn't shown in the editor. It stays until it has been in sight over a level, and you then pick a segment or change level. A reload doesn't say it again, unless there was no room to mend the scores.
- Any other message goes below that one. It stays until the next pick, change of level or reload, until another takes its place, or until the editor opens or closes.

### Making a level

- "Make a level" opens the editor on a copy of the current level's start. The clearing's outline is fixed, and the editor never changes the unfinished game.
- "Make from here" opens it on the game's position, and starts Find par. It's enabled while the game has a move and isn't won. Beetles that are home are left out, and their burrows stay. Shade or a burrow under the snake, and shade under a beetle or a pebble, become sand, and the page then says "Covered shade and burrows are now sand."
- Sand, stone, shade, a burrow, a beetle or a pebble replaces what was on the spot that you pick, except that a pebble sits on a burrow. A spot under the snake is refused. A pick that changes nothing isn't an edit.
- A new snake is 4 to 8 spots, head first. Each is bare sand or under the old snake, touches the one before, and is picked once. The old snake stands until you confirm. Until then Undo takes back the last pick, and Escape or choosing a tool drops them all.
- "Find par" gives the first that applies: "Add some shade.", "Add a burrow." if there's a beetle and no burrow, "Par N", "There's no way to win." or "Too hard to work out. Try a simpler level." It's limited by its work and never by the clock, so a layout gets the same answer on every device. It can be cancelled, and any edit, Undo or Redo cancels it and withdraws the par.
- A par always comes from that search. After "Make from here" it's what's left of the level's par if the moves so far were on a shortest way to win and nothing was covered. Otherwise the position can need more, or have no par.
- Save needs a par, and a name of 1 to 30 characters after trimming. A letter with its accents, or an emoji, is one character. A name also has to fit in 240 bytes, which any 30 code points do. Saving closes the editor and shows the level's tile with its buttons, and Enter then opens it. If there's no room, the page says so, and the editor stays.
- Leaving the editor, by a link too, asks first if the layout isn't the one that it opened on.
- A reload keeps each tab's editor and layout, but not its par, its name or its Undo. A new tab gets the unsaved edits that changed last, in case theirs was closed, and gets none if those were then undone.

### Playing and sharing a made level

- Your levels lists them, newest first. A level is its layout, so saving that again renames its tile, which keeps its place.
- A made level plays as a dune does, in the light of noon. It has its own best, even if it has the name or the layout of a numbered level, and doesn't count toward the 54 stars.
- Before a level from a link or from what's saved is played, its par is found again, once in each visit. Meanwhile the page says "Checking the level…", which can be cancelled. If a reload's check is cancelled or can't start, the page is on the last numbered level, and the game stays saved.
- "Remove" asks first, and keeps the best. It isn't offered for the level being played. If another tab removes that level, its game goes on, and outlasts a reload.
- A damaged saved level is dropped alone. One that was forged with a wrong par is dropped when it's picked, and the page says so.
- "Copy link" copies a link that holds the layout and the name. If the browser refuses, the link is shown.
- Opening a link adds the level to Your levels, unless its layout is already there, and plays it. If there's no room, the page says so, and the tile lasts until a reload.
- Anything after the address's "#" counts as a link. If it's cut short or unreadable, or the editor couldn't have saved its level, the page says "That link isn't a level." and opens as it would have.
- A link is in the address only while it's being checked, however that ends. Opening it again is a fresh try.

## Limits

- If you press Back, or open a second link, during a link's check, the first link stays in that tab's history. Going to it later opens it, which drops a game in another level.
- If two tabs save within a few milliseconds, one change may be lost.
- "Find par" gives up once it has come to more than 200,000 positions, or tried every move from 100,000. That's enough for every numbered level but 16, and for each later position on the route that hints give in all of them. Off that route it can give up in level 13, and usually does after a first move in level 16.
- On the desktop computer where it was timed, level 13's par takes under 2 seconds, giving up usually takes 4 to 6, and the slowest layout that was found takes 15. A search can need 375 MB, and hasn't been tried on a phone. Checking a made level takes as long as finding its par did, even at a reload in the middle of its game.
- A hint's search is bounded, so off the known route it may miss a win and tell you to undo. One move off the route in the last level, that's the answer about half the time.
- A link is under 500 characters so long as the page's own address is at most 90.
- With 1,000 made levels, Levels takes over a second to open. With very large text in a narrow window, it may scroll sideways.
- A very long game is slow to come back: 1,000 moves take a fifth of a second, 5,000 take a second, and 10,000 take five seconds and 500 MB.
- By touch, a visit's first sound comes late, since a browser plays nothing until a finger has been lifted.

## The code

It's all in site/src, with each file's tests beside it.

| Job | Files |
|-|-|
| The rules | hex, snake, terrain, ridge, things, desert |
| Levels | sketch, level, levels, daily, solver, route |
| Plain functions for the page | attempt, choices, forecast, scores, saved_game, words, point, camera, pose, flight, keyboard |
| State | game, opener, progress, game_storage, hints, notice, overlay, sound, double_press |
| Views | app, game_screen, board, advice, victory, level_list, help, and their small parts |
| The canvas | surface for the pointer, and stage, scene and paint/ for the picture |
| Made levels, in making/ | Plain functions: layout, par, design, entry, cursor. State: editor, draft, shelf, searches. Views: workshop, easel, your_levels |
| Helpers for page tests | browsing, pointing, playing, making/editing, making/samples |

The three scripts in site/test try what a page test can't, such as other keyboard layouts and a real search, and they share driver.py.

The page uses Stet's look, icons, dialog, shortcuts and extra/undo. It leaves out toasts and tooltips, since the line under the board gives advice without covering the sand, and a message has to go at the first pick, which a toast can't be told to. It also leaves out extra/zoomable, since the whole clearing always fits on the board and a drag is a move.
