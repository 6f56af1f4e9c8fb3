# Sidewinder Steps

A puzzle on a canvas. You're a sidewinder, and you move by lifting part of your body and setting it down to one side. Each landing pushes up a ridge that rolls the beetles and pebbles beside it. Herd every beetle into a burrow and get your head into the shade, in as few moves as you can. There are eighteen levels, a new one each day, and an editor in which to make your own and send them to a friend.

It's written in Stet, whose pages are experimental. It has only been tried in Chromium.

    stet run --watch    # serves it at http://127.0.0.1:8080 (needs Node 22.15 or later)
    stet prove          # proves the rules
    stet test           # runs the tests, many of them in Chromium
    stet release        # writes the site to site/dist

## How to play

- **Swing.** Pick a segment to plant it, and then a ring on the sand. The nearer end swings there.
- **Flip.** Pick two segments, and the loop between them flips across.
- Two clicks, two taps or one drag make a move. A click or a tap picks what it came down on, even if the hand slips a little. Point at a move, or hold a finger on it, to see what it would do.
- Whenever the advice under the board names a segment, that segment shows its number. The head is 1.
- The arrow keys choose, and Enter picks. They skip the moves that are refused, so hold Shift with Left or Right to see why those are. Z is Undo, H gives a hint, and ? lists the rest. A key that types a letter which isn't Latin goes by its place on a US keyboard.
- Pressing a button twice in a hurry changes the game and the layout no more than once would, unless it's meant to repeat, as Undo and Redo are.
- The second half of a double click or tap, on a button or outside a dialog, picks nothing on a board that the first half uncovered. Nor does it press a tile, Undo, Restart or the like that has just come there. A second half is any press within half a second and 16 pixels of the first, or 32 pixels for a finger on a board.
- If Enter or Space presses a button that then goes or is disabled, another within half a second does nothing, and nor does holding it. Tab, or an arrow key outside a dialog, ends that wait.
- In any window that's at least 320 pixels wide, the board is at least 300 by 240. If it and the rest don't then fit, the page scrolls up and down, and a finger on bare sand scrolls it.
- On a phone that's held sideways, the score and the buttons are beside the board, if that leaves it wide enough.

## The rules, and what the brief left open

- The ground is a grid of hexagons. A flip and a swing each count as one move.
- A loop lands as its mirror image in the line between the planted segments. If that image would fall between the spots, the loop takes half a turn about the middle of that line instead, which also puts it on the other side.
- The snake can't land on itself, a hot stone, a beetle or a pebble, or outside the clearing. It can lie over a burrow.
- Each segment that lands presses the six spots around it, straight away from itself. Planted segments press nothing. A beetle or a pebble rolls to the nearest spot in the direction of the sum of its presses.
- A roll is stopped by a stone, the snake, the edge, or a thing that stays where it is. A slanting roll is also stopped if both of the spots that it passes between are stone, snake or outside. Two things that head for one spot both stay put, unless they're beetles and it's a burrow. One whose roll is stopped by a stone, the snake or the edge isn't heading anywhere. Things that are shoved at each other, or round in a ring, all stay put.
- A burrow holds any number of beetles, and they stay there. A pebble sits on top of a burrow, and shuts it until it's rolled off.
- "Reaching shade" means the head, and it has to be there while every beetle is home.
- Par is the fewest moves possible, and gets three stars. Up to three more get two, and any other win gets one. Hints and Undo cost nothing, and no level is locked.
- The browser keeps your best scores, the numbered level that you last opened, and the sound switch.
- If what's saved is damaged, every good part is kept. A best is good if it's a whole number that fits in 64 bits, and no less than its level's par. A bad best counts as none, and a bad switch or last level gets its default. Bests for unknown levels are left alone, whatever they hold.
- If a best was lost, or the whole text was unreadable, the page says "Some saved scores couldn't be read." until the first pick of a segment or change of level. If the visit begins at a link or in the editor, it's said with the first level that's shown, until the change after that. It saves the good parts at once, so a reload doesn't say it again, unless there was no room to. The damaged text is put aside as `sidewinder-steps.unread`.
- Short of damage or no room, an unfinished game is kept until you win it, undo or restart it, play in another tab, or choose or play another level.
- The browser keeps just one unfinished game, which a reload brings back with its level, position and count, even if that's an earlier day's dune. Undo takes its moves back one by one, and Redo starts empty. With no move made, or after a win, a reload opens the last numbered level at its start.
- Opening that game's own level, by a tile, a link or Next level, goes on with the game and its Undo, in any kind of level. A tab that's already playing that level keeps its own board.
- Opening another level drops the game without asking, by a link too. Among tabs, the one that changed last is kept, and no tab's play changes another's board.
- A saved game is dropped whole, silently, if it can't be read, names no level, has a move that the rules refuse, or is already won. One that the browser has no room for is dropped silently too.

## Your own levels

**Making**

- "Make a level", in Levels, opens an editor on a copy of the current level's start. The clearing's outline is fixed, and the editor never changes the unfinished game.
- "Make from here", beside it, opens the editor on the game's position as it stands. It's enabled while the game has a move and isn't won, in any kind of level. Beetles that are home are left out, and their burrows stay.
- Shade or a burrow under the snake, and shade under a beetle or a pebble, then become sand. If any did, the page says "Covered shade and burrows are now sand." until the first pick, a reload or another message.
- Choose sand, stone, shade, burrow, beetle or pebble, and pick spots. That replaces what was there, except that a pebble sits on a burrow. A spot under the snake is refused. A pick that changes nothing isn't an edit.
- A new snake is 4 to 8 spots, head first. Each is bare sand or under the old snake, touches the one before, and is picked once. The old snake stands until you confirm. Until then Undo takes back the last pick, and Escape or choosing a tool drops them all.
- In a snake of 5 or 7, neither end is nearer to the middle segment, and it's the head that swings around it.
- The arrow keys move over the board as it's shown, and Enter picks. Z and Y are Undo and Redo.
- A reload keeps each tab's editor and its layout, but not its par, its name or its Undo. Only the unsaved edits that changed last come back in a new tab, in case theirs was closed. That's so even if they were then undone, and then none do. Leaving asks first if the layout isn't the one that the editor opened on.

**Par**

- "Find par" gives the first that applies: "Add some shade.", "Add a burrow." if there's a beetle and no burrow, "Par N", "There's no way to win." or "Too hard to work out. Try a simpler level."
- "Make from here" starts Find par by itself. That gives what's left of the level's par if the moves so far were on a shortest way to win, and nothing was covered. Otherwise the position can need more, or have no par. The editor shows what the search found, even where that isn't what's left of the level's. That's because a made level has to be winnable in its par.
- The search is limited by its work and never by the clock, so one layout gets the same answer on every device. It can be cancelled. Any edit, Undo or Redo cancels it, and withdraws the par.

**Saving and playing**

- Save needs a par, and a name of 1 to 30 characters after trimming. A letter with its accents, or an emoji, is one character. So that its link is short enough, a name also has to fit in 240 bytes, which any 30 code points do.
- Saving closes the editor and shows the tile, with its buttons, in Your levels, newest first. Enter opens that tile, but not within half a second of the Enter that saved. If there's no room, it says so, and the editor stays.
- A level is its layout. Saving that again renames its tile, which keeps its place. A made level has its own best, even if it has the name or the layout of a numbered level.
- It plays as a dune does, in the light of noon, and doesn't count toward the 54 stars.
- No par is taken on trust. Before a level from a link or from what's saved is played, its par is found again, once in each visit. Meanwhile the page says "Checking the level…", which can be cancelled. If a reload's check is cancelled or can't start, the page is on the last numbered level, and the game stays saved until you make a move or open another level.
- "Remove" asks first, and keeps the best. It isn't offered for the level being played. If another tab removes that level, its game goes on, and outlasts a reload.
- A damaged saved level is dropped alone. One that was forged with a wrong par is dropped when it's picked, and the page says so.

**Sharing**

- "Copy link" copies a link that holds the layout and the name. If the browser refuses, the link is shown.
- Opening a link adds the level to Your levels, unless its layout is already there, and plays it. If there's no room, the page says so, and the tile lasts until a reload.
- A link is in the address only while it's being checked, however that ends. Opening it again is a fresh try.
- A link to a level that this tab has just won opens it again. If the editor has unsaved edits, the page asks before it leaves them.
- Anything after the address's "#" counts as a link. If it's cut short or unreadable, or the editor couldn't have saved its level, the page says "That link isn't a level." until the first pick or change of level, and opens as it would have.

## Limits

- If two tabs save within a few milliseconds, one change may be lost.
- "Find par" gives up once it has come to more than 200,000 positions, or tried every move from 100,000. That's enough for every numbered level but 16. On the desktop computer where it was timed, level 13 takes under 2 seconds, giving up usually takes 4 to 6, and the slowest layout that was found takes 15. It can need 375 MB, and hasn't been tried on a phone.
- "Make from here" has the same limit. It finds the par all along the route that hints give in every numbered level, but gives up after most other first moves in level 16. It can also give up in level 13.
- A made level takes as long to check as its par took to find, once in each visit. That includes a reload in the middle of its game.
- A link is under 500 characters so long as the page's own address is at most 90.
- With 1,000 made levels, Levels takes over a second to open.
- With very large text in a narrow window, Levels may scroll sideways.
- A hint's search is bounded, so off the known route it may miss a win and tell you to undo. One move off the route in the last level, that's the answer about half the time.
- A very long game is slow to come back: 1,000 moves take a fifth of a second, 5,000 take a second, and 10,000 take five seconds and 500 MB.

## What's proved

These hold for every position and every move. No part of the page can make a position that breaks them. What the proofs leave out is at the end of this section.

**The snake**

- It keeps its number of segments. Each touches the next, and no two share a spot.
- A flip lifts the segments between the planted two, and a swing lifts the nearer end. The rest stay where they are.
- A swing turns the lifted end by its angle. A flip lands as the mirror image, or the half turn, that's described above.
- A move is allowed exactly when it changes the snake's shape, and the new shape is inside the clearing and off itself, the stones, the pebbles and the beetles that are out. What it passes over makes no difference. A refusal names something that really is in the way, or says that nothing would move.

**Beetles and pebbles**

- One stays put unless a lifted segment lands right beside it. It also stays put if it's pressed equally from both sides, or is down a burrow.
- If it moves, it goes to the nearest spot directly away from the landing.
- One whose presses don't cancel out stays put in just these cases: that spot is a stone, the snake or outside; the roll slants between two such spots; another thing heads for that spot too, unless both are beetles and it's a burrow; or another thing is on that spot after the move, as a pebble on a burrow is. Two never swap places, and none go round in a ring.
- None is lost, or ends up on a stone, under the snake, outside the clearing or on another, apart from beetles that are down a burrow.

**Playing and scoring**

- The list of moves that par and the hints are searched from has every move that's allowed.
- With nothing planted, each segment is among the board's choices. With one planted, so is every allowed move that plants it.
- A preview is refused exactly when the move is. Otherwise it has the shape that the snake then takes, just the rolls that then happen, the things that are touched but stay, and whether the head reaches the shade.
- A move adds exactly one to the count, which starts at 0. There's no move after a win.
- A level is won exactly when the head is in the shade and every beetle is in a burrow. A count gets the stars that are given above.
- Only a win can be recorded as a best. Its level's best becomes the lower of its count and the old best, and no other level's changes. Recording a win, a visit or the sound switch never loses a best or makes it worse.
- The page saves in just seven ways: to record a win, a visit to a level, the sound switch, the game, the editor or a made level's tile, and to mend damaged scores.
- A saved best that's under its level's par is never read. That all the good ones are read is only tested.
- When a search finds a win, there's no shorter one. The pars of the numbered levels and the dunes, and the hints along their known routes, are only tested.

**A saved game**

- There's a game to save exactly when it has a move and isn't won. It holds which level it's in, and every move.
- Once a saved game has been read and its level found, it's accepted exactly when it has a move, the rules allow each one, and none wins. Its position, and each one for Undo, is then just what those moves make from the level's start.
- Saving a game never changes the scores. Bringing one back at a reload, in a numbered level or a dune, changes nothing that's saved. For a made level, that's proved only of the last step, after the level's check.
- The step that turns to a level writes nothing if the saved game can go on in that level. That tiles and links take that step, and that the game then shows, is only tested.

**Made levels**

- A made level can be won in its par and no fewer, by the moves that play allows. Only the search can make one, so that holds whatever link or saved text it came from.
- "There's no way to win." is found only if no moves at all win. "Add some shade." and "Add a burrow." are found exactly when they apply, in that order. It isn't proved that Find par gets an answer before it gives up.
- Winning a made level changes no other level's best, even if the two have the same name.
- Opening the editor on a position, saving its level and leaving it never change the saved scores or the saved game. Nor does editing, or removing a tile, but there it's proved only of the step that writes the layout or erases the tile.
- The layout that "Make from here" makes of a position has the same spots, stones, snake and pebbles, and just the beetles that are out. It has each burrow that isn't under the snake, and each spot of shade that has nothing on it. Ground counts as covered exactly when some shade or a burrow is lost.
- A piece is refused exactly when the snake is on its spot. Otherwise it replaces what was there, or sits on the burrow if it's a pebble, and nothing else changes.
- A pick for a new snake is refused exactly when it's a ninth, a repeat, off bare sand and the old snake, or not touching the one before. Every layout's snake has 4 to 8 segments, and lies on bare sand.
- A link is read only if it's exactly the one that its name and layout would be given. That's checked each time one is opened. That every good link is read is only tested.

### Where the proofs stop

- **They're about code that finishes.** A rule says nothing of a step that panics or never ends, and those on saved games and pars assume that the level's sketch can be read. `stet prove` lists these assumptions. It's proved that listing the moves can't panic, and that a move always ends and can only panic if a coordinate overflows 64 bits. That's checked at run time, and no level is even twenty spots across. Memory and time are assumed not to run out. The rules on what the page records and saves also rest on Stet's model of a page, which is experimental.
- **They stop at plain values.** No claim says that the page passes the rules the right position, records every win and for the level that was played, opens the made level that was asked for, or draws and words their answers faithfully. None says that the game in play keeps its position while you edit.
- **They stop at the browser's storage.** That each save changes the latest record, and doesn't replace it, is only tested. So is the text that's written, for the scores, a game, the editor and a tile. No claim says that a saved game is kept until you come back to it. The par on a tile is what was saved, under a checksum, and isn't found again until the tile is picked.

## What's only tested

- That each level can be won in par, and nothing shorter wins. Two separate searches agree on that for the eighteen levels. For the daily dunes, one is run on two years of dates and on random ones.
- That a search finds a win before it gives up, for a hint, for the par of every numbered level but 16 and for that of each later position on their routes, and how many moves a hint says to undo.
- That a sketch is read as it's drawn, and that the grid's directions run clockwise in the picture.
- That a layout's sketch and its link say just what the editor shows, and that a link which is cut short or altered, or has a name or an outline that the editor couldn't save, is refused.
- The editor, by mouse, touch and keys: its Undo, its reloads, that it leaves the game alone, and that an edit withdraws the par. Names, tiles and links, with damage, forgery, two tabs and no room.
- "Make from here": when it's enabled, that it opens on the game's position and starts the search, when its message shows, and that the game in play keeps its position, count, Undo and Redo.
- That the page responds during a real search, and shows a link that it can't copy. That's site/test/making.py, which needs Python too.
- That a link leaves the address, which every page test checks after each event. For a doubled slash, and a search that can't be started, that's site/test/links.py.
- That the pointer and the arrow keys can reach each allowed move, that Shift and the arrow keys bring up all that the pointer can, and where a refused move is crossed out.
- That a click or a tap does what pointing there said, and that the press which wins a level doesn't also press a button on its card.
- That pressing a button twice in a hurry changes the game and the layout no more than once does. That's tried on twenty buttons, by mouse, touch, Enter and Space.
- That the letter shortcuts work in other keyboard layouts. That's site/test/keyboards.py, which needs Python and `stet test --scripts`.
- That just the segments which the advice names show their numbers, the right way up.
- That the picture follows the device's setting for reduced motion, even if that changes.
- The page: the pointer, touch and keys, hints, scores and saving. The count, the preview's words, Undo, Redo, Restart, reloads and each way back into a saved game's level are compared with a plain model. Tests read the canvas back at chosen spots, and play all eighteen levels with the mouse.
- That every good part of the saved scores is read and outlasts their mending, that a level's par is found by its name, and when the page says that some couldn't be read.
- That every change to a game is saved, in one tab or two, and that a level is found by its name.
- That the board and every button fit in eight sizes of window, four of them phones that are held sideways. In some forty more, that the board has its least size, and the rest can be scrolled to. In five, that Levels shows a saved level's tile with its buttons.

No test listens to the sounds. By touch, a visit's first sound comes late, since a browser plays nothing until a finger has been lifted.

## The code

It's all in site/src, with each file's tests beside it, apart from three scripts in site/test.

| | |
|-|-|
| The rules | hex, snake, terrain, ridge, things, desert |
| Levels | sketch, level, levels, daily, solver, route |
| Plain functions for the page | attempt, choices, forecast, scores, saved_game, words, point, camera, pose, flight |
| State | game, hints, progress, sound, double_press |
| Views | app, board, advice, victory, level_list, help, and their small parts |
| Painting | stage, scene, and paint/ |
| Made levels, in making/ | Plain functions: layout, par, design, entry, cursor. State: editor, draft, shelf, searches, opener. Views: workshop, easel, your_levels |

It uses Stet's look, icons, dialog, shortcuts and extra/undo. It leaves out toasts and tooltips, since the line under the board gives advice without covering the sand, and the messages about scores and links have to go at the first pick, which a toast can't be told to. It also leaves out extra/zoomable, since the whole clearing always fits on the board and a drag is a move.
