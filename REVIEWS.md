# Reviews

## 2027-01-09, of commit 87a67b6

I drove the built page in Chromium by mouse, touch and keys, in windows from 320 by 568 up.

- **The rules.** A separate model, written from README.md, made 60 random levels with snakes of 4 to 8 segments. Opened by link, each had the model's par. After 413 random moves in them, "Make from here" always opened on the model's position, told of covered ground just when it should, and left the game alone.
- **Also found sound:** hints from off the route, crowded layouts (Find par gave up within 8 seconds), broken links, odd names, shortcuts in dialogs and in the name field, the dune in far time zones, no storage at all, a double tap on Save, and the saved tile's buttons among seven tiles in seven sizes of window.

### Bugs

**1. Opening a made level's link can erase the unfinished game in that very level.**

- Input: in level 13, press "Make a level" and "Find par", save it as "Long", and copy its link. Play "Long", and flip between segments 1 and 3. Reload, and press Cancel at "Checking the level…". The game is still kept, and another reload would bring it back. Now open the link in that tab.
- Right answer: "Long" with Moves 1. README.md says of a link, "If the unfinished game is in that very level, it goes on", and that it's opening *another* level which drops the game.
- What it did: "Long" with Moves 0, with nothing said. The saved game is erased, so neither Undo nor a reload brings it back.
- The game is lost in the same way:
  - with no Cancel, if the link is opened in a tab that was already open before the move was made in another, which has since been closed;
  - if the level's tile is picked after the Cancel;
  - if the search's script can't be loaded at the reload. The page says "Check your connection, and try again.", and trying again by the tile erases the game.

**2. A double click on "Make from here" puts a stone in the level, and there's no par.**

- Input: at 1920 by 1080, with nothing saved, flip between segments 1 and 6 in level 7. Open Levels, and double-click "Make from here", with 150 ms between the clicks.
- Right answer: the position as it stands, and "Par 3", as in TICKET.md's first case. No spot was picked, and the page does ignore the second half of a double tap on Save.
- What it did: the editor has a new stone on spot 2 of row 7, which was behind the button, and says "No par yet". Undo takes the stone away, but the par has to be asked for again.
- It happens wherever a spot is behind the button, as at 1280 by 800 with one made level, or by a double tap at 375 by 667 with two. "Make a level" does it too. So does "Keep editing" in "Leave without saving?", at both of those sizes, which changes the layout that was to be kept and withdraws its par.

### For the owner to decide

1. **Should a closed tab's edits outlast a visit to the editor in another tab?** Open two tabs. Put a stone down in the first one's editor. In the second one's, put a stone down, Undo, and Leave. Close the first tab, and open a new one: the editor is closed, and the first tab's edits are gone, though they were the only unsaved ones. README.md promises only the edits "that changed last".
2. **Is the searched par what you want from "Make from here"?** TICKET.md says that it's what's left of the level's. One move along level 9's own route, a par 4, it's "Par 5", since the snake covers shade. After a flip between 5 and 7 in level 13 it's "Too hard to work out", so that position can't be saved. That was the answer for 6 of the 15 first moves that I tried in levels 13 and 14, though README.md's limits name only level 16.
3. **Should the page say when it has no room for the game?** With the storage full, a move in level 7 brings no warning, and a reload goes back to Moves 0. README.md says that this is silent.
