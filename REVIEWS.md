# Reviews

The four bugs below have been fixed, and so has the second Enter at Save. The owner left the other questions as they are, and README.md says so.

## 2027-01-09, of commit 87a67b6

I drove the built page in Chromium by mouse, touch and keys, in windows from 320 by 568 up.

- **The rules.** A separate model, written from README.md, made 60 random levels with snakes of 4 to 8 segments. Opened by link, each had the model's par. After 413 random moves in them, "Make from here" always opened on the model's position, told of covered ground just when it should, and left the game alone.
- **Also found sound:** hints from off the route, crowded layouts (Find par gave up within 8 seconds), broken links, odd names, shortcuts in dialogs and in the name field, the dune in far time zones, no storage at all, a double tap on Save, and the saved tile's buttons among seven tiles in seven sizes of window.

### Bugs

**1. Opening a made level's link can erase the unfinished game in that very level.**

- Input: in level 13, press "Make a level" and "Find par", save it as "Long", and copy its link. Play "Long", and flip between segments 1 and 3. Reload, and press Cancel at "Checking the level…". The game is still kept, and another reload would bring it back. Now open the link in that tab.
- Right answer: "Long" with Moves 1. README.md says of a link, "If the unfinished game is in that very level, it goes on", and that it's opening *another* level which drops the game.
- What it did: "Long" with Moves 0, with nothing said. The saved game is erased, so neither Undo nor a reload brings it back.
- The game is lost in the same way:
  - with no Cancel, if the link is opened in a tab that was already open before the move was made in another, which has since been closed;
  - if the level's tile is picked after the Cancel;
  - if the search's script can't be loaded at the reload. The page says "Check your connection, and try again.", and trying again by the tile erases the game.

**2. A double click on "Make from here" puts a stone in the level, and there's no par.**

- Input: at 1920 by 1080, with nothing saved, flip between segments 1 and 6 in level 7. Open Levels, and double-click "Make from here", with 150 ms between the clicks.
- Right answer: the position as it stands, and "Par 3", as in TICKET.md's first case. No spot was picked, and the page does ignore the second half of a double tap on Save.
- What it did: the editor has a new stone on spot 2 of row 7, which was behind the button, and says "No par yet". Undo takes the stone away, but the par has to be asked for again.
- It happens wherever a spot is behind the button, as at 1280 by 800 with one made level, or by a double tap at 375 by 667 with two. "Make a level" does it too. So does "Keep editing" in "Leave without saving?", at both of those sizes, which changes the layout that was to be kept and withdraws its par.

### For the owner to decide

1. **Should a closed tab's edits outlast a visit to the editor in another tab?** Open two tabs. Put a stone down in the first one's editor. In the second one's, put a stone down, Undo, and Leave. Close the first tab, and open a new one: the editor is closed, and the first tab's edits are gone, though they were the only unsaved ones. README.md promises only the edits "that changed last".
2. **Is the searched par what you want from "Make from here"?** TICKET.md says that it's what's left of the level's. One move along level 9's own route, a par 4, it's "Par 5", since the snake covers shade. After a flip between 5 and 7 in level 13 it's "Too hard to work out", so that position can't be saved. That was the answer for 6 of the 15 first moves that I tried in levels 13 and 14, though README.md's limits name only level 16.
3. **Should the page say when it has no room for the game?** With the storage full, a move in level 7 brings no warning, and a reload goes back to Moves 0. README.md says that this is silent.

## 2027-01-09, second review, of commit f8e1b78

The code is as it was for the review above, whose two bugs are still open. I drove the released build in Chromium, and looked mostly at what happens around a link, and at the browser's own features.

- **Found sound:** 17,000 random clicks, taps, keys, links, resizes and reloads, with no error, and no saved game changed by a reload; the dunes of 1,100 days from 2029 on, all different, with Levels open within 0.3 seconds; Back and Forward past links, and back to a cached page after another tab's wins; links with a query or a bad "%"; a link during "Leave without saving?"; a tile removed by another tab while it had the focus; a double click on "Remove it"; a held Enter; a press that's released off the board; ten cancelled searches, which left no worker running; a name typed by an input method; damaged games; and a win with the storage full, which the page does tell of.

### Bugs

Both use this link, to a level called "Gift": `#ssosss-sssbhhs-sssshhss-65ssxss-ss4321ss-ssssssx.R2lmdA.2ac471c8`

**1. If a visit begins at a link, lost scores are never told of.**

- Input: with the page closed, let what's saved under `sidewinder-steps` be cut short, as `{"fewest_moves":{"First Shade":1,"The Flip":2`. Open the link.
- Right answer: "Some saved scores couldn't be read." is shown, as it is if the page is opened without the link. README.md says that the page says so whenever a best was lost or the text was unreadable. It goes at a change of level, but here it never came, and the player has done nothing on the page yet.
- What it did: it played "Gift", and the sentence was never on the page, even for a frame. The damaged text had been replaced by then, so a reload doesn't say it either. Levels has "0 of 54 stars", with no word of why. One bad best among good ones, such as `"The Flip":"2"`, goes as silently.

**2. A link that couldn't be checked does nothing when it's tried again, and later erases another game.**

- Input: with nothing saved, open the link while the search's script can't be loaded. I answered its request with a 503. The page says "The search couldn't be started. Check your connection, and try again." Mend the connection, and open the link again in that tab. Then give up on it: pick level 7, flip between segments 1 and 6, and reload.
- Right answer: the second try plays "Gift", since that's what the page said to do. And once the player has gone on to level 7, a reload brings that back with Moves 1, as README.md says of the unfinished game.
- What it did: the second try did nothing, and the same message stayed. The link stayed in the address through the change of level and the move. The reload then opened "Gift", and erased the game in level 7 with nothing said.
- A link with a doubled slash, as in `//#…`, opens at once but stays in the address too, so a reload erases a later game in the same way.

### For the owner to decide

1. **Should a friend's link ask before it drops a game?** Make a move in level 7, open a link in a new tab, and close that tab without playing. The first tab still shows Moves 1, but its saved game is gone, and a reload gives Moves 0. README.md allows it, since opening another level drops the game. But a link does ask before it leaves the editor's edits.
2. **Should a quick second Enter after Save open the new level?** Make from here, type a name, and press Enter twice, a tenth of a second apart. The second opens the new tile, which drops the game that it was made from. A held Enter and a double click on Save are both ignored, and TICKET.md says that making a level never changes the game.
3. **Should Levels fit a narrow window with large text?** At 375 by 667, with the browser's font size at 24 pixels, the tiles are cut off at the right and Levels scrolls sideways. "Redo" and "Restart" also run into each other under the board.
