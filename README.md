# Sidewinder Steps

A puzzle on a canvas. You're a sidewinder, and you move by lifting part of your body and setting it down to one side. Each landing pushes up a ridge that rolls the beetles and pebbles beside it. Herd every beetle into a burrow and get your head into the shade, in as few moves as you can. There are eighteen levels, and a new one each day.

It's written in Stet, whose pages are experimental. It has only been tried in Chromium.

    stet run --watch    # serves it at http://127.0.0.1:8080 (needs Node 22.15 or later)
    stet prove          # proves the rules
    stet test           # runs the tests, many of them in Chromium
    stet release        # writes the site to site/dist

## How to play

- **Swing.** Pick a segment to plant it, and then a ring on the sand. The nearer end swings there.
- **Flip.** Pick two segments, and the loop between them flips across.
- Two clicks, two taps or one drag make a move. Point at a move, or hold a finger on it, to see what it would do.
- The arrow keys choose, and Enter picks. Z is Undo, H gives a hint, and ? lists the rest.

## The rules, and what the brief left open

- The ground is a grid of hexagons. A flip and a swing each count as one move.
- A loop lands as its mirror image in the line between the planted segments. If that image would fall between the spots, the loop takes half a turn about the middle of that line instead, which also puts it on the other side.
- The snake can't land on itself, a hot stone, a beetle or a pebble, or outside the clearing. It can lie over a burrow.
- Each segment that lands presses the six spots around it, straight away from itself. Planted segments press nothing. A beetle or a pebble rolls to the nearest spot in the direction of the sum of its presses.
- A roll is stopped by a stone, the snake, the edge, or a thing that stays where it is. A slanting roll is also stopped if both of the spots that it passes between are stone, snake or outside. Two things that head for one spot both stay put, unless they're beetles and it's a burrow.
- A burrow holds any number of beetles, and they stay there. A pebble sits on top of a burrow, and shuts it until it's rolled off.
- "Reaching shade" means the head, and it has to be there while every beetle is home.
- Par is the fewest moves possible, and gets three stars. Up to three more get two, and any other win gets one. Hints and Undo cost nothing, and no level is locked.
- The browser keeps your best scores, the numbered level that you last opened, and the sound switch. A reload starts that level over.

## What's proved

These hold for every position and every move. They're claims on `Snake` and `Desert`, which no other code can build or alter, and on `Desert.after`, which makes every move. The proofs assume that coordinates don't overflow 64 bits.

- The snake keeps its number of segments. Each touches the next, and no two share a spot.
- Planted segments stay where they are.
- A move is allowed exactly when it changes the snake's shape and every spot of the new shape is clear. What it passes over makes no difference.
- A beetle or a pebble stays put unless a lifted segment lands right beside it. It also stays put if it's pressed equally from both sides.
- If it moves, it goes to the nearest spot directly away from the landing. If it's pressed unevenly, it does move, unless its way is barred or another thing is pressed toward the same spot.
- No beetle or pebble is lost, or ends up on a stone, under the snake, outside the clearing or on another, apart from beetles that are down a burrow.
- A level is won exactly when the head is in the shade and every beetle is in a burrow.

## What's only tested

- Which segments a move lifts, and that their new shape is the flip or the swing that's described above.
- Which kinds of ground count as clear, and that two beetles can go down one burrow together.
- That each level can be won in par, and a full search finds nothing shorter. For the daily dunes, that's tried on two years of dates and on random ones.
- That every allowed move can be picked on the board.
- The page: the pointer, touch and keys, Undo, hints, scores and saving. Tests read the canvas back at chosen spots, and play all eighteen levels with the mouse.

No test listens to the sounds. A hint's search is bounded, so far from the known route it may miss a win and tell you to undo.

## The code

It's all in site/src, with each file's tests beside it.

| | |
|-|-|
| The rules | hex, snake, terrain, ridge, things, desert |
| Levels | sketch, level, levels, daily, solver, route |
| Plain functions for the page | attempt, choices, forecast, words, point, camera, pose, flight |
| State | game, hints, progress, sound |
| Views | app, board, advice, victory, level_list, help, and their small parts |
| Painting | scene, and paint/ |

It uses Stet's look, icons, dialog, shortcuts and extra/undo. It leaves out toasts and tooltips, since the line under the board says each thing without covering the sand, and extra/zoomable, since the whole board always fits and a drag is a move.
