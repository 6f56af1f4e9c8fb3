// The puzzles, in the order that they're played. sketch.stet explains the marks.
import ./daily
import ./level { Level, par_in }

// The numbered level or the daily dune that has this name.
pub fn named(name: Str) -> Level? {
  if daily.date_of(name) is some(date) { return daily.level_for(date) }
  levels.first_where(level => level.name == name)
}

// This doesn't make a dune or solve a made level, which takes a search.
pub fn par_of(key: Str) -> Int? {
  if daily.date_of(key) is not none { return daily.par }
  if par_in(key) is some(par) { return par }
  levels.first_where(level => level.name == key)?.par()
}

// A win sets only the best under its level's key, so a made level's win is nobody else's.
pub proof fn made_level_has_own_key(level: Level, other: Level) {
  claim if level.made is not none and other.made is not none and other.key() == level.key() {
    other.sketch == level.sketch
  }

  claim if level.made is not none {
    daily.date_of(level.key()) is none and every numbered in levels { numbered.name != level.key() }
  }
}

pub const levels: List<Level> = [
  Level {
    name: "First Shade",
    hour: :morning,
    tip: "Swing the snake's head into the shade, and the beetle will roll into its burrow.",
    sketch: """
        . . O . . .
       . . . b ~ ~ .
      . . . . ~ ~ . .
       6 5 . . # . .
      . . 4 3 2 1 . .
       . . . . . . #
      """,
    route: [:swing(2, 5)],
  },
  Level {
    name: "The Flip",
    hour: :morning,
    tip: "Plant two segments, and the loop between them flips across.",
    sketch: """
        . . . . . .
       . . 4 3 2 . .
      . . 5 . . 1 . .
       . 6 . . . . . ~
      . . . . . . ~ ~
       . . . . b . .
        . . . . O .
      """,
    route: [:flip(0, 5), :swing(2, 1)],
  },
  Level {
    name: "The Whole Length",
    hour: :morning,
    tip: "A landing shoves everything along its length at once. "
      + "Hot stones only matter where you come down.",
    sketch: """
        . . . . . . .
       . . 6 5 4 3 . .
      . . 7 . . . 2 . .
       . 8 . # # . 1 .
      O b . . . . . b O
       . . . . . . . ~
      . . b . . . . ~ ~
       . O . . . . . ~
      """,
    route: [:flip(0, 7), :swing(2, 1)],
  },
  Level {
    name: "Sidewinding",
    hour: :morning,
    tip: "Swing an end out to make a loop, flip the loop, and swing again. "
      + "That's how a sidewinder gets about.",
    sketch: """
        . . . . ~ ~ .
       . 2 3 4 . ~ . .
      . 1 . # 5 . . . .
       . . # # 6 . . .
      . . . . # . . . .
       . . . . . . . .
      """,
    route: [:swing(1, 2), :flip(0, 3), :swing(2, 3)],
  },
  Level {
    name: "Slanted Tracks",
    hour: :morning,
    tip: "A beetle that two segments press together rolls square to the track, "
      + "between the spots ahead of it.",
    sketch: """
        . O . . . . .
       . . . b . b O .
      . . 5 4 . . . . .
       . 6 . 3 . . . ~
      . . . . 2 1 . ~ ~
       . # . . . . . .
        . . . . . . .
      """,
    route: [:swing(3, 3), :flip(0, 5), :swing(2, 4)],
  },
  Level {
    name: "A Pebble in the Way",
    hour: :morning,
    tip: "You can't land on a pebble, but it rolls just as a beetle does.",
    sketch: """
          . . . . . .
       . . . . . . . .
      . . ~ # . . # . .
       . ~ ~ p . . . . .
      . . 3 4 . # . . .
       . 2 . 5 b . O .
        . 1 . 6 . . .
      """,
    route: [:swing(2, 3), :flip(0, 5), :flip(2, 5)],
  },
  Level {
    name: "Room for Two",
    hour: :noon,
    tip: "A burrow holds any number of beetles.",
    sketch: """
        . . . . . . .
       . . . . . . . .
      . . 5 4 . . . . .
       . 6 . 3 . . . ~
      . . . . 2 1 . ~ ~
       . # . . . . b b
        . . . . . . O
      """,
    route: [:flip(0, 5), :swing(3, 2), :flip(0, 5), :swing(2, 4)],
  },
  Level {
    name: "Stoppered",
    hour: :noon,
    tip: "A pebble on a burrow shuts it, until something rolls the pebble off.",
    sketch: """
        . . . . . . .
       . . . . ~ . . .
      . 2 3 . ~ ~ . . .
       1 . 4 . b P . .
      . . 5 . . . . . .
       . 6 . . # . . .
        . . . . . . .
      """,
    route: [:swing(2, 2), :flip(1, 3), :swing(2, 2), :flip(1, 3)],
  },
  Level {
    name: "The Pinch",
    hour: :noon,
    tip: "A beetle that's pressed equally from both sides stays put.",
    sketch: """
        . . . . . . .
       . . . 3 4 . . .
      . . . 2 . 5 . . .
       . ~ ~ 1 6 . . .
      . O b . b . b O .
       . . . . O . . .
        . . . . . . .
      """,
    route: [:flip(0, 5), :flip(0, 5), :swing(1, 1), :flip(0, 3)],
  },
  Level {
    name: "Straight as a Stick",
    hour: :noon,
    tip: "A straight stretch has nothing to flip, "
      + "and the beetles are on the wrong side of you.",
    sketch: """
        . . . . O . .
       . . . . O . . .
      . . . . . . . . .
       . 1 2 3 4 5 6 .
      . . . . ~ b b . .
       . . . ~ ~ . . .
        . . . . . . .
      """,
    route: [:swing(2, 4), :flip(0, 5), :flip(0, 4), :flip(2, 5)],
  },
  Level {
    name: "The Kiln",
    hour: :noon,
    tip: "Stones stop a roll. Keep the beetles clear of them.",
    sketch: """
        . . . . . . .
       . . . # # O . .
      . . . # . # . . .
       . . . # # b . ~
      . 1 . . . p . ~ ~
       . 2 3 . 6 . b O
        . . 4 5 . . .
      """,
    route: [:swing(2, 2), :flip(0, 4), :swing(2, 2), :flip(0, 5)],
  },
  Level {
    name: "Over the Wall",
    hour: :noon,
    tip: "A loop doesn't need a gap. It only needs somewhere to land.",
    sketch: """
        . . . . # . .
       . . 1 . . # . ~
      . . 2 . . . . ~ ~
       . 3 . . # . . ~
      . . 4 . . # . b O
       . . 5 . . . . .
        . . 6 . # . .
      """,
    route: [:flip(0, 4), :swing(2, 1), :swing(3, 5), :flip(0, 5), :swing(2, 2)],
  },
  Level {
    name: "Long Strides",
    hour: :dusk,
    tip: "A longer snake throws a wider loop.",
    sketch: """
        . . . . . O . O
       . 8 . . . b # . .
      . 7 . . . . . b . ~
       . 6 5 . # . . . ~
      . . . 4 . . . b ~ ~
       . . 3 . . . # . O
        1 2 . . . . . .
      """,
    route: [:swing(3, 4), :swing(5, 1), :flip(1, 7), :swing(3, 4), :flip(2, 5)],
  },
  Level {
    name: "Round the Embers",
    hour: :dusk,
    tip: "Think about which way each beetle has to roll, "
      + "and then about where you'd have to land.",
    sketch: """
        . . . . # # . .
       . . . . . . . . .
      . 2 3 . . . p . ~ ~
       1 . 4 . # # b . ~
      . . 5 . . # . . . .
       . 6 . . . . b . O
        . 7 8 . . . . O
      """,
    route: [:flip(2, 7), :swing(3, 3), :flip(0, 4), :flip(1, 7), :swing(3, 1)],
  },
  Level {
    name: "The Narrows",
    hour: :dusk,
    tip: "The shade is close, but the beetles come first.",
    sketch: """
      . . . . . . . . . .
       . 6 . . # ~ . . .
      . 5 . b . ~ ~ # . .
       . 4 . # . . . . .
      . . 3 . . b # . . .
       1 2 . . O O . . .
      """,
    route: [:flip(0, 5), :swing(2, 4), :flip(0, 5), :swing(2, 4), :flip(1, 4), :flip(0, 5)],
  },
  Level {
    name: "Four to Bed",
    hour: :dusk,
    tip: "Leave nobody behind.",
    sketch: """
        . 8 7 . . . . .
       . . . 6 . . # . O
      . . . . 5 . . b . O
       . . 3 4 . # . b b
      . . 2 . . # # . . .
       . 1 . . . . . . ~
      . . . O b . . . ~ ~
      """,
    route: [:flip(5, 7), :swing(5, 3), :flip(1, 6), :swing(2, 4), :flip(0, 7), :swing(3, 3)],
  },
  Level {
    name: "Westward",
    hour: :dusk,
    tip: "Herd as you go.",
    sketch: """
        ~ ~ . . . . . .
       ~ b . . . # . . .
      O . . # . . . . . .
       . . p . . . . 1 .
      . . . b # . . . 2 .
       . # O . . . 4 3 .
        . . . . 6 5 . .
      """,
    route: [
      :flip(0, 5), :swing(2, 5), :swing(3, 2), :flip(0, 4), :swing(2, 3), :flip(0, 5), :swing(1, 3),
    ],
  },
  Level {
    name: "The Long Way Home",
    hour: :dusk,
    tip: "One last crossing, before the stars come out.",
    sketch: """
        . . . . . . O ~ ~
       . 6 . . # . . . ~
      . 5 . . b . . . . .
       . 4 . # . b . . .
      . . 3 . . p # b . O
       1 2 . . . . . O .
      """,
    route: [
      :flip(1, 5), :swing(1, 3), :swing(3, 1), :flip(0, 5), :swing(2, 3), :swing(4, 3), :flip(0, 5),
      :swing(2, 3),
    ],
  },
]
