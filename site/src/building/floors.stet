// The floors of the building, from the bottom up. plan.stet says how to read the sketches.
import ../rules/dictionary { Word }
import ../rules/puzzle { Puzzle }
import ./plan { Fitting, Plan }

pub data Floor { title: Text, remark: Text, plan: Plan, puzzle: Puzzle }

// The fittings go with the sketch's letters, and the samples with its desks, in order. The floors
// are worked out as the page is built, so a mistake in one stops the build.
fn Floor.new(title: Str, remark: Str, sketch: Str, fittings: [Fitting], samples: [Word]) -> Floor {
  plan = Plan.read(sketch) else panic("a tube has a loose end")
  maze = plan.fit(fittings) else panic("the fittings don't suit the plan")
  puzzle = Puzzle.of(maze, samples) else panic("a sample doesn't reach its desk")
  Floor { title, remark, plan, puzzle }
}

pub const floors: List<Floor> = [
  Floor(
    "The Mail Room",
    "A junction asks a question, and a station changes the word. Start at a desk, and follow its tube backward.",
    """
          >---b>----v >---1
          Y         | |
      @>--a       >-|-^
          N       | |
          >---c>--^ >-----2
      """,
    [:junction(:ends_with('s')), :station(:reverse), :station(:clip_first)],
    ["train", "rats"],
  ),
  Floor(
    "The Typing Pool",
    "The typists can’t leave a letter alone. Mind that your word takes the right turns, too.",
    """
          >---b>------v >---1
          Y           | |
      @>--a   >---d>--|-^
          N   Y       |
          >---c       >-----2
              N
              >---e>--------3
      """,
    [
      :junction(:contains('a')), :station(:replace('a', 'o')), :junction(:longer_than(4)),
      :station(:clip_last), :station(:next_initial),
    ],
    ["frozen", "valley", "food"],
  ),
  Floor(
    "Accounts",
    "A junction reads the word as it is when it gets there, and not as you typed it.",
    """
              >---c>----v >---1
              Y         | |
      @>--a>--b       >-|-^
              N       | |
              >---d>--^ >-----2
      """,
    [:station(:reverse), :junction(:contains('a')), :station(:clip_first), :station(:next_vowel)],
    ["stink", "parts"],
  ),
  Floor(
    "The Switchboard",
    "Two tubes run into one here, so there’s more than one way to have come.",
    """
          >---b>--v       >---1
          Y       |       Y
      @>--a       >--d>---e
          N       |       N
          >---c>--^       >---2
      """,
    [
      :junction(:has_length(3)), :station(:trade('i', 'u')), :station(:reverse),
      :station(:next_vowel), :junction(:starts_a_to_m),
    ],
    ["ward", "guns"],
  ),
  Floor(
    "Personnel",
    "The canister has to hold a real word after every station, or it bursts on the spot.",
    """
              >---c>----v >---1
              Y         | |
      @>--a>--b   >--e>-|-^
              N   Y     |
              >---d     >-----2
                  N
                  >--f>-------3
      """,
    [
      :station(:clip_first), :junction(:contains('o')), :station(:clip_last),
      :junction(:starts_a_to_m), :station(:trade('l', 'n')), :station(:next_vowel),
    ],
    ["clever", "closer", "struck"],
  ),
  Floor(
    "The Archives",
    "One tube doubles back. A long word goes round and round until it’s short enough to leave.",
    """
              v--<c<--<   >---e>--1
              |       Y   Y
          >--->-------bN--d
          Y               N
      @>--a               >---f>--2
          N
          >-------g>--------------3
      """,
    [
      :junction(:longer_than(4)), :junction(:longer_than(3)), :station(:clip_first),
      :junction(:contains('a')), :station(:reverse), :station(:next_initial), :station(:next_vowel),
    ],
    ["share", "strip", "ball"],
  ),
  Floor(
    "Advertising",
    "Two meddlers stand between you and every desk. Undo the last one first.",
    """
          >---b>--v   >---e>--1
          Y       |   Y
      @>--a       >---c
          N           N
          |       >---|---f>--2
          |       |   |
          >---d>--^   >---g>--3
      """,
    [
      :junction(:contains('l')), :station(:clip_first), :junction(:ends_with('s')),
      :station(:next_initial), :station(:replace('l', 'w')), :station(:trade('r', 't')),
      :station(:clip_last),
    ],
    ["olives", "sowing", "plunge"],
  ),
  Floor(
    "The Legal Department",
    "Nothing gets past the door until its Ls and Rs have changed places.",
    """
      @>--a>--v   >---c>--d>--1
              |   |
          v---<   |
          |       Y
          >-------b   >---f>--2
                  N   Y
                  >---eN--g>--3
      """,
    [
      :station(:trade('l', 'r')), :junction(:starts_with('b')), :station(:clip_first),
      :station(:next_initial), :junction(:contains('e')), :station(:clip_last),
      :station(:replace('p', 'b')),
    ],
    ["bright", "health", "prank"],
  ),
  Floor(
    "Foreign Sales",
    "The middle desk can be reached by two routes, and only one of them will do.",
    """
          >---b>--c>--v   >-------1
          Y           |   Y
      @>--a   >---e>-->---fN--h>--2
          N   Y           
          >---d
              N
              >---g>------i>------3
      """,
    [
      :junction(:ends_with('s')), :station(:clip_first), :station(:next_initial),
      :junction(:contains('r')), :station(:clip_last), :junction(:has_length(4)),
      :station(:next_vowel), :station(:trade('d', 't')), :station(:reverse),
    ],
    ["bless", "treaty", "smog"],
  ),
  Floor(
    "The Patent Office",
    "Three stations lie between you and each desk. Undo them one at a time.",
    """
              v--<c<--<   >---e>--1
              |       Y   Y
      @>--a>-->-------bN--d
                          N
              v-----------<   >---2
              |               |
              >---f>------g>--^
      """,
    [
      :station(:next_vowel), :junction(:longer_than(4)), :station(:clip_last),
      :junction(:contains('l')), :station(:next_initial), :station(:trade('p', 't')),
      :station(:reverse),
    ],
    ["folly", "tens"],
  ),
  Floor(
    "The Boardroom",
    "Everybody up here has an opinion about your spelling.",
    """
          >---b>--v   >---f>--v >-1
          Y       |   Y       | |
      @>--a       >---d       >-|-2
          N           N         |
          >---cY--e>-->---g>----^
              N
              >---h>------i>------3
      """,
    [
      :junction(:starts_a_to_m), :station(:clip_first), :junction(:contains('o')),
      :junction(:longer_than(4)), :station(:next_vowel), :station(:replace('r', 't')),
      :station(:reverse), :station(:next_initial), :station(:clip_last),
    ],
    ["devil", "aspire", "viper"],
  ),
  Floor(
    "The Director’s Suite",
    "Twelve machines, four desks, and nobody who’s used to being kept waiting.",
    """
              >---c>--v   >---g>--1
              Y       |   Y
      @>--a>--b   e>-->---fN--h>--2
              N   Y
              >---d       >---k>--3
                  N       Y
                  >---i>--jN--l>--4
      """,
    [
      :station(:next_vowel), :junction(:starts_with('s')), :station(:clip_last),
      :junction(:longer_than(4)), :station(:clip_first), :junction(:contains('o')),
      :station(:trade('i', 'o')), :station(:next_initial), :station(:next_vowel),
      :junction(:starts_a_to_m), :station(:replace('b', 'p')), :station(:reverse),
    ],
    ["chips", "wrong", "bend", "rots"],
  ),
]
