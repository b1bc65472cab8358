// The floors of the building, from the bottom up. plan.stet says how to read the sketches.
import ./plan { Fitting }

// The fittings go with the sketch's letters, and the samples with its desks, in order. A desk asks
// for whatever the tubes make of its sample.
pub data Design {
  title: Text,
  remark: Text,
  sketch: Text,
  fittings: List<Fitting>,
  samples: List<Text>,
}

pub const designs: List<Design> = [
  Design {
    title: "The Mail Room",
    remark: "A junction asks a question, and a station changes the word. Start at a desk, and follow its tube backward.",
    sketch: """
          >---b>----v >---1
          Y         | |
      @>--a       >-|-^
          N       | |
          >---c>--^ >-----2
      """,
    fittings: [:junction(:ends_with('s')), :station(:reverse), :station(:clip_first)],
    samples: ["train", "rats"],
  },
  Design {
    title: "The Typing Pool",
    remark: "The typists can’t leave a letter alone. Mind that your word takes the right turns, too.",
    sketch: """
          >---b>------v >---1
          Y           | |
      @>--a   >---d>--|-^
          N   Y       |
          >---c       >-----2
              N
              >---e>--------3
      """,
    fittings: [
      :junction(:contains('a')), :station(:replace('a', 'o')), :junction(:longer_than(4)),
      :station(:clip_last), :station(:next_initial),
    ],
    samples: ["frozen", "valley", "food"],
  },
  Design {
    title: "Accounts",
    remark: "A junction reads the word as it is when it gets there, and not as you typed it.",
    sketch: """
              >---c>----v >---1
              Y         | |
      @>--a>--b       >-|-^
              N       | |
              >---d>--^ >-----2
      """,
    fittings: [
      :station(:reverse), :junction(:contains('a')), :station(:clip_first), :station(:next_vowel),
    ],
    samples: ["stink", "parts"],
  },
  Design {
    title: "The Switchboard",
    remark: "Two tubes run into one here, so there’s more than one way to have come.",
    sketch: """
          >---b>--v       >---1
          Y       |       Y
      @>--a       >--d>---e
          N       |       N
          >---c>--^       >---2
      """,
    fittings: [
      :junction(:has_length(3)), :station(:trade('i', 'u')), :station(:reverse),
      :station(:next_vowel), :junction(:starts_a_to_m),
    ],
    samples: ["ward", "put"],
  },
  Design {
    title: "Personnel",
    remark: "The canister has to hold a real word after every station, or it bursts on the spot.",
    sketch: """
              >---c>----v >---1
              Y         | |
      @>--a>--b   >--e>-|-^
              N   Y     |
              >---d     >-----2
                  N
                  >--f>-------3
      """,
    fittings: [
      :station(:clip_first), :junction(:contains('o')), :station(:clip_last),
      :junction(:starts_a_to_m), :station(:trade('l', 'n')), :station(:next_vowel),
    ],
    samples: ["clever", "closer", "struck"],
  },
  Design {
    title: "The Archives",
    remark: "One tube doubles back. A long word goes round and round until it’s short enough to leave.",
    sketch: """
              v--<c<--<   >---e>--1
              |       Y   Y
          >--->-------bN--d
          Y               N
      @>--a               >---f>--2
          N
          >-------g>--------------3
      """,
    fittings: [
      :junction(:longer_than(4)), :junction(:longer_than(3)), :station(:clip_first),
      :junction(:contains('a')), :station(:reverse), :station(:next_initial), :station(:next_vowel),
    ],
    samples: ["share", "strip", "ball"],
  },
  Design {
    title: "Advertising",
    remark: "Two meddlers stand between you and every desk. Undo the last one first.",
    sketch: """
          >---b>--v   >---e>--1
          Y       |   Y
      @>--a       >---c
          N           N
          |       >---|---f>--2
          |       |   |
          >---d>--^   >---g>--3
      """,
    fittings: [
      :junction(:contains('l')), :station(:clip_first), :junction(:ends_with('s')),
      :station(:next_initial), :station(:replace('l', 'w')), :station(:trade('r', 't')),
      :station(:clip_last),
    ],
    samples: ["olives", "sowing", "plunge"],
  },
  Design {
    title: "The Legal Department",
    remark: "Nothing gets past the door until its Ls and Rs have changed places.",
    sketch: """
      @>--a>--v   >---c>--d>--1
              |   |
          v---<   |
          |       Y
          >-------b   >---f>--2
                  N   Y
                  >---eN--g>--3
      """,
    fittings: [
      :station(:trade('l', 'r')), :junction(:starts_with('b')), :station(:clip_first),
      :station(:next_initial), :junction(:contains('e')), :station(:clip_last),
      :station(:replace('p', 'b')),
    ],
    samples: ["bright", "health", "prank"],
  },
  Design {
    title: "Foreign Sales",
    remark: "The middle desk can be reached by two routes, and only one of them will do.",
    sketch: """
          >---b>--c>--v   >-------1
          Y           |   Y
      @>--a   >---e>-->---fN--h>--2
          N   Y           
          >---d
              N
              >---g>------i>------3
      """,
    fittings: [
      :junction(:ends_with('s')), :station(:clip_first), :station(:next_initial),
      :junction(:contains('r')), :station(:clip_last), :junction(:has_length(4)),
      :station(:next_vowel), :station(:trade('d', 't')), :station(:reverse),
    ],
    samples: ["bless", "treaty", "smog"],
  },
  Design {
    title: "The Patent Office",
    remark: "Three stations lie between you and each desk. Undo them one at a time.",
    sketch: """
              v--<c<--<   >---e>--1
              |       Y   Y
      @>--a>-->-------bN--d
                          N
              v-----------<   >---2
              |               |
              >---f>------g>--^
      """,
    fittings: [
      :station(:next_vowel), :junction(:longer_than(4)), :station(:clip_last),
      :junction(:contains('l')), :station(:next_initial), :station(:trade('p', 't')),
      :station(:reverse),
    ],
    samples: ["folly", "tens"],
  },
  Design {
    title: "The Boardroom",
    remark: "Everybody up here has an opinion about your spelling.",
    sketch: """
          >---b>--v   >---f>--v >-1
          Y       |   Y       | |
      @>--a       >---d       >-|-2
          N           N         |
          >---cY--e>-->---g>----^
              N
              >---h>------i>------3
      """,
    fittings: [
      :junction(:starts_a_to_m), :station(:clip_first), :junction(:contains('o')),
      :junction(:longer_than(4)), :station(:next_vowel), :station(:replace('r', 't')),
      :station(:reverse), :station(:next_initial), :station(:clip_last),
    ],
    samples: ["devil", "aspire", "viper"],
  },
  Design {
    title: "The Director’s Suite",
    remark: "Twelve machines, four desks, and nobody who’s used to being kept waiting.",
    sketch: """
              >---c>--v   >---g>--1
              Y       |   Y
      @>--a>--b   e>-->---fN--h>--2
              N   Y
              >---d       >---k>--3
                  N       Y
                  >---i>--jN--l>--4
      """,
    fittings: [
      :station(:next_vowel), :junction(:starts_with('s')), :station(:clip_last),
      :junction(:longer_than(4)), :station(:clip_first), :junction(:contains('o')),
      :station(:trade('i', 'o')), :station(:next_initial), :station(:next_vowel),
      :junction(:starts_a_to_m), :station(:replace('b', 'p')), :station(:reverse),
    ],
    samples: ["chips", "wrong", "bend", "rots"],
  },
]
