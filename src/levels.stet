// The hills, from the easiest to the hardest. `Layout.read` explains the maps.
import ./game { Action, Game }
import ./layout { ChamberPlan, Layout }
import ./moves { actions }

// `solution` is the shortest one that's known, and `trodden_vents` has a letter for each vent
// whose mud she walks on in it.
pub data Level {
  name: Text,
  introduction: Text,
  second_tip: Text,
  trodden_vents: Text,
  solution: List<Action>,
  deep_mud: Size,
  chambers: List<ChamberPlan>,
  map: Text,
}

pub fn Level.par(self) -> Size { @solution.size }

pub fn Level.start(self) -> Game { Game.new(Layout.read(@map, @chambers, @deep_mud)) }

pub const all: List<Level> = [
  Level {
    name: "First Hiccup",
    introduction: "Your notebook is behind that cliff, and you can only climb one level at a time. "
      + "Where would the mud go if you stood on vent A?",
    second_tip: "Stand on A and wait until B has piled its mud 3 high. Let it dry, and walk up.",
    trodden_vents: "B",
    solution: actions("wddd......ddddsddddds"),
    deep_mud: 48,
    chambers: [ChamberPlan { vents: "AB", capacity: 4 }],
    map: """
      3. 2. 2. 1. 1. 1. 4. 4. 5. 5. 5. 4. 4.
      2. 2. 1. () 1. 1. 1. 4. 5. 6. 6. 5. 4.
      2. 1. 1. 2A 1. 1. 1. 1. 4. 5. 6. 5. 4.
      1@ 1. 1. 1. 1. 1. 1. 1. 4. 5. 5. 4. 3.
      1. 1. 1. 1. 1. 1. 1. 1B 4. 5. 4. 3. 3!
      1. ~~ ~~ 1. 1. 1. 1. 1. 4. 4. 4. 3. 2.
      ~~ ~~ ~~ ~~ 1. 1. 1. 4. 4. 4. 3. 2. 2.
      ~~ ~~ ~~ 1. 1. 1. 4. 4. 4. 3. 2. 2. 1.
      """,
  },
  Level {
    name: "Scalding Creek",
    introduction: "The creek is far too hot to wade. A stone will shut a vent as well as your boots "
      + "do: stand on one, and press E to carry it.",
    second_tip: "All three vents share a chamber. Cap one of A and C, and stand on the other.",
    trodden_vents: "B",
    solution: actions("...ddewddwesssssa.......wwddddddddd"),
    deep_mud: 50,
    chambers: [ChamberPlan { vents: "CAB", capacity: 5 }],
    map: """
      3. 2. 2. 1. 1. 1. 1. ~~ ~~ 1. 2. 3. 4.
      2. 2. 1. () 2A 1. 1. ~~ ~~ 1. 2. 3. 3.
      2. 1. 1. 1. 1. 1. 1. ~~ ~~ ~~ 1. 2. 2.
      1@ 1. 1* 1. 1. 2. 2. 1. ~~ ~~ 1. 1. 1.
      1. 1. 1. 1. 2. 3. 2B 1. ~~ ~~ 1. 1. 2!
      1. 1. 1. 1. 1. 2. 2. 1. ~~ ~~ 1. 2. 2.
      2. 1. 1. 2C 1. 1. 1. ~~ ~~ ~~ 1. 2. 3.
      3. 2. 1. () 1. 1. ~~ ~~ ~~ 1. 2. 3. 3.
      """,
  },
  Level {
    name: "Crossed Pipes",
    introduction: "Two rhythms mean two chambers, and pipes can run under water. Build what you'll "
      + "need on the far bank before you cross.",
    second_tip: "Covering C makes D build a bridge. Covering both E and A makes B build a ramp.",
    trodden_vents: "BD",
    solution: actions("ddewwessssss.wwa.....ddddddwwwdddwdd"),
    deep_mud: 70,
    chambers: [ChamberPlan { vents: "CD", capacity: 3 }, ChamberPlan { vents: "EAB", capacity: 5 }],
    map: """
      2. 1. () 1. 1. ~~ ~~ 1. 1. 4. 5. 6. 6.
      1. 1. 2A 1. 1. ~~ ~~ 1. 1. 1. 4. 5. 6!
      1. 1. 1. 1. 1. ~~ ~~ 1. 1. 1B 4. 5. 5.
      1@ 1. 1* 1. ~~ ~~ ~~ 1. 1. 1. 4. 4. 5.
      1. 1. 1. 1. 1. ~~ ~~ 1. 1. 1. 1. 4. 4.
      () 2C 1. 2. 2D ~~ ~~ 1. 1. 1. 1. 4. 4.
      1. 1. 1. 1. 2. ~~ ~~ ~~ 1. 1. 4. 4. 3.
      1. () 2E 1. 1. 1. ~~ ~~ ~~ 4. 4. 3. 3.
      """,
  },
  Level {
    name: "The Spillway",
    introduction: "The gully swallows everything that the high vent coughs up. Mud always takes the "
      + "steepest way down, unless something is in the way.",
    second_tip: "Dam the gully with the stone, just south of A. Then go and stand on B.",
    trodden_vents: "A",
    solution: actions("dsewwwwddddddsaedwaassssaas.wwwwwddddddddd"),
    deep_mud: 60,
    chambers: [ChamberPlan { vents: "BA", capacity: 6, inflow: 2 }],
    map: """
      2. 3. 4. 4. 5. 5. 5. 8. 8. 9. 9. 8. 7.
      2. 3. 3. 4. 5. 5. 5A 4. 7. 8. 8. 7. 7!
      2. 2. 3. 4. 4. 5. 3. 4. 7. 7. 8. 7. 6.
      1. 2. 2. 3. 3. 4. 2. 7. 7. 7. 7. 6. 6.
      1@ 1. 2. 2. 2. 3. 1. 6. 6. 7. 6. 6. 5.
      1. 1* 1. 1. 1. 2. () 5. 6. 6. 6. 5. 4.
      ~~ 1. 1. 2B () 1. 1. 1. 5. 5. 5. 4. 4.
      ~~ ~~ 1. 1. 1. 1. 1. 1. 4. 5. 4. 4. 3.
      """,
  },
  Level {
    name: "Stepping Stones",
    introduction: "You'll need every stone on this hill, and you can't reach any of them yet.",
    second_tip: "The mud tries C, A, D and then B. Cap each vent once it has led you to a stone, "
      + "and stand on C again.",
    trodden_vents: "ABD",
    solution: actions(".wddddd.awwwaawaaeddsseddssd....sasddsewaaewwd.........dwwwdddddd"),
    deep_mud: 110,
    chambers: [ChamberPlan { vents: "CADB", capacity: 6, inflow: 2 }],
    map: """
      1* 1. ~~ ~~ ~~ ~~ 1. 1. 1. 5. 6. 7. 7.
      1. ~~ ~~ ~~ 1. 1. 1. 1. 1. 1. 5. 6. 7!
      ~~ ~~ 2A 2. 1. 1. 1. 1. 1. 1B 5. 6. 6.
      ~~ 2. 2. 1. 1. () 1. 1. 1. 1. 5. 5. 6.
      1. 1. 1. 1. 1. 2C 1. 1. 1. 1. 1. 5. 5.
      1@ 1. 1. 1. 1. 1. 1. 1. 1. ~~ ~~ ~~ 5.
      1. 1. 1. 1. 1D 4. 4. 1. ~~ ~~ ~~ ~~ ~~
      2. 1. 1. 1. 4. 4. 5* 4. ~~ ~~ ~~ ~~ ~~
      """,
  },
  Level {
    name: "The Leak",
    introduction: "This hill is running out of mud, and B is throwing it in the lake. Learn what you "
      + "can, and then press R to do it properly.",
    second_tip: "Cap D and A without delay. Stand on B to stop the waste while C builds.",
    trodden_vents: "BC",
    solution: actions("ddedddsewwdewwwwd.esaaaa..ddddddssddd"),
    deep_mud: 56,
    chambers: [
      ChamberPlan { vents: "B", capacity: 6, inflow: 2 },
      ChamberPlan { vents: "DAC", capacity: 5 },
    ],
    map: """
      ~~ ~~ ~~ ~~ 1. 1. 1. () 1. 5. 5. 6. 6.
      ~~ ~~ ~~ ~~ 1. 1. 1. 2A 1. 1. 5. 6. 7.
      ~~ ~~ ~~ 2B 2. 1. 1. 1. 1. 1. 5. 6. 6.
      ~~ ~~ ~~ ~~ 1. 1. 1. 1. 1. 1. 5. 5. 6.
      ~~ ~~ ~~ 1. 1. 1. 1. 1. 1. 1C 5. 5. 5!
      ~~ 1. 1. 1. 1. 1. 1* 1. 1. 1. 5. 5. 4.
      1@ 1. 1* 1. 1. 1. 1. 1. 1. 1. 5. 4. 4.
      2. 1. 1. 1. () 2D 1. 1. 1. 5. 5. 4. 3.
      """,
  },
  Level {
    name: "The Hiccuping Hill",
    introduction: "Three chambers, two cliffs and a crater lake. Don't leave a stone behind once its "
      + "work is done.",
    second_tip: "Cover C and A for the first ramp, G and D for the second, and F and H for the "
      + "bridge.",
    trodden_vents: "BEJ",
    solution: actions("..dsewwwedsssss......wwwwwaedddddesssesssa.wwddewwwddsdwdds.saasssdd"),
    deep_mud: 150,
    chambers: [
      ChamberPlan { vents: "CAB", capacity: 4 },
      ChamberPlan { vents: "GDE", capacity: 6 },
      ChamberPlan { vents: "FHJ", capacity: 3 },
    ],
    map: """
      1. () 1. 1. 4. 4. () 4. 7. 8. 7. ~~ ~~
      1. 2A 1. 1. 4. 4. 5D 4. 7. 9. 7. ~~ ~~
      1. 1. 1. 1B 4. 4. 4. 4E 7. 8. 6. 5. 4.
      1@ 1. 1. 1. 4. 4. 4. 4. 7. 7. 6. () 3H
      1. 1* 1. 1. 1. 4. 4* 4. 7. 7. 2J 2. 2.
      1. 1. 1. 1. 1. 4. 4. 5F 7. ~~ ~~ ~~ ~~
      1. 1. 2C 1. 1. 4. 4. () ~~ ~~ ~~ ~~ ~~
      ~~ 1. () 1. () 5G 4. 4. ~~ ~~ 1. 1. 2!
      """,
  },
]
