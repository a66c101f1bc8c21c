// The networks that scenes start from.
import ./console { say_all, with_server }

// The quickest way to the hut is by the ridge, and the next is by the shore.
//
//     village --lane-- fork --ridge-- saddle --steps-- top (Eagle Hut)
//                        \             /
//                       meadow     scree
//                          \       /
//                        shore (Blue Lake)
pub fn with_valley(scenario: fn()) {
  with_server(() => {
    for id in ["village", "fork", "saddle", "top", "shore"] { say_all(["junction {id}"]) }
    say_all([
      "path lane village fork 2000",
      "path ridge fork saddle 2000 300 0",
      "path steps saddle top 1000 150 0",
      "path meadow fork shore 2000",
      "path scree shore saddle 2000 300 0",
      "place hut top Eagle Hut",
      "place lake shore Blue Lake",
      "place bus village Bus Stop",
    ])
    scenario()
  })
}

// The hut is signed from the village by the lane and the ridge, and that's approved. The
// cartographer still stands at the village.
//
//     village --lane-- fork --shore-- lake --jetty-- cove
//         \             |             /
//         road        ridge       forest
//           \           |           /
//            `--- top (Eagle Hut) -'
pub fn with_lakeside(scenario: fn()) {
  with_server(() => {
    for id in ["village", "fork", "lake", "cove", "top"] { say_all(["junction {id}"]) }
    say_all([
      "path lane village fork 2000",
      "path ridge fork top 2000 300 0",
      "path shore fork lake 1000",
      "path forest lake top 6000 300 0",
      "path jetty lake cove 500",
      "path road village top 8000 300 0",
      "place hut top Eagle Hut",
      "visit village",
      "add hut",
      "approve",
    ])
    scenario()
  })
}

// The ridge is the quicker of two paths from the fork to the top. The hut is signed from the
// village, where the cartographer still stands, and that's approved.
//
//     village (Old Inn) --lane-- fork --ridge-- top (Eagle Hut)
//                                   `--forest--'
pub fn with_hill(scenario: fn()) {
  with_server(() => {
    say_all([
      "junction village",
      "junction fork",
      "junction top",
      "path lane village fork 2000",
      "path ridge fork top 2000 300 0",
      "path forest fork top 4000 350 50",
      "place hut top Eagle Hut",
      "place inn village Old Inn",
      "visit village",
      "add hut",
      "approve",
    ])
    scenario()
  })
}

// The hill, with the inn signed from the top too. So the lane and the ridge have an approved plate
// at each end.
pub fn with_four_plates(scenario: fn()) {
  with_hill(() => {
    say_all(["visit top", "add inn", "visit village", "approve"])
    scenario()
  })
}
