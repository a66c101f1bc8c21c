// Visiting a post, and adding and removing its names.
import tasks
import server/scenarios
import ./console { Stop, say, say_all, send }
import ./networks { with_four_plates, with_valley }
import ./replies { not_visiting }

with scenarios

test "an added name is signed at every post on its way, and a removed one at none" {
  with_valley(() => {
    say_all(["visit village", "add lake"])
    expect say("add hut") == "OK Eagle Hut is 2 h 25 min from village, signed at 3 posts"
    expect say("schedule") == """
        fork/meadow to shore: Blue Lake 30 min
        fork/ridge to saddle: Eagle Hut 1 h 55 min
        saddle/steps to top: Eagle Hut 40 min
        village/lane to fork: Blue Lake 1 h | Eagle Hut 2 h 25 min
      OK 4 plates
      """
    say_all(["remove hut", "remove lake"])
    expect say("schedule") == "OK 0 plates"
  })
}

test "a post shows all its arms, and where each name comes from" {
  with_valley(() => {
    say_all(["visit shore", "add bus", "visit fork", "add hut", "place well fork Old Well"])
    expect say("show") == """
        here: Old Well
        fork/lane to village, 1 of 4
          Bus Stop 30 min (bus, carried)
        fork/meadow to shore, 0 of 4
        fork/ridge to saddle, 1 of 4
          Eagle Hut 1 h 55 min (hut, added here)
      OK at post fork
      """
  })
}

test "a plate lists equal times by name, in Unicode's order" {
  with_four_plates(() => {
    say_all(["place alp top Älpli", "place zinne top Zinne", "add alp", "add zinne"])
    expect say("schedule").contains(
      "village/lane to fork: Eagle Hut 1 h 45 min | Zinne 1 h 45 min | Älpli 1 h 45 min\n"
    )
  })
}

test "a name can't be taken out of the middle of its route" {
  with_valley(() => {
    say_all(["visit village", "add hut", "visit shore", "add hut", "visit saddle"])
    signed = say("schedule")
    expect say("remove hut") == "ERR hut is carried through this post; remove it at shore, village"
    say_all(["add hut"])
    expect say("remove hut")
      == "OK Eagle Hut is no longer added here, but is still carried from shore, village"
    expect say("schedule") == signed
  })
}

test "a name is added once, at a post from which its place can be reached" {
  with_valley(() => {
    say_all(["visit top", "add bus"])
    expect say("add bus") == "ERR bus was already added here"
    expect say("add inn") == "ERR there is no place inn"
    expect say("add hut") == "ERR place hut is at this junction"
    expect say("remove hut") == "ERR hut isn't on this post"
    say_all(["junction island", "visit island"])
    expect say("add hut") == "ERR no open route leads from island to hut"
  })
}

test "leaving a post ends the visit, and so does any attempt to visit another" {
  with_valley(() => {
    for line in ["leave", "visit nowhere", "visit Top", "visit"] {
      say_all(["visit fork"])
      _ = say(line)
      expect say("add hut") == not_visiting
    }
  })
}

test "a visit outlasts its junction, and goes on at a new post with that id" {
  with_four_plates(() => {
    say_all(["junction spur", "visit spur"])
    expect send("other", "delete junction spur") == "OK deleted junction spur"
    expect say("add hut") == "ERR there is no junction spur"
    expect send("other", "split ridge 500 spur crest").ends_with("OK split ridge at spur")
    expect say("add hut") == "OK Eagle Hut is 1 h from spur, signed at 1 post"
  })
}

test "deleting a junction or a place forgets the names that were added for it" {
  with_valley(() => {
    say_all(["visit fork", "add lake", "visit village", "add hut", "delete path lane"])
    expect say("show").contains("cut off: no open route from village to Eagle Hut")
    say_all(["delete place lake", "delete place bus", "delete junction village"])
    expect say("remove hut") == "ERR there is no junction village"
    say_all(["junction village", "path lane village fork 9", "place lake shore Tarn"])
    expect say("schedule") == "OK 0 plates"
  })
}

test "clients that edit at once each stay at their own post" {
  with_valley(() => {
    simulate(only: [], () => {
      _ = tasks.map(["fork", "saddle"], post => [
        send(post, "visit {post}"),
        send(post, "add lake"),
      ])
    })

    expect say("schedule") == """
        fork/meadow to shore: Blue Lake 30 min
        saddle/scree to shore: Blue Lake 55 min
      OK 2 plates
      """
  })
}
