# Notes

## Open questions
- Which arm has the plate if an approved path is entered again while a part that was split from it is still there? After `split lane 1000 bridge meadow`, `delete path lane` and `path lane village fork 2000`, both fork/meadow and fork/lane count as the approved arm. For now the plate stays on fork/meadow, where it hangs, until that path is deleted.

## What must always hold
1. Once a destination appears, it appears at every later junction on the way there.
2. Following a destination never leads in a circle, or onto a closed path.
3. Signed times never increase along the route, and never promise a quicker walk than was calculated.
4. An overfull arm is reported, and a schedule that has one is never approved.
5. Trying a closure changes nothing, and confirming it changes exactly the plates that were listed.
6. An edit that was answered with OK is never lost.
7. A closed path stays in the network, and stays closed, until someone confirms a trial of reopening it. If it's split, that holds for each part.
8. After an unknown command, that connection edits no post until it visits one again, and confirms nothing until it makes a new trial.
9. A post shows a steered name on no other arm, unless that steer is reported as set aside.
10. Steers never lose a name: it's on each post where it was added, whenever any open route leads from there to its place.
11. Rules 1 to 3 hold for a steered name too.
12. The two parts of a split path add up to its length, ascent and descent.
13. A split is saved whole or not at all.
14. A split cuts off no name, and sets aside no steer.
15. Working down `changes` from the approved plates leaves exactly the working schedule on the posts, and never touches a plate that's still right.
16. `approved` warns of each plate whose own path is now closed, in whole or in part, and of no other.
17. No place can be given a name that's invisible, or that reads the same as another's, by the rule that README.md gives.

## Other rules
- Anyone on the same machine may connect, with no sign-in. There's one network for each server.
- An id is 1 to 32 of a-z, 0-9 and -. Commands are in lower case.
- A name is up to 120 bytes of printable text, without `|`.
- A path is 1 m to 1,000 km long, climbs up to 100 km each way, and can be walked in both directions. It joins two different junctions, which other paths may join too.
- Walking times follow DIN 33466, for each path by itself and up to a whole second, and are then rounded up for the plate. So a level kilometre is 15 min, but 20 min if it's entered as 333, 333 and 334 m.
- An arm has room for four names, unless the cartographer sets another number from 1 to 20. Adding a name, steering, unsteering, splitting a path or confirming a closure may overfill it, since only approval is refused.
- A plate is all the wording on one arm, so one changed time replaces the whole plate.
- A plate lists the shortest signed time first, and equal times by name in Unicode's order, so Zinne comes before Älpli. A place isn't on any arm of its own post.
- From every post, a destination follows the quickest open walk that obeys its steers in force. So an earlier post may prefer a route that misses the steered one. Between equally quick ways on from a junction, the path whose id sorts first is signed.
- A walk obeys a steer if it only ever leaves that post by that path. A steer is in force if some open walk from its post reaches its place and obeys every steer for that place. Otherwise it's set aside: kept, but ignored until that's true again.
- `steer` is refused whole if a path doesn't go on from the last, if the walk comes to a junction twice (its first post counts) or goes on from the place's junction, or if one of its steers would be set aside at once, even one that's there already. It replaces that place's steers at the posts that it leaves, and no others.
- A steer adds no name, and needs none. Removing a name leaves its steers, and deleting a place forgets them.
- `unsteer` needs a visit, even with `all`, and is refused if there's nothing to remove. It removes steers that are set aside too.
- `check`, `approve` and trials warn of every steer that's set aside, even if its name isn't on that post, and `visit` and `show` of that post's. The warnings come by place id and then post id, after the cut-off names and before any note. They don't prevent approval.
- A path that a steer names can't be deleted, even if that steer is set aside. The refusal gives the first that `steers` lists, and a closed path's own refusal comes before it.
- A name can't be added at a post that has no open route to it.
- A name can be removed only where it was added. That takes it off the later posts too, unless another addition carries it there.
- A name stays on the posts beyond a closure only if it's still carried there from a post where it was added. So closing a route's first path can take down all of its plates, even where the place can still be reached.
- A junction can't be deleted while a path or a place is at it. Deleting a junction or a place forgets the names added for it.
- A closed path can't be deleted, though its length and climb can be corrected. A path whose closure is only being tried is still open, and one whose reopening is only being tried is still closed.
- A closed path can be split. Both parts are then closed, and a trial of reopening one says nothing of the other.
- A split's first part gets the same share of the ascent and of the descent as of the length, each rounded down, and the new path gets the rest. Each is timed by itself, so a split can lengthen a signed time, and move a name that isn't steered to a route that was about as quick.
- A room or a steer for a split path at its old TO end passes to the new path, even a steer that's set aside. The new post has the standard room, whatever the rooms at the ends, and no steers. So the new path can be deleted even if a steered route takes it.
- Corrections, splits, deletions, steering and unsteering change the working schedule at once, with no trial. Only `approve` changes the approved one, and a confirmed closure doesn't.
- A part of a split path that's deleted and entered again is a new path, unless it has an approved id and ends.
- If a split gives an arm with an approved plate the very name of an approved arm that was deleted, `changes` may list that name twice. The deleted arm's plate is taken down first.
- `approve` approves the schedule as it is by then, with any edits that another connection has made since she last looked.
- A schedule may be approved while a closure cuts a place off, with a warning. The name returns when the path reopens.
- A trial compares with the working schedule. It ends with a note that this isn't approved yet exactly when `changes` would list something.
- The visit and the trial belong to one connection. Any `visit` ends the last visit, and any `close` or `reopen` the last trial, even if it's refused.
- A visit is to a junction's id. If that junction is deleted and its id is used again, the visit goes on at the new post.
- A line whose first word isn't a command, even one that's in capitals or isn't UTF-8, ends both. Before its ERR line, the reply says `left post ID` if there was a visit, and then `canceled the trial` if there was a trial, stale or not.
- Any saved edit to the network, by anyone, makes a trial stale. An approval, a refused edit or another trial doesn't.
- A connection is closed if its first line doesn't begin with a command, if a line is over 4,096 bytes or takes five minutes to arrive, if a reply is left unread for a minute, or after two idle hours. Blank lines are ignored, and so is a last line that has no line ending.
