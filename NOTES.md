# Notes

## Open questions
- Should an invisible character between a Greek letter's small iota and a later accent make a second name? Today `ᾳ`, U+200B, U+0301 is accepted beside `ᾴ`, against rule 12. Ignoring case turns that iota into a letter before the invisible character is dropped, so the accent lands on the iota. It's left as it is for now, since dropping the invisible character first would let in the name's capitals, `ΑΙ`, U+200B, U+0301, which are refused beside it now.

## What must always hold
1. Once a destination appears, whether or not it's steered, it appears at every later junction on the way there. Following it never leads in a circle, or onto a closed path. Its signed times never increase along the route, and never promise a quicker walk than was calculated.
2. A name is on each post where it was added, whatever its steers, whenever any open route leads from there to its place.
3. A post shows a steered name on no other arm, unless that steer is reported as set aside.
4. An overfull arm is reported, and a schedule that has one is never approved.
5. Trying a closure changes nothing, and confirming it changes exactly the plates that were listed.
6. A closed path stays in the network, and stays closed, until someone confirms a trial of reopening it. If it's split, that holds for each part.
7. The two parts of a split path add up to its length, ascent and descent. A split cuts off no name, and sets aside no steer.
8. An edit that was answered with OK is never lost, and a split is saved whole or not at all.
9. After an unknown command, that connection edits no post until it visits one again, and confirms nothing until it makes a new trial.
10. Working down `changes` from the approved plates leaves exactly the working schedule on the posts, and never touches a plate that's still right.
11. `approved` warns of each plate whose own path is now closed, in whole or in part, and of no other.
12. No place can be given a name that's invisible, or that reads the same as another's, by the rule that README.md gives.

## Other rules
These are the ones that neither SPEC.md nor README.md gives.

**The network**
- There's one network for each server.
- An id is 1 to 32 of a-z, 0-9 and -. A name is up to 120 bytes of printable text, without `|`.
- A path is 1 m to 1,000 km long, climbs up to 100 km each way, and can be walked in both directions. It joins two different junctions, which other paths may join too.
- A junction can't be deleted while a path or a place is at it.

**Plates and names**
- An arm has room for four names, unless the cartographer sets another number from 1 to 20. Any edit may overfill it, since only approval is refused.
- A plate is all the wording on one arm, so one changed time replaces the whole plate.
- A plate lists equal times by name in Unicode's order, so Zinne comes before Älpli. A place isn't on any arm of its own post.
- Between equally quick ways on from a junction, the path whose id sorts first is signed.
- A name can't be added at a post that has no open route to it.
- A name can be removed only where it was added. That takes it off the later posts too, unless another addition carries it there.

**Steers**
- `steer` is refused whole if a path doesn't go on from the last, if the walk comes to a junction twice (its first post counts) or goes on from the place's junction, or if one of its steers would be set aside at once, even one that's there already.
- `unsteer` is refused if there's nothing to remove.
- A steer that's set aside can still be unsteered, still passes to a split's new path, and still keeps its path from being deleted. That refusal gives the first steer that `steers` lists, and a closed path's own refusal comes before it.
- A split's new path can be deleted even if a steered route takes it, unless a steer names that path.
- A steer that's set aside gets its warning even if its name isn't on that post. The warnings come by place id and then post id, after the cut-off names and before any note.

**Closures**
- A closed path's length and climb can be corrected.
- A trial of reopening one part of a split path says nothing of the other.
- Closing a route's first path can take down all of its plates, even where the place can still be reached, since a name is only carried from where it was added.
- Any saved edit to the network, by anyone, makes a trial stale. An approval, a refused edit or another trial doesn't.

**Approval**
- `approve` approves the schedule as it is by then, with any edits that another connection has made since the cartographer last looked.
- A cut-off name or a set-aside steer gets a warning, but doesn't prevent approval.
- A part of a split path that's deleted and entered again is a new path, unless it has an approved id and ends.
- If a split gives an arm with an approved plate the very name of an approved arm that was deleted, `changes` may list that name twice. The deleted arm's plate is taken down first.

**Connections**
- The visit and the trial belong to one connection. Any `visit` ends the last visit, and any `close` or `reopen` the last trial, even if it's refused.
- A visit is to a junction's id. If that junction is deleted and its id is used again, the visit goes on at the new post.
- Commands are in lower case, so a first word that's in capitals, or isn't UTF-8, is an unknown command. Before its ERR line, the reply says `left post ID` if there was a visit, and then `canceled the trial` if there was a trial, stale or not.
- A connection is closed if its first line doesn't begin with a command, if a line is over 4,096 bytes or takes five minutes to arrive, if a reply is left unread for a minute, or after two idle hours. Blank lines are ignored, and so is a last line that has no line ending.
