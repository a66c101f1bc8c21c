# Notes

## Open questions
None.

## What must always hold
1. Once a destination appears, it appears at every later junction on the way there.
2. Following a destination never leads in a circle, or onto a closed path.
3. Signed times never increase along the route, and never promise a quicker walk than was calculated.
4. An overfull arm is reported, and a schedule that has one is never approved.
5. Trying a closure changes nothing, and confirming it changes exactly the plates that were listed.
6. An edit that was answered with OK is never lost.
7. A closed path stays in the network, and stays closed, until someone confirms a trial of reopening it.
8. After an unknown command, that connection edits no post until it visits one again, and confirms nothing until it makes a new trial.

## Other rules
- Anyone on the same machine may connect, with no sign-in. There's one network for each server.
- An id is 1 to 32 of a-z, 0-9 and -. Commands are in lower case.
- A name is up to 120 bytes of printable text, without `|`. Something in it has to be visible.
- A place can't be given a name that reads the same as another's. Case, invisible characters, the dot on an i, forms such as full-width letters, and the kind of space, dash or quotation mark make no difference. Accents do, and so do look-alike letters from two alphabets, such as a Latin and a Cyrillic a.
- A path is 1 m to 1,000 km long, climbs up to 100 km each way, and can be walked in both directions. It joins two different junctions, which other paths may join too.
- Walking times follow DIN 33466, for each path by itself and up to a whole second, and are then rounded up for the plate. So a level kilometre is 15 min, but 20 min if it's entered as 333, 333 and 334 m.
- An arm has room for four names, unless the cartographer sets another number from 1 to 20. Adding a name or confirming a closure may overfill it, since only approval is refused.
- A plate is all the wording on one arm, so one changed time replaces the whole plate.
- A plate lists the shortest signed time first, and equal times by name in Unicode's order, so Zinne comes before Älpli. A place isn't on any arm of its own post.
- A destination follows the quickest open route, and a slower, scenic one can't be signed. Between equally quick ways on from a junction, the path whose id sorts first is signed.
- A name can't be added at a post that has no open route to it.
- A name can be removed only where it was added. That takes it off the later posts too, unless another addition carries it there.
- A name stays on the posts beyond a closure only if it's still carried there from a post where it was added. So closing a route's first path can take down all of its plates, even where the place can still be reached.
- A junction can't be deleted while a path or a place is at it. Deleting a junction or a place forgets the names added for it.
- A closed path can't be deleted, though its length and climb can be corrected. A path whose closure is only being tried is still open, and one whose reopening is only being tried is still closed.
- Corrections and deletions change the working schedule at once, with no trial. Only `approve` changes the approved one, and a confirmed closure doesn't.
- `approve` approves the schedule as it is by then, with any edits that another connection has made since she last looked.
- A schedule may be approved while a closure cuts a place off, with a warning. The name returns when the path reopens.
- A trial compares with the working schedule. If that has edits that aren't approved yet, it differs from the plates that stand outside, and the trial ends with a note that says so.
- The visit and the trial belong to one connection. Any `visit` ends the last visit, and any `close` or `reopen` the last trial, even if it's refused.
- A line whose first word isn't a command, even one that's in capitals or isn't UTF-8, ends both. Before its ERR line, the reply says `left post ID` if there was a visit, and then `canceled the trial` if there was a trial, stale or not.
- Any saved edit to the network, by anyone, makes a trial stale. An approval, a refused edit or another trial doesn't.
- A connection is closed if its first line doesn't begin with a command, if a line is over 4,096 bytes or takes five minutes to arrive, or after two idle hours. Blank lines are ignored, and so is a last line that has no line ending.
