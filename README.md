# Trail Signpost Schedule

This program works out the wording of every signpost in a network of hiking trails. It's for the trail cartographer who has to specify the signs, with room for only a few destinations on each.

Every junction has a *post*, with an *arm* for each path that leaves it. An arm's *plate* lists places and their walking times, and the *schedule* is the wording of all the plates. You add a place's name at one post, and the program signs it at every later junction on the way there. So a destination that's once shown stays signed until hikers arrive.

## Running it
The program is a server that you type commands to. Build it and start it:

    stet build
    tmp/main --port 7000 --data data

Then connect with any line-based client, such as `nc 127.0.0.1 7000`. The server listens on this machine only, and has no sign-in. It saves each edit in the folder `data` before it answers.

The examples on this page make up one session, so you can type them in order on a new server. Type the lines marked `>`, without the mark. A reply is any number of indented lines, and then one that begins with `OK` or `ERR`.

## Signing a place
This enters a small network, signs a hut from the village along the quickest route, and approves the result:

    > junction village
    OK junction village
    > junction fork
    OK junction fork
    > junction top
    OK junction top
    > path lane village fork 2000
    OK path lane: village to fork, 2000 m, up 0, down 0; 30 min out, 30 min back
    > path ridge fork top 2000 300 0
    OK path ridge: fork to top, 2000 m, up 300, down 0; 1 h 15 min out, 51 min back
    > path forest fork top 4000 300 0
    OK path forest: fork to top, 4000 m, up 300, down 0; 1 h 30 min out, 1 h 18 min back
    > place hut top Eagle Hut
    OK place hut: Eagle Hut, at top
    > visit village
      village/lane to fork, 0 of 4
    OK at post village
    > add hut
    OK Eagle Hut is 1 h 45 min from village, signed at 2 posts
    > schedule
      fork/ridge to top: Eagle Hut 1 h 15 min
      village/lane to fork: Eagle Hut 1 h 45 min
    OK 2 plates
    > approve
    OK 2 plates approved

Every edit changes the *working schedule* at once. The *approved* one only changes when you type `approve`, which is refused while any arm has more names than it has room for.

Times follow DIN 33466: 4 km an hour on the level, 300 m up and 500 m down. On each path the longer of the level and the vertical time counts in full, and the shorter by half, and the sum is rounded up to a second. A plate shows the route's total, rounded up to five minutes.

## Closing a path
A closure starts with a *trial*, which lists the plates that it would change. Nothing changes until you confirm it:

    > close ridge
      put up fork/forest to top
        now: Eagle Hut 1 h 30 min
      take down fork/ridge to top
        was: Eagle Hut 1 h 15 min
      replace village/lane to fork
        was: Eagle Hut 1 h 45 min
        now: Eagle Hut 2 h
    OK closing ridge would change 3 plates; confirm or cancel
    > confirm
    OK confirmed closing ridge

A confirmed closure leaves the approved wording alone, so `approved` warns of each plate whose own path, or any part split from it since the approval, is now closed. The warnings follow the plates, in the same order:

    > approved
      fork/ridge to top: Eagle Hut 1 h 15 min
      village/lane to fork: Eagle Hut 1 h 45 min
      leads onto a closed path: fork/ridge to top
    OK 2 approved plates

A reopening is tried and confirmed in the same way:

    > reopen ridge
      take down fork/forest to top
        was: Eagle Hut 1 h 30 min
      put up fork/ridge to top
        now: Eagle Hut 1 h 15 min
      replace village/lane to fork
        was: Eagle Hut 2 h
        now: Eagle Hut 1 h 45 min
      note: this compares with wording that isn't approved yet; see changes
    OK reopening ridge would change 3 plates; confirm or cancel
    > confirm
    OK confirmed reopening ridge

## Steering
To sign a scenic route, or to move a name off an overfull arm, visit a post and give the paths to walk from there. You're still at the village, so this sends the hut's name through the forest:

    > steer hut lane forest
      village by lane to fork, 2 h to go
      fork by forest to top, 1 h 30 min to go
    OK Eagle Hut is 2 h from village; the quickest way is 1 h 45 min
    > steers
      hut at fork by forest
      hut at village by lane
    OK 2 steers

Each post that the walk leaves gets a steer: that place leaves that post by that path. It replaces the place's earlier steer there. A steer adds no name, so `add` it too.

From every post, a name follows the quickest open walk that obeys its steers in force. So later posts don't send hikers back, and an earlier post may now prefer a route that misses yours. To hold it to yours, steer from that post. `visit` and `show` mark a name `steered` where its steer is in force.

A walk obeys a steer if it only ever leaves that post by that path. A steer is in force if some open walk from its post reaches its place and obeys every steer for that place. If a closure ends that, the steer is *set aside*: it's kept, but ignored until there's such a walk again. `steers`, `check`, `approve`, trials and that post's view all say so. A new steer that would be set aside at once is refused.

`unsteer PLACE` removes the place's steer at this post, and `unsteer PLACE all` removes its steers everywhere. A path can't be deleted while a steer names it.

    > unsteer hut all
    OK removed 2 steers

## Splitting a path
`split PATH METRES JUNCTION NEW` enters the new junction JUNCTION, METRES along PATH from its FROM end. PATH then ends there, and the rest becomes the path NEW. It needs no visit. This puts a post 500 m up the ridge:

    > split ridge 500 bench crest
      ridge: fork to bench, 500 m, up 75, down 0; 19 min out, 13 min back
      crest: bench to top, 1500 m, up 225, down 0; 57 min out, 39 min back
    OK split ridge at bench

PATH keeps the same share of its ascent, and of its descent, as of its length, each rounded down to a whole metre. NEW gets the rest, and each part is timed by itself. If PATH is closed, so is NEW, and each has to be reopened.

A room or a steer for PATH at its old TO end passes to NEW, and those at the FROM end stay. The new post has the standard room, and no added names or steers.

A split is refused if PATH is unknown, if either part would be under 1 m, if JUNCTION or NEW exists already, or if the network would hold too many junctions or paths. Like any correction, it changes the working schedule at once, makes trials stale, and leaves the approved wording alone.

## After an approval
`changes` lists the work that would bring the approved plates up to date. After that split, only the new post needs a plate:

    > changes
      put up bench/crest to top
        now: Eagle Hut 1 h
    OK 1 plate changed since the last approval

At both ends of a split path, an arm stays the same arm, through any number of splits. It's left out if its wording is as approved, and otherwise listed once, under the name that it has today. `approved` still names each arm as it was approved.

If an arm's path is deleted, its plate is taken down under its approved name. A path that's entered again with its approved id and ends, in either order, counts as the same path. But a plate that's still on a part of the old path stays there, until that part is deleted.

Earlier versions of the server kept no record of a split. If one of them split a path after the last approval, then until you approve again, `changes` takes down the plates at that path's ends and puts them up under their new names, and `approved` gives no warning if one of its parts is closed.

## Commands
| To | Type |
|-|-|
| Enter the network, in metres | `junction ID`, `path ID FROM TO METRES [UP DOWN]`, `climb PATH UP DOWN`, `place ID JUNCTION NAME` |
| Correct it | `length PATH METRES`, `rename PLACE NAME`, `delete junction\|path\|place ID` |
| Put a post partway along a path | `split PATH METRES JUNCTION NEW` |
| Look at it | `junctions`, `paths`, `places`, `steers`, `route JUNCTION PLACE` |
| Edit a post | `visit JUNCTION`, and then `add PLACE`, `remove PLACE`, `show`, `leave` |
| Choose a name's route | at a post, `steer PLACE PATH...`, `unsteer PLACE`, `unsteer PLACE all` |
| Say how many names fit on an arm | `standard COUNT` for the network, or at a post `room PATH COUNT\|standard` |
| Review the working schedule | `schedule`, `check` for overfull arms, cut-off names and set-aside steers, `changes` since the last approval |
| Approve it | `approve`, and `approved` to list what was last approved |
| Try a closure or a reopening | `close PATH...` or `reopen PATH...`, and then `confirm` or `cancel` |
| Get help, or finish | `help`, `quit` |

A network holds up to 2,000 junctions, 5,000 paths, 500 places, 20,000 added names and 20,000 steers. At worst, with every name steered and on every post, a trial takes about 4 seconds and 1.6 GB.

## Names
A place can't be given a name that has only spaces and invisible characters, or that reads the same as another place's. Two names read the same if they differ only in:
- case, or the dot on an i, with or without accents, as in `í` and a dotless `ı` with an acute
- the form of a character, by Unicode's NFKC, as with a full-width letter, or an accent that's typed apart from its letter
- invisible characters
- the kind of dash or quotation mark, or the kind or number of spaces between words

What shows depends on the font, so exactly these characters count, by their hexadecimal codes in Unicode 17:

| As | Characters |
|-|-|
| Invisible | 00AD, 034F, 115F-1160, 17B4-17B5, 180B-180F, 200B-200D, 2060-2065, 206A-206F, 3164, FE00-FE0F, FEFF, FFA0, FFF0-FFFC, 1BCA0-1BCA3, 1D159, 1D173-1D17A, E0000-E0FFF |
| Spaces | 0020, 00A0, 1680, 2000-200A, 202F, 205F, 2800, 3000 |
| Dashes | 002D, 058A, 05BE, 1400, 1806, 2010-2015, 2053, 207B, 208B, 2212, 2E17, 2E1A, 2E3A-2E3B, 2E40, 2E5D, 301C, 3030, 30A0, FE31-FE32, FE58, FE63, FF0D, 10D6E, 10EAD |
| Quotation marks, single or double | 0022, 0027, 0060, 00AB, 00B4, 00BB, 02BB-02BC, 0384, 1FEF, 1FFD, 2018-201F, 2032, 2039-203A, 2E42, 300C-300F, 301D-301F, FE41-FE44, FF02, FF07, FF40, FF62-FF63 |

A tab or a line separator between words is stored as a space. No name can hold another control character, or a mark that changes the direction of text (061C, 200E-200F, 202A-202E, 2066-2069).

Accents make a difference, and so do all other look-alikes, such as a Cyrillic `а` for a Latin `a`, or `″` for `"`. By NFKC, `″` is two `′`, so it reads as two quotation marks.

A name is kept as it was typed. A saved network whose names break these rules still opens, and keeps them.

## What's proved
These rules are proved of what the server works out and hands to its store. The jobs around them, such as reading a command and wording its reply, are under [What's only tested](#whats-only-tested). The proofs trust the store library, and don't cover a command that stops on an internal error.

**The plates of the working schedule**

The approved wording is a copy of an earlier working schedule. So after a closure it can still lead onto the closed path, with a warning, until you approve again.
- Where an arm shows a name, the next junction is that name's destination, or shows it too. A post gives a name one direction and one time.
- Following a name, steered or not, never leads in a circle, or onto a closed path.
- Signed times never increase along a route. Each is the sum of the remaining paths' times in the direction walked, rounded up by less than five minutes. A path's time is that of the formula above, rounded up to a second.
- Every name on a plate is a place's, and leads to that place's junction. No open walk from that post that obeys the place's steers in force is quicker than the signed route.
- A name is on each post where it was added, if any open route leads from there to the place, whatever its steers. Otherwise it's counted as cut off.
- A name is only on posts where it was added, and on the routes from them.
- A post shows a steered name on no other arm, unless that steer is counted as set aside. A steer is counted so exactly when it isn't in force.
- No plate is blank. Each names a place only once, and lists the shortest signed time first.
- A visit finds just the names, times, cut-off names and set-aside steers that the schedule has for that post. `steers` finds each place's steers, and which of them are in force.

Some of these rely on no two places having the very same name, which is proved too.

**Edits**
- No edit gives a place a name that the server reads the same as another's.
- An added name stays until it's removed at that post, or its place or post is deleted.
- A steer stays until that place is steered again, unsteered or deleted, or a split passes it to the new path. A path that it names can't be deleted.
- `steer` changes only that place's steers, removes none, and sets none that isn't in force. `unsteer` removes just those that it's asked to.
- An arm's room is the one last set for it, or else the standard. No other edit changes it, except deleting its path, or a split that passes a room from the old path to the new.
- No correction, and no edit at a post, closes or reopens a path. A closed path can't be deleted, so it stays closed until a trial of reopening it is confirmed.
- An edit is only answered with OK once the store says that it's saved. No other command, such as a trial, writes to the store.

**Splits**
- The two parts lead between the old path's ends by way of the new junction, and add up to its length, ascent and descent. The first has the length that was given, and that share of each climb, rounded down. Both are open if the old path was, and closed if it was.
- The rooms and steers for the old path at its TO end pass to the new path. No other path, room or steer changes, and no place or added name.
- The new post has no steers.
- A split cuts off no name, and sets aside no steer. A name may still change its time or its route.
- A split is refused only for the reasons given above, or if it can't be saved.

Some of these rely on each path ending at junctions, and each steer naming a path at its post, which is proved too.

**Approval**
- Every overfull arm is found, and no other. `check` and `approve` answer OK exactly when the working schedule has none, unless the approval can't be saved.
- The approved wording only ever changes to the working schedule, and only when no arm is overfull.
- `approve` leaves the network as it was.

**The approved plates, after later edits**
- An approval puts each plate on the arm that it names. That arm keeps it until its path is deleted or you approve again, whatever a split calls the arm. No plate is ever on two arms, or at another post.
- `changes` finds every arm whose approved plate differs from the working schedule, with both wordings, and every plate of a deleted arm that has to come down. It finds nothing else.
- `approved` finds each plate whose own path is closed, and no other. Its own path is the one with its approved id and ends, and every part that's been split from that since the approval and not deleted.

These don't cover a split that an earlier version saved.

**Closures**
- You can try closing any open paths, or reopening any closed ones, and no others. The trial finds every plate whose wording would differ, and no other.
- A trial starts from the working schedule, and says so if that differs from the approved plates.
- `confirm` is refused if the network has changed since the trial. It's accepted if no edit has been saved since then, unless it can't be saved itself.
- Confirming changes just the plates that the trial found, in the way that it found. It closes or reopens the paths that were named, and leaves the rest of the network and the approved wording as they were.

**Unknown commands**
- A line in which no command is recognized is refused, and leaves its connection with no visit and no trial.
- Only `visit` starts a visit, and `add`, `remove`, `steer`, `unsteer` and `room` do nothing without one. Only `close` or `reopen` starts a trial, and nothing is confirmed without one.

## What's checked at run time
Each step of a route is checked against the search's times as it's taken, and a mismatch would end that connection rather than give a wrong plate. So would a time of over 35 million years, where the claims about walks stop. Those about what a split keeps stop at half that.

## What's only tested
The tests use examples, and compare random sessions with a slow model of the whole program. Those sessions have every kind of edit, and restarts. The following is tested, but isn't proved.

**Commands**
- A line is parsed as the command that it spells, and a name with nothing visible in it is refused.
- Each command reaches the code that's proved for it, with that connection's own post and trial, and isn't refused on the way there or back.
- Junctions, paths, places, steers and corrections are stored as they were typed. An edit other than a split is refused when it should be, and only then.
- A split's new post has the standard room and no added names, even if a deleted post had its id.
- Clients that act at the same time get answers that agree with each other.

**Names and routes**
- The server reads names as [Names](#names) describes. Every character of Unicode is checked against a copy of the lists there. NOTES.md has one known exception.
- Of two equally quick routes, the same one is always signed.

**Replies**
- Each reply is worded correctly, including its times and what an unknown command ended.
- Each reply lists all that it should, in order. That includes the plates of `schedule`, `changes`, `approved` and a trial, and every warning of an overfull arm, a cut-off name, a set-aside steer or a closed path.
- A visit gives each name's place, and says rightly whether it was added there or steered.

**Approval**
- Each `approve` that gets OK updates the approved wording.
- A deleted arm's plate goes back to its approved name, and `changes` lists each plate only once.
- A trial doesn't say that the working schedule differs from the approved plates unless it does.

**Saving**
- What the store has saved survives, and an edit such as a split is saved whole or not at all. In simulation, each kind of edit is read back after a kill, a power cut and a shutdown, and is tried with a crash or a disk fault at each write.

To check all of this, run `stet prove --thorough` and then `stet test --thorough --scripts`. AGENTS.md has a map of the code.
