# Reviews

Nothing below is still open. The bugs are fixed, and so are the first review's question 1, the second's question 1, and the invisible characters in their questions 7 and 4. The owner has settled the other questions as built.

## 2027-01-09, of 8c61db7
One minor bug, in names. None was found in routes, times, steers, splits, trials, approval or saving.

The examples start from this network:

    junction village
    junction fork
    junction top
    path lane village fork 2000
    path ridge fork top 2000 300 0
    path forest fork top 4000 350 50
    place hut top Eagle Hut
    visit village
    add hut
    approve

### Bug
**1. One invisible character gets past both rules for names.** This is minor, since the character is rare. It's U+1D159, the musical null notehead, which is drawn as nothing. Below, `<N>` stands for it (the bytes F0 9D 85 99).
- Input: `place blank top <N>`, `place twin fork Eagle Hut<N>`, `add blank`, `add twin`, `approve`.
- Right answer: both places are refused, as they are with U+200B. NOTES.md says that something in a name has to be visible, and that invisible characters make no difference between names.
- What it did: each line got OK. The approved plate is `village/lane to fork: Eagle Hut<N> 30 min | Eagle Hut 1 h 45 min | <N> 1 h 45 min`, so it shows Eagle Hut with two times, and a time with no name.

### For the owner to decide
Each of these was seen, and none breaks a written rule. Those that could hurt most come first.
1. **The approved wording can lead onto a closed path.** After `close ridge` and `confirm`, `approved` still lists `fork/ridge to top: Eagle Hut 1 h 15 min`, with no warning. That lasts until the next approval, which an overfull arm anywhere prevents. Should `approved` mark such a plate?
2. **`approve` takes in edits that she hasn't seen.** She gets `OK 2 plates ready to approve` from `check`, another connection sends `delete place hut`, and her `approve` gets `OK 0 plates approved`. No command brings the earlier wording back. Should it be refused, as a stale trial is?
3. **A split leaves the far part of a steered route loose.** After `steer hut lane forest` and `split forest 2000 glade pines`, the new post has no steer, as the ticket asks. So `delete path pines` is accepted with no warning, and sets both steers aside, though that stretch couldn't be deleted before. Or `path link glade top 100` moves the name off the chosen route, and `check` says nothing. Should the new post be steered too?
4. **A closure can take down plates that are still right.** `close lane` also takes down `fork/ridge to top`, though the ridge is open, because the name was only added at the village. The trial does list it.
5. **Reopening a split path reopens only its first part.** After `close lane`, `confirm` and `split lane 500 m n`, `reopen lane` doesn't mention that `n` stays closed. It's the safe choice, and belongs with the open question in NOTES.md.
6. **A split can make an approved schedule overfull.** With `standard 1`, `room ridge 2` at the fork and two names on that arm, `split ridge 500 bench crest` gets OK with no warning. The next `approve` is refused for the new post.
7. **Some names that look alike count as different.** `6″ Rock` with a double prime is accepted beside `6" Rock`. So is `Eagle Hut` with U+FFFC after it, which a paste from a document can leave, and which some fonts don't show.
8. **A script that visits every post of the largest network is slow.** On a grid of 2,000 junctions with 500 places, a visit takes 0.05 s, so visiting each post to add three names took 120 s. With 300 junctions and 80 places it took 0.7 s.

### What was tried
- 200 random sessions of up to 900 commands, on two connections and with restarts, against a separate model written for this review. They had ties, odd ids, steers that were set aside, and splits of closed and steered paths. Each OK or ERR agreed, and so did each line listed above it.
- About 65 odd names, numbers at and past their limits, lines of 4,096 and 4,097 bytes, CRLF, bad UTF-8, unfinished lines, scripts sent without waiting, and `help` piped back in.
- Four connections confirming or splitting at once, 100 times each, and 20 kills or shutdowns during splits. No edit that got OK was lost, and the parts always added up.
- A second server on one folder, a linked folder, data from the first version, each data file cut short, changed or removed, and the folder removed, replaced or moved while in use. Each loss was refused or logged. After a kill, a journal that lacks the end of its last edit opens without that edit, and only the log says so.
- The largest schedule, with a million lines: a trial took under 4 s, and repeated trials 1.8 GB. Three at once took 5 s and 3.9 GB. An approval of 7,996 plates was read back after a kill.
- Not tried: the five-minute and two-hour time limits, and a full disk.

## 2027-01-09, a second review, of 3084233
The code is the same as above, and this review looked where that one didn't. It found two bugs, and neither gives a wrong route or time, or loses data. The examples start from the same network.

### Bugs
**1. After a split, `changes` has her replace a plate that's still right.** This happens whenever the split path has an approved plate at its FROM end.
- Input: `split lane 1000 bridge meadow`, `changes`.
- Right answer: `put up bridge/meadow to fork`, and `OK 1 plate changed since the last approval`. NOTES.md says that a plate is the wording on one arm. The village's arm is still `village/lane`, and still reads `Eagle Hut 1 h 45 min`. The next junction's id changes in the listing, but that isn't on the plate.
- What it did: it counted three plates. Made from this list, one plate is wasted, and worked in this order, the village's arm is left bare.

      put up bridge/meadow to fork
        now: Eagle Hut 1 h 30 min
      put up village/lane to bridge
        now: Eagle Hut 1 h 45 min
      take down village/lane to fork
        was: Eagle Hut 1 h 45 min
      OK 3 plates changed since the last approval

- If the time does change, as with `split lane 333 a b`, that arm is again put up and then taken down. It should be one `replace`.

**2. An accented i can make a second place with the same name.** This is minor. Text that's copied from some PDFs spells í as a dotless ı and an accent. Below, `<i>` stands for that (U+0131 U+0301, the bytes C4 B1 CC 81), which looks just like í.
- Input: `place rio top Río Frío`, `place twin fork R<i>o Fr<i>o`, `add rio`, `add twin`, `approve`.
- Right answer: the second place is refused. NOTES.md says that the dot on an i makes no difference, and `Rıo` is indeed refused beside `Rio`.
- What it did: each line got OK. The approved plate is `village/lane to fork: R<i>o Fr<i>o 30 min | Eagle Hut 1 h 45 min | Río Frío 1 h 45 min`, so it shows Río Frío with two times. î gets past in the same way.

### For the owner to decide
1. **Should `changes` list an unchanged plate at a split path's TO end?** With Old Inn signed from the top and approved, the split in bug 1 also gives `take down fork/lane to village` and `put up fork/meadow to bridge`, both `Old Inn 30 min`. That arm's path has a new id, but the plate outside could stay.
2. **A visit outlives its post.** She visits `spur`, and another connection deletes it and reuses the id in `split ridge 500 spur crest`. Her `add hut` then gets OK at the new post, which she hasn't seen. Should it be refused?
3. **Pausing a long reply for a minute ends the connection,** and so its visit and trial. That was seen with the largest `schedule`, read as a pager would. The limit is the server library's, but NOTES.md leaves it out of the reasons for closing a connection.
4. **A few more names that look alike count as different,** as in question 7 above: `❝Eagle❞ Hut` beside `"Eagle" Hut`, and U+02D7 or U+2043 for a hyphen. The format characters U+FFF9 to U+FFFB, which some fonts don't show, are each accepted as a whole name.

### What was tried
- Every assigned character of Unicode 14 but the private ones, as a name that's then looked up in a post's view. About 21,000 pairs of names that differ in case, form, dash or quotation mark. Every byte before, between and after a command's words.
- Writes that fail, by a limit on file size at four sizes, in place of a full disk. Each edit was refused, saving resumed once the limit was lifted, and a restart gave the same answers.
- 150 approvals of 3,998 full plates with 120-byte names. The data folder levelled off at 446 MB, and was 11 MB after a restart. After 25 kills during or just after such an approval, the wording was always wholly old or wholly new, and new if it had got OK.
- On the largest steered network: an edit during a trial and during an approval, six approvals at once, clients that hang up before the reply, and a shutdown during a trial. Another client's reads waited under 0.3 s.
- 1,000 connections that each hold a trial, and confirm at once. Just one was accepted.
- Data carried from the first version through the steering version to this one, with a closure, rooms, steers and names that are now refused.
- `--data` as `-`, as a file, and as a folder that holds other files, which were left alone. A port in use, SIGHUP, SIGINT, and scripts that half-close or never read.
- The five-minute limit: a line that took 275 s was accepted, and half a line was dropped at 300 s without being run.
- The two-hour limit: idle connections were closed at 7,200 s, with an ERR line. A trial and a visit still worked after 110 idle minutes.
