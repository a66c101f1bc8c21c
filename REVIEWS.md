# Reviews

## 2027-01-09, of 8c61db7
One minor bug, in names. None was found in routes, times, steers, splits, trials, approval or saving.

The examples start from this network:

    junction village
    junction fork
    junction top
    path lane village fork 2000
    path ridge fork top 2000 300 0
    path forest fork top 4000 350 50
    place hut top Eagle Hut
    visit village
    add hut
    approve

### Bug
**1. One invisible character gets past both rules for names.** This is minor, since the character is rare. It's U+1D159, the musical null notehead, which is drawn as nothing. Below, `<N>` stands for it (the bytes F0 9D 85 99).
- Input: `place blank top <N>`, `place twin fork Eagle Hut<N>`, `add blank`, `add twin`, `approve`.
- Right answer: both places are refused, as they are with U+200B. NOTES.md says that something in a name has to be visible, and that invisible characters make no difference between names.
- What it did: each line got OK. The approved plate is `village/lane to fork: Eagle Hut<N> 30 min | Eagle Hut 1 h 45 min | <N> 1 h 45 min`, so it shows Eagle Hut with two times, and a time with no name.

### For the owner to decide
Each of these was seen, and none breaks a written rule. Those that could hurt most come first.
1. **The approved wording can lead onto a closed path.** After `close ridge` and `confirm`, `approved` still lists `fork/ridge to top: Eagle Hut 1 h 15 min`, with no warning. That lasts until the next approval, which an overfull arm anywhere prevents. Should `approved` mark such a plate?
2. **`approve` takes in edits that she hasn't seen.** She gets `OK 2 plates ready to approve` from `check`, another connection sends `delete place hut`, and her `approve` gets `OK 0 plates approved`. No command brings the earlier wording back. Should it be refused, as a stale trial is?
3. **A split leaves the far part of a steered route loose.** After `steer hut lane forest` and `split forest 2000 glade pines`, the new post has no steer, as the ticket asks. So `delete path pines` is accepted with no warning, and sets both steers aside, though that stretch couldn't be deleted before. Or `path link glade top 100` moves the name off the chosen route, and `check` says nothing. Should the new post be steered too?
4. **A closure can take down plates that are still right.** `close lane` also takes down `fork/ridge to top`, though the ridge is open, because the name was only added at the village. The trial does list it.
5. **Reopening a split path reopens only its first part.** After `close lane`, `confirm` and `split lane 500 m n`, `reopen lane` doesn't mention that `n` stays closed. It's the safe choice, and belongs with the open question in NOTES.md.
6. **A split can make an approved schedule overfull.** With `standard 1`, `room ridge 2` at the fork and two names on that arm, `split ridge 500 bench crest` gets OK with no warning. The next `approve` is refused for the new post.
7. **Some names that look alike count as different.** `6″ Rock` with a double prime is accepted beside `6" Rock`. So is `Eagle Hut` with U+FFFC after it, which a paste from a document can leave, and which some fonts don't show.
8. **A script that visits every post of the largest network is slow.** On a grid of 2,000 junctions with 500 places, a visit takes 0.05 s, so visiting each post to add three names took 120 s. With 300 junctions and 80 places it took 0.7 s.

### What was tried
- 200 random sessions of up to 900 commands, on two connections and with restarts, against a separate model written for this review. They had ties, odd ids, steers that were set aside, and splits of closed and steered paths. Each OK or ERR agreed, and so did each line listed above it.
- About 65 odd names, numbers at and past their limits, lines of 4,096 and 4,097 bytes, CRLF, bad UTF-8, unfinished lines, scripts sent without waiting, and `help` piped back in.
- Four connections confirming or splitting at once, 100 times each, and 20 kills or shutdowns during splits. No edit that got OK was lost, and the parts always added up.
- A second server on one folder, a linked folder, data from the first version, each data file cut short, changed or removed, and the folder removed, replaced or moved while in use. Each loss was refused or logged. After a kill, a journal that lacks the end of its last edit opens without that edit, and only the log says so.
- The largest schedule, with a million lines: a trial took under 4 s, and repeated trials 1.8 GB. Three at once took 5 s and 3.9 GB. An approval of 7,996 plates was read back after a kill.
- Not tried: the five-minute and two-hour time limits, and a full disk.
