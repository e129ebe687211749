# Notes

## Open questions
- Should a watching rebuilder exit with 1 if its output folder is moved away, and is back before its
  engravers have stopped? Today it ends as `--once` does, and so prints its last set and exits with 0.

## Rules that must always hold
1. A published set appears all at once, and has every part of one revision of the score.
2. A part is reused only if nothing it depends on has changed, including shared material, the
   engraver's file and the spelling of `--engraver`. An unknown engraver counts as another one.
3. Nothing from a canceled, failed or timed-out run is ever published.
4. After a failure, a shutdown or a power cut, the last good set is still intact.
5. No engraver is left running, and no more run at once than I asked for. README.md gives one limit,
   for an engraver's helpers.
6. Once I stop saving, my last save is published, or I'm told why not.
7. A score that's only half saved is never engraved, if that half doesn't finish with `[end]`, or the
   editor doesn't stall for 200 ms.
8. No heading is silently taken for music.
9. If the current set goes missing, I'm told, and it's replaced by a whole set of one revision,
   unless that would be a second set from `--once`. A `current` that doesn't lead to one of this
   folder's sets counts as missing.
10. A set in sets/ is whole or gone, unless somebody deletes from it, and only sets that were current
    count toward `--keep`.
11. A part that `reprint` doesn't list has the same music on its stand as in that set. Only a set
    with no file in .origins has its score.txt taken on trust.
12. The rebuilder never removes a set that has a part on the stands.
13. An `issue` takes effect whole or not at all, and once reported it survives a power cut. Two at
    once take effect one after the other. One that's refused changes nothing, and nor does `reprint`.
14. Neither `issue` nor `reprint` stops a rebuilder, or keeps one from starting.
15. `--once` ends by itself, and never publishes more than one set. If it exits with 0, the set that it
    names is whole, and was made current.
16. Whatever can't be removed gets a warning, and holds up no other removal and no publish. Nobody's
    permissions are changed.

## Other rules

### The score and its saves
- The score and the engraver both have to exist at the start. After that, a watching rebuilder reports
  a missing, unreadable or mistaken score once, and waits. The last good save is still published.
- A save counts once the score has been still for 200 ms, so a burst of saves counts as its last. The
  score is also read every 2 s, and a change that's found that way counts once two reads,
  200 ms apart, agree.
- A save that comes while a set is being written doesn't stop that set. Its own set follows, or with
  `--once` there's a warning that it came too late, and the exit code is still 0.
- Comments, blank lines, line endings and spaces at the end of a line don't reach the engraver. A save
  that changes only those publishes a new set of the same pages. The same text again publishes nothing.
- A heading in a line of music is known by its form alone, so ` [shared tuba]` is a mistake even if
  there's no tuba. ` [part Oboe]` is music, since that isn't a good name, and so is ` [end]`.

### Runs
- If a part runs out of attempts, nothing is published until a save mends it, even in place of a lost
  set. A watching rebuilder still engraves the other parts, and keeps them.
- An engraver that's canceled or too slow gets SIGTERM, and SIGKILL 2 s later. It counts toward
  `--jobs` until it has gone.
- Time limits aren't enforced while the rebuilder is suspended, or nobody reads its messages from a
  full pipe. A run that finishes by itself meanwhile is used, even if it was late.
- A run fails, and is retried like any other, if its folder in work/ is deleted, or if a process that
  the engraver started is still there a second after it exits. That process is killed.

### `--once`
- It stops at its first problem, even if other parts are being engraved, an earlier save was good or a
  newer one is settling. Its finished parts are dropped. Its messages leave out the promises to wait
  or to try again, and its last line gives the reason.
- Changes to the engraver count as one until that file has been still for 200 ms, whatever the score
  does. It counts them from its start, and stops as soon as the third begins. It has no time limit
  while saves, or one burst of such changes, go on.
- It engraves a part whose file in the current set is missing, empty or unreadable, and every part if
  that set's score.txt was lost or changed. A part whose edit is undone while it runs is taken from
  the set, and isn't counted as engraved.
- It may have made its set current though it doesn't exit with 0: after a signal, if the very last
  sync fails, or if the set loses a file before the exit.

### The output folder
- It has to be new, empty or made by this program, and mustn't hold the score. It may be a link, but
  sets/, logs/ and work/ inside it may not. Only one rebuilder can use it at a time, and that one exits
  with 1 if it's removed or moved.
- A watching rebuilder tries again every 5 s if a set can't be published. That happens if the disk is
  full, if the set's file in .origins can't be written, or if there's a real folder in the place of
  `current`, or one with files in the place of .next or of that file. Such a folder is left alone.
- A try that fails takes its set back out of sets/, even while the record of the stands is unreadable,
  and its number may be skipped. If that doesn't work, the set stays as never current, and each later
  try takes it back first.
- A restart goes on from the highest number in sets/ or, if their record is readable, on the stands.
- The last set is checked every second, and before each new one. Until its first set, a rebuilder
  watches only `current` and its folder, and reports a link that led to no set even at the start. A
  link that's pointed back at an older set isn't a loss, unless that set's folder then goes.
- Old sets are removed only just after a publish, and wait for the next if an `issue` is under way. A
  set that has lost a file stays, and counts toward `--keep`.
- Whatever can't be removed from work/ is never used again, and gets a warning then and at each start
  and stop.

### The stands
- A NUMBER that isn't a whole number from 1 up is a wrong command line.
- A set whose score.txt has a mistake in it is refused, like one that has lost a file.
- Somebody who may not read the folder's private marker has it checked by its size alone.
- Naming a part in `issue` records it as from that set, even if its music is the same as before.
- An `issue` waits for another, or for a removal, however long that takes. If its very last sync fails,
  it exits with 1, though it may have taken effect. Run it again.
- `reprint` without a NUMBER is refused if `current` leads to no set. It doesn't warn that `current`
  was pointed back by hand.
- Its warning gives every reason that applies, including a missing engraver. "Parts are still being
  engraved" is given only if there's no other, and also covers a save that's settling and a set that's
  being written.
- If the rebuilder can't write its reasons, the warning is that the set can't be published. If it
  can't even create or empty .status, the warning is that no rebuilder is running.
