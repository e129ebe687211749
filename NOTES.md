# Notes

## Open questions
None.

## Rules that must always hold
1. A published set appears all at once, and has every part of one revision of the score.
2. A part is reused only if nothing it depends on has changed, including shared material, the
   engraver's file and the spelling of `--engraver`. An unknown engraver counts as another one.
3. Nothing from a canceled, failed or timed-out run is ever published.
4. After a failure, a shutdown or a power cut, the last good set is still intact.
5. No engraver is left running, and no more run at once than I asked for.
6. Once I stop saving, my last save is published, or I'm told why not.
7. A score that's only half saved is never engraved, if that half doesn't finish with `[end]`, or the
   editor doesn't stall for 200 ms. One that overwrites the old text in place and stalls isn't
   covered. There's to be no checksum, and no waiting for the editor to close the score.
8. No heading is silently taken for music.
9. If the current set goes missing, I'm told, and it's replaced by a whole set of one revision,
   unless that would be a second set from `--once`. A `current` that doesn't lead to one of this
   folder's sets counts as missing.
10. A set in sets/ is whole or gone, unless somebody deletes from it, and only sets that were current
    count toward `--keep`.
11. A part that `reprint` doesn't list has the same music on its stand as in that set. Only a set
    with no file in .origins has its score.txt taken on trust.
12. The rebuilder never removes a set that has a part on the stands.
13. An `issue` takes effect whole or not at all, and once reported it survives a power cut. Two at
    once take effect one after the other. One that's refused changes nothing, and nor does `reprint`.
14. Neither `issue` nor `reprint` stops a rebuilder, or keeps one from starting.
15. If `--once` exits with 0, the set that it names is whole, and was made current.
16. `--once` ends by itself, and never publishes more than one set.
17. Whatever can't be removed gets a warning, and holds up no other removal and no publish. So an old
    set that can't be removed affects no other set. Nobody's permissions are changed.

## Other rules
- A save counts once the score has been still for 200 ms, so a burst of saves counts as its last.
  From when a change is noticed until then, nothing is started or published.
- The score is also read every 2 s, in case the disk's times missed a change. A change that's found
  that way counts once two reads, 200 ms apart, agree.
- A save that comes while a set is being written doesn't stop that set. Its own set follows, or
  with `--once` there's a warning that it came too late, and the exit code is still 0.
- Without `--once`, a score that's missing, unreadable or has a mistake is reported once, and waited
  for. It cancels nothing, so the last good save is still finished and published.
- At the start, the score and the engraver both have to exist.
- Without `--once`, a restart engraves everything, since an engraver's fonts and helpers may have
  changed unseen.
- `--once` stops at its first problem, even if other parts are being engraved, an earlier save was
  good or a newer one is settling. Its finished parts are dropped. Its messages leave out the
  promises to wait or to try again, and its last line gives the reason.
- `--once` has no time limit while saves go on, so it ends only after they stop. The same goes for one
  endless burst of changes to the engraver.
- A burst of changes to the engraver is over once that file has been still for 200 ms, even if the
  score hasn't. `--once` counts them from its start, and stops as soon as the third begins.
- `--once` engraves a part whose file in the current set is missing, empty or unreadable, and every
  part if that set's score.txt was lost or changed. Pages that were edited by hand are taken as they
  are. A part whose edit is undone while it runs is taken from the set, and isn't counted as engraved.
- `--once` may have made its set current though it doesn't exit with 0: after a signal, if the very
  last sync fails, or if the set loses a file before the exit.
- A heading in a line of music is known by its form alone, so ` [shared tuba]` is a mistake even if
  there's no tuba. ` [part Oboe]` is music, since that isn't a good name.
- Comments, blank lines, line endings and spaces at the end of a line don't reach the engraver. A
  save that changes only those publishes a new set of the same pages.
- Saving the same text again publishes nothing new, but gives failed parts their attempts back.
- A failed part is retried after 1 s, then 2 s and so on, up to 30 s. If it runs out of attempts,
  nothing is published until a save mends it. The other parts are still engraved, and kept.
- Every part also depends on the engraver's own file, so changing that engraves them all again. That's
  why `--engraver` needs a path. After changing its fonts or helpers, touch that file, or restart
  without `--once`.
- An engraver that's canceled or too slow gets SIGTERM, and SIGKILL 2 s later. It counts toward
  `--jobs` until it has gone.
- Time limits aren't enforced while the rebuilder is suspended, or nobody reads its messages from a
  full pipe. A run that finishes by itself meanwhile is used, even if it was late.
- A run fails if a process that the engraver started is still there a second after it exits, since
  the pages may be unfinished. That process is killed.
- If a set can't be published, as on a full disk, it's tried again every 5 s. A try that fails takes
  its set back out of sets/. If a shutdown or a crash prevents that, the next try does it first.
  It's taken back even while the record of the stands is unreadable. If it can't be, it stays in sets/
  as never current, and each publish tries again.
- A set isn't published unless its file in .origins can be written, with or without `--once`.
- The last set is checked every second, and before each new one. A file that's changed, and not
  missing, isn't noticed. Until its first set, a rebuilder watches only `current` and its folder.
- A link `current` that leads to no set is reported even if it was so at the start. A real folder in
  its place is left alone, and no set can be published until it's moved. The same goes for one with
  files in it that has been put in the place of .next, or of the new set's file in .origins.
- Pointing `current` back at an older set by hand isn't a loss, unless that set's folder then goes.
- A run whose folder in work/ is deleted under it fails, and is retried like any other.
- A number may be skipped after a publish that fails. A restart goes on from the highest in sets/ or
  on the stands. While their record is unreadable, only sets/ can count.
- A set that has lost a file stays, and counts toward `--keep`.
- Old sets are removed only just after a publish. If an `issue` is under way then, they wait for the
  next one. An `issue` waits for another, or for a removal, however long that takes.
- An unreadable record of the stands is reported at each publish.
- An `issue` whose very last sync fails exits with 1, though it may have taken effect. Run it again.
- Somebody who may not read the folder's private marker has it checked by its size alone.
- Naming a part in `issue` records it as from that set, even if its music is the same as before.
- A NUMBER that isn't a whole number from 1 up is a wrong command line.
- A set whose score.txt has a mistake in it is refused, like one that has lost a file.
- `reprint` with a NUMBER never warns. Without one, it's refused if `current` leads to no set.
- `reprint` doesn't warn that `current` was pointed back by hand, or that the rebuilder is suspended.
- A warning gives every reason that applies, except that "parts are still being engraved" is given
  only if there's no other. That one also covers a save that's settling, and a set that's being
  written. An engraver that has gone missing is a reason too, since no save is read without it.
- If the rebuilder can't write its reasons, the warning is that the set can't be published. If it
  can't even create or empty .status, the warning is that no rebuilder is running.
- Whatever can't be removed from work/, such as an engraver's read-only folder, is left there with a
  warning, after that run and at each start and stop. It's never used again.
- The output folder has to be new, empty or made by this program, and mustn't hold the score. Only one
  rebuilder can use it at a time, and that one exits with 1 if the folder is removed or moved.
  The folder may be a link, but sets/, logs/ and work/ inside it may not.
- After the start, files are changed only through the open output folder. The claim on `run` that
  says so may keep its exception for a sync.
