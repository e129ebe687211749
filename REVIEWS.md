# Reviews

## 2027-01-06, at b08f4ba

Three bugs, each seen in the built program. Each case begins in an empty folder, with:

    printf '[part flute]\nc d e\n[part oboe]\nf g a\n[end]\n' > score.txt
    once() { rebuild-parts score.txt --out parts --once --engraver "$@"; }

### 1. `reprint` misses a changed part, if a set's score.txt was edited before it was issued

    once /bin/cp
    sed -i 's/c d e/c d f/' parts/current/score.txt    # a correction, made in the wrong copy
    rebuild-parts issue parts 1
    sed -i 's/c d e/c d f/' score.txt                  # and then in the right one
    once /bin/cp
    rebuild-parts reprint parts 2

- **Right:** `changed flute, issued from set 1`, or else a refusal of the `issue`. The flute's stand has
  `c d e`, and set 2 has `c d f`. By rule 11 in NOTES.md, which has no exception, a part that isn't
  listed has the same music on its stand as in that set.
- **Seen:** `issued 2 parts from set 1`, and then `nothing to reprint`, with exit code 0 and no warning.
  The same happens beside a watching rebuilder. `--once` itself does notice that edit, and engraves
  both parts again.

### 2. `--once` mixes the pages of two engravers, if both are links to one file

    printf '#!/bin/sh\n{ echo "paper ${0##*-}"; cat "$1"; } > "$2"\n' > engrave
    chmod +x engrave; ln -s engrave engrave-a4; ln -s engrave engrave-letter
    once ./engrave-a4
    sed -i 's/c d e/c d f/' score.txt
    once ./engrave-letter

This engraver goes by the name that it's called by, as `latex` and `pdflatex` do.

- **Right:** `engraved 2 of 2`, both on letter paper. `--engraver` names another program, which makes
  other pages, and by rule 2 a part is reused only if nothing it depends on has changed. No font or
  helper changed, so README.md's warning about those doesn't cover it.
- **Seen:** `published set 2, engraved 1 of 2`, with exit code 0 and no warning. flute.pdf says
  `paper letter`, and oboe.pdf says `paper a4`. Without the edit it engraves 0 of 2, and both stay A4.

### 3. `--once` waits and tries again when it's denied access to the engraver (minor)

    printf '#!/bin/sh\ncp "$1" "$2"\n' > engrave; chmod 000 engrave
    once ./engrave --attempts 5

- **Right:** exit code 1 at the first denial. The ticket and README.md say that if the engraver is
  unreadable, it doesn't wait or try again.
- **Seen:** `the engraver couldn't be started: access is denied; trying again in 1s`, then 2, 4 and 8 s,
  for each part. After 15 s it exits with 1, and `parts were given up: flute, oboe`. With the default
  attempts that takes 3 s. This was run as root, which can read such a file but can't run it.

### For the owner to decide

These look deliberate, or are named as gaps. I tried each, and each could hurt a user.

- **Pages that are cut short are passed on.** After `truncate -s 5 parts/current/oboe.pdf`, `--once`
  copies those 5 bytes into its new set, and exits with 0. NOTES.md allows pages that were edited by
  hand, but rule 15 calls that set whole. `issue` and `reprint` accept even an empty oboe.pdf.
- **A number can come to mean two revisions.** Publish sets 1 and 2 by `--once`, delete sets/2 and
  revise the score, and the next set is 2 again. If the old set 2 was printed but not yet issued,
  `issue parts 2` then records the wrong music. Every `--once` is a restart, so none remembers a number.
- **A save that comes too late still gives exit code 0.** So README.md's `--once && reprint` goes on with
  the old music, with only a line on standard error to say so. It can be too late for the whole 2 s in
  which a canceled engraver is being stopped.
- **`--once` doesn't see the engraver's environment.** `PAPER=a4`, an edit and then `PAPER=letter` gave a
  mixed set, as in bug 2. README.md warns only of fonts and helpers.
- **Touching the score keeps `--once` running.** With a failing engraver and a `touch` every 2 s, it gave
  up only after the touches stopped, though the text never changed.
- **A lost `current` stays lost while a part is given up.** The rebuilder says `a new set will follow`,
  but that has to wait for a save which mends the part. The last good set is still in sets/.
- **Deleting .stands empties the stands with no warning.** The next `--once --keep 1` removed the set
  that had been issued. A record that's cut short is reported, and the set is kept.
- **A player can still vanish.** With ` [part Oboe]`, or `# end of flute[part horn]` from joined files,
  that player has no part, and the flute gets the notes.

The mixed set from an editor that overwrites in place and stalls is as README.md says, and the owner
has settled that already.

### What else I tried, and found right

- 921 random rounds against a separate model, with real processes: watching and `--once`, saves during
  runs, SIGKILL, SIGTERM and SIGHUP, restarts, and several issues at once. The engraver sometimes failed,
  and wrote junk and exited with 0 when canceled. Every set matched its score, issued sets stayed, and
  the engraved counts and the lines of `reprint` were exact.
- All three line endings, parts called `score`, `log` and `end`, and paths with spaces, `$(x)`, a leading
  hyphen or bytes that aren't UTF-8. The largest counts for the options, and a timeout of 292 years.
- A part that's a link or a pipe, an origin or a set's score that's cut short, links in place of the
  inner folders, a score that's piped in or is inside the output folder, `current` pointed back, and
  the folder emptied or moved during a run.
- Six `--once` at the same time, an engraver that ignores SIGTERM, and a helper in a session of its own.
  No process was left.
- 3,000 parts (5 s), 300 jobs at once, a 16 MB line, 320 MB of pages, and 20,000 shared sections for 100
  parts (9 s at most).

I didn't try a power cut, a full disk or another user's permissions.

## 2027-01-06, second review, at 50ca20a

This one looked where the first didn't: permissions, a full or failing disk, links that change,
terminals and memory. Three more bugs, each seen in the built program. None loses a published set.
Each case begins in an empty folder, with the same score.txt and `once` as above.

### 1. One set that can't be removed stops the removal of all the others, and can stop publishing

Root ignores permissions, so I ran the rebuilder under `setpriv --bounding-set=-dac_override`.

    once /bin/cp
    chmod -R a-w parts/sets/1                          # to protect the premiere's parts
    for i in 1 2 3 4 5; do once /bin/cp --keep 2; done

- **Right:** a warning about set 1, and sets/ has 1, 5 and 6, as it does if set 1 was issued. `--keep`
  is how many sets are kept, and nothing protects 2, 3 or 4.
- **Seen:** sets/ has 1 to 6, and grows at every publish. Each run exits with 0, and the only warning is
  `can't remove "parts/sets/1": access is denied`. A watching rebuilder keeps them all too.

It's worse if what's read-only is a folder inside the set:

    once /bin/cp
    mkdir parts/sets/1/notes; touch parts/sets/1/notes/x; chmod a-w parts/sets/1/notes
    rebuild-parts score.txt --engraver /bin/cp --out parts --keep 1 & pid=$!; sleep 1.5
    # The disk is full for one call: the next switch of `current`.
    timeout 3 strace -p $pid -e trace=renameat -e inject=renameat:error=ENOSPC:when=7 &
    sleep 0.5; echo '# x' >> score.txt; sleep 3
    sed -i 's/c d e/c d f/' score.txt

- **Right:** the last save is published at the next try, 5 s later, since the disk has room again.
  NOTES.md says that what can't be removed from work/ is left with a warning, and never used again.
- **Seen:** every try fails with `can't publish: "parts/work/discarded-…": access is denied`, and
  `current` keeps the old music. I watched four tries. After a restart it published, and recovered
  from the same fault. With no fault it publishes, but that rebuilder removes no more old sets.

### 2. A `current` that leads nowhere isn't noticed, and `reprint` says that all is well

    once /bin/cp; rebuild-parts issue parts 1
    rebuild-parts score.txt --engraver /bin/cp --out parts & sleep 2
    ln -sfn parts/sets/1 parts/current                 # the usual slip: it should be sets/1
    sleep 12; ls parts/current/; rebuild-parts reprint parts

- **Right:** the rebuilder says that the current set has gone, and publishes a new one (rule 9), as it
  does after `ln -sfn sets/9 parts/current`. Until then, `reprint` is refused. The exception for
  pointing `current` back doesn't apply, since this link leads to no set.
- **Seen:** `ls` gives `No such file or directory`. The rebuilder says nothing, and doesn't mend it.
  `reprint` prints `set 1` and `nothing to reprint`, with exit code 0 and no warning. It prints the
  same if `current` leads to ../other/sets/1, another folder's set whose flute has other music.
  With a link to `nowhere`, `reprint` is refused, but the rebuilder is still silent.

### 3. A save during `--once` doubles its memory (minor)

Publish 32 parts of 10 MB each. Change one, so that its run takes 5 s, start `--once`, and save the
score twice meanwhile, adding a comment each time.

- **Right:** about 340 MB, as with no such save. README.md says to allow for the size of one set.
- **Seen:** a peak of 668 MB. It still published, with the right counts.

### For the owner to decide

- **Other people's folders inside the output folder are deleted with no warning.** A hand-made
  sets/2026, with notes in it, made the next set 2027, and `--keep 1` then removed it. A second project
  with `--out parts/work` lost its sets and its stands when the outer one next ran.
- **An engraver can't be kept in the output folder.** `--engraver parts/engrave` is accepted at the
  start, and then every run is denied. The message does say to move it, but README.md doesn't.
- **Issuing one part can hide the whole record.** After one part was issued from a set that was made
  under `umask 077`, .stands went from mode 644 to 600, though the current set was 644. README.md gives
  that rule, but also says that anyone who can read the parts can run `reprint`.
- **Music that begins with `#` is dropped with no warning,** as LilyPond's `#(set-size 20)` is, and an
  indented ` [end]` is passed on as music. README.md allows both, though rule 8 seems to forbid the second.
- **An engraver's helpers outlive a SIGKILL that's sent to the rebuilder and its direct children
  together.** Killing the rebuilder alone leaves none, and `pidof` and `pgrep` find only that.

### What else I tried, and found right

- About 4,300 runs of the built program with a fault at each file call in turn: one I/O error, a disk
  that's full for up to 3 s, SIGKILL and SIGTERM. They covered a first `--once`, one that reuses pages
  and removes a set, both kinds of `issue`, and `reprint`. Every set was whole and of one revision, the
  issued set stayed, and the next `--once` recovered. The only `issue` that exited with 1 and still
  took effect failed at its last sync, as NOTES.md allows.
- 1,000 more with the first two faults while watching. Each was refused at the start, or published the
  right set.
- The order of the writes, syncs and renames in a trace of a publish and of an `issue`.
- Pointing a link elsewhere while it runs: the score, its folder, the engraver and the output folder.
  Moving the working folder, and a second rebuilder that watches the first one's current/score.txt.
- On a terminal: Ctrl-C, Ctrl-\\, closing it, and an engraver that reads from it. Also `nohup`, two
  signals in a row, an engraver that stops itself or runs `kill 0`, and a helper that ignores SIGTERM.
- Closed or full standard streams, limits on open files and file size, scripts with no `#!` or with
  CRLF, options in several orders, odd folder names, and parts called `aux`, `con` and `nul`.
- 120 saves and 4,800 runs in one rebuilder. It stayed at about 3 MB and 14 open files.

I didn't try a real power cut, a network drive or a second user. The full disk was injected errors.
