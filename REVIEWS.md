# Reviews

## 2027-01-06, at b08f4ba

Three bugs, each seen in the built program. Each case begins in an empty folder, with:

    printf '[part flute]\nc d e\n[part oboe]\nf g a\n[end]\n' > score.txt
    once() { rebuild-parts score.txt --out parts --once --engraver "$@"; }

### 1. `reprint` misses a changed part, if a set's score.txt was edited before it was issued

    once /bin/cp
    sed -i 's/c d e/c d f/' parts/current/score.txt    # a correction, made in the wrong copy
    rebuild-parts issue parts 1
    sed -i 's/c d e/c d f/' score.txt                  # and then in the right one
    once /bin/cp
    rebuild-parts reprint parts 2

- **Right:** `changed flute, issued from set 1`, or else a refusal of the `issue`. The flute's stand has
  `c d e`, and set 2 has `c d f`. By rule 11 in NOTES.md, which has no exception, a part that isn't
  listed has the same music on its stand as in that set.
- **Seen:** `issued 2 parts from set 1`, and then `nothing to reprint`, with exit code 0 and no warning.
  The same happens beside a watching rebuilder. `--once` itself does notice that edit, and engraves
  both parts again.

### 2. `--once` mixes the pages of two engravers, if both are links to one file

    printf '#!/bin/sh\n{ echo "paper ${0##*-}"; cat "$1"; } > "$2"\n' > engrave
    chmod +x engrave; ln -s engrave engrave-a4; ln -s engrave engrave-letter
    once ./engrave-a4
    sed -i 's/c d e/c d f/' score.txt
    once ./engrave-letter

This engraver goes by the name that it's called by, as `latex` and `pdflatex` do.

- **Right:** `engraved 2 of 2`, both on letter paper. `--engraver` names another program, which makes
  other pages, and by rule 2 a part is reused only if nothing it depends on has changed. No font or
  helper changed, so README.md's warning about those doesn't cover it.
- **Seen:** `published set 2, engraved 1 of 2`, with exit code 0 and no warning. flute.pdf says
  `paper letter`, and oboe.pdf says `paper a4`. Without the edit it engraves 0 of 2, and both stay A4.

### 3. `--once` waits and tries again when it's denied access to the engraver (minor)

    printf '#!/bin/sh\ncp "$1" "$2"\n' > engrave; chmod 000 engrave
    once ./engrave --attempts 5

- **Right:** exit code 1 at the first denial. The ticket and README.md say that if the engraver is
  unreadable, it doesn't wait or try again.
- **Seen:** `the engraver couldn't be started: access is denied; trying again in 1s`, then 2, 4 and 8 s,
  for each part. After 15 s it exits with 1, and `parts were given up: flute, oboe`. With the default
  attempts that takes 3 s. This was run as root, which can read such a file but can't run it.

### For the owner to decide

These look deliberate, or are named as gaps. I tried each, and each could hurt a user.

- **Pages that are cut short are passed on.** After `truncate -s 5 parts/current/oboe.pdf`, `--once`
  copies those 5 bytes into its new set, and exits with 0. NOTES.md allows pages that were edited by
  hand, but rule 15 calls that set whole. `issue` and `reprint` accept even an empty oboe.pdf.
- **A number can come to mean two revisions.** Publish sets 1 and 2 by `--once`, delete sets/2 and
  revise the score, and the next set is 2 again. If the old set 2 was printed but not yet issued,
  `issue parts 2` then records the wrong music. Every `--once` is a restart, so none remembers a number.
- **A save that comes too late still gives exit code 0.** So README.md's `--once && reprint` goes on with
  the old music, with only a line on standard error to say so. It can be too late for the whole 2 s in
  which a canceled engraver is being stopped.
- **`--once` doesn't see the engraver's environment.** `PAPER=a4`, an edit and then `PAPER=letter` gave a
  mixed set, as in bug 2. README.md warns only of fonts and helpers.
- **Touching the score keeps `--once` running.** With a failing engraver and a `touch` every 2 s, it gave
  up only after the touches stopped, though the text never changed.
- **A lost `current` stays lost while a part is given up.** The rebuilder says `a new set will follow`,
  but that has to wait for a save which mends the part. The last good set is still in sets/.
- **Deleting .stands empties the stands with no warning.** The next `--once --keep 1` removed the set
  that had been issued. A record that's cut short is reported, and the set is kept.
- **A player can still vanish.** With ` [part Oboe]`, or `# end of flute[part horn]` from joined files,
  that player has no part, and the flute gets the notes.

The mixed set from an editor that overwrites in place and stalls is as README.md says, and the owner
has settled that already.

### What else I tried, and found right

- 921 random rounds against a separate model, with real processes: watching and `--once`, saves during
  runs, SIGKILL, SIGTERM and SIGHUP, restarts, and several issues at once. The engraver sometimes failed,
  and wrote junk and exited with 0 when canceled. Every set matched its score, issued sets stayed, and
  the engraved counts and the lines of `reprint` were exact.
- All three line endings, parts called `score`, `log` and `end`, and paths with spaces, `$(x)`, a leading
  hyphen or bytes that aren't UTF-8. The largest counts for the options, and a timeout of 292 years.
- A part that's a link or a pipe, an origin or a set's score that's cut short, links in place of the
  inner folders, a score that's piped in or is inside the output folder, `current` pointed back, and
  the folder emptied or moved during a run.
- Six `--once` at the same time, an engraver that ignores SIGTERM, and a helper in a session of its own.
  No process was left.
- 3,000 parts (5 s), 300 jobs at once, a 16 MB line, 320 MB of pages, and 20,000 shared sections for 100
  parts (9 s at most).

I didn't try a power cut, a full disk or another user's permissions.
