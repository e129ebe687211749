# rebuild-parts

While a composer revises a score, the orchestra's librarian needs fresh parts, the separate pages
that each player reads. This program watches the score, and at each save has an engraver typeset the
parts that changed, several at once. It then publishes a complete *set* of parts in one step, so that
nobody prints a mix of two revisions. It also remembers which parts are on the players' stands, and
tells the librarian which to reprint. It runs on Linux.

## From a score to the stands

Build the program, and write a score in a new folder:

```sh
stet build
mkdir tmp/demo && cp tmp/main tmp/demo/rebuild-parts && cd tmp/demo
cat > score.txt <<'END'
# Lines that begin with # are comments.
[shared]
tempo Allegro

[shared violin viola]
con sordino

[part violin]
g a b c

[part viola]
c d e f

[part horn]
f f g g

[end]
END
```

Make the first set, with `cp` standing in for an engraver. The option `--once` makes one set and
exits. The program also reports its progress on standard error, which isn't shown here.

```console
$ ./rebuild-parts score.txt --engraver /bin/cp --out parts --once
published set 1, engraved 3 of 3
$ ls -1 parts/current
horn.pdf
score.txt
viola.pdf
violin.pdf
```

Once you've printed those parts and handed them out, record that they're on the stands:

```console
$ ./rebuild-parts issue parts 1
issued 3 parts from set 1
```

Now the composer takes the mutes off the strings. Only their two parts are engraved again, and only
those need to be reprinted:

```console
$ sed -i 's/con sordino/senza sordino/' score.txt
$ ./rebuild-parts score.txt --engraver /bin/cp --out parts --once
published set 2, engraved 2 of 3
$ ./rebuild-parts reprint parts 2
set 2
changed viola, issued from set 1
changed violin, issued from set 1
```

To have a new set at every save, leave out `--once`. The rebuilder then keeps watching, and cancels
any run that a newer save makes obsolete. It stops at Ctrl-C, SIGTERM or SIGHUP.

    ./rebuild-parts score.txt --engraver /bin/cp --out parts

## Using it

### The rebuilder

    rebuild-parts SCORE --engraver PROGRAM --out FOLDER [options]

| Option | Default | What it sets |
|-|-|-|
| `--jobs N` | 4 | How many engravers run at once |
| `--attempts N` | 3 | How many times a part is tried after each save |
| `--timeout DURATION` | 2m | The time limit for each run |
| `--keep N` | 10 | How many sets are kept, counting the current one |
| `--once` | off | Whether it exits after one set |

It exits with 2 for a wrong command line, and with 1 if it can't use the files that you named.

The engraver is given by its path, and is run as `PROGRAM INPUT OUTPUT`. INPUT has the part's own
section and the shared ones that are for it, in the score's order. The engraver has to write a file
that isn't empty at OUTPUT, and exit with 0. For one that takes other arguments, write a small script.
If the engraver's file changes, every part is engraved again.

A watching rebuilder engraves every part when it starts. With `--once`, it takes the unchanged parts
from the current set, provided that set is on record as made by the same engraver. That means the
same file, unchanged, with `--engraver` spelled the same way.

`--once` follows saves until it has published one new set, even if that needed no engraving. It then
prints one line, as above, and exits with 0. It gives up if the score or the engraver is missing, the
score is unreadable or has a mistake, a part runs out of attempts, the set can't be published, or the
engraver's file changes for a third time. It then exits with 1, and prints only on standard error.

### The score

`[part NAME]` begins one player's music, `[shared]` begins material for every part, and
`[shared NAME...]` begins material for just those parts. A name is up to 100 of a-z, 0-9 and inner
hyphens. The score has to finish with `[end]`, which is how a half-written save is recognized.

A line that begins with `[` is a heading, and one that begins with `#` is a comment, so indent music
that begins with either. A line of music may have brackets, as in `[c e g]`, but one with a heading
in it, such as `c d e[part oboe]`, is reported as a mistake. A line ends with LF, CRLF or a lone CR,
and a byte-order mark at its start is ignored.

### The stands

These two commands end by themselves, and work with or without a running rebuilder. A score called
`issue` or `reprint` has to be given as `./issue` or `./reprint`.

    rebuild-parts issue FOLDER NUMBER [PART...]

This records that parts of that set are now on the stands. With no PART, the stands become exactly
that set. Otherwise only the named parts change, and one that's on the stands but not in that set is
taken off. A name that's in neither is refused.

    rebuild-parts reprint FOLDER [NUMBER]

This compares the stands with that set, or else the current one, and changes nothing. After the set's
number it prints `nothing to reprint`, or lines such as `new harp`, `withdraw tuba, issued from set 3`
and `changed viola, issued from set 3`. A part has changed if what the engraver is given has, so a
comment, a restart, a new engraver or an undone edit changes nothing.

Without NUMBER, `reprint` also warns on standard error if the current set may be behind the score.
That's so if no rebuilder is running, the score is unreadable or has a mistake, parts were given up,
the set can't be published, or parts are still being engraved.

Both commands exit with 1 for a folder that's missing or isn't the rebuilder's. They also refuse a set
that's missing, was never current or has lost a file, one whose score.txt has been edited, and one
whose file in .origins is damaged. If the record of the stands is damaged, they're refused until you
issue a whole set, and meanwhile the rebuilder warns at each publish and removes no old sets.

### The output folder

| Path | What it has |
|-|-|
| current | A link to the newest set |
| sets/NUMBER | NAME.pdf for each part, and score.txt, the revision that they all match |
| logs/NAME.log | What the engraver last printed for that part, with the same permissions as the parts |
| work | Unfinished work |
| .stands | Each part on the stands, with its set and the SHA-256 of its music |
| .origins/NUMBER | Which engraver made that set's parts, and the SHA-256 of its score |
| .next, .next-NUMBER | A link to a set that was never current, until it's published or removed |
| .status | Why the running rebuilder is behind the score, for `reprint` |

`current` may switch between two of your reads. To print or copy a whole set, follow the link once,
as in `cd -P parts/current`. That set never changes, and stays until there are `--keep` newer ones.
A set with a part on the stands stays too. If you delete or edit such a set, the stands can still be
compared with other sets, and no new set takes its number.

If `current`, or a file of the set that the rebuilder published last, is deleted, it says so once,
within 5 s. It then publishes the last good save as a new set, from the parts that it holds in memory.
You may point `current` at another set by hand, spelled in any way. If it leads to none of this
folder's sets, it counts as deleted.

## Limits

**The score**
- An editor that overwrites the score without emptying it first leaves the old `[end]` there. If it
  stalls for 200 ms or more, a set that mixes two drafts can be current until that save ends.
- A comment may hold anything. If you join a file onto a comment that has no line ending, the file's
  first line becomes part of that comment, even if it's a heading.

**The engraver**
- An engraver can't be kept in the output folder. It's accepted at the start, but every run is denied.
- The program can't see an engraver's fonts, helpers or environment. After changing those, touch the
  engraver's file.
- An engraver's helpers can outlive a SIGKILL that's sent to the rebuilder and its children together.
- `--once` uses all its attempts, and waits between them, on an engraver that it may not run.

**Memory**
- Finished parts are held in memory, so allow for the size of one set. Saves during `--once` can
  double that.

**The output folder**
- Keep nothing of your own in sets/ or work/. A numbered folder that somebody puts in sets/ is removed
  as an old set, and anything that's put in work/ is removed too.
- Pages that are changed by hand go unnoticed. `--once` takes them as they are, even if they're cut
  short, and `issue` and `reprint` never read them.
- A set that can't be removed, as after `chmod -R a-w`, stays whole and gets a warning at each
  publish. If only something inside it can't be, the set goes, and that thing is left in work/.
- While one rebuilder runs, each set has a higher number than the last. But a restart or another
  `--once` may reuse the number of a deleted set that isn't on the stands.
- If `current` leads outside the folder, there's also a line that begins with `Limits:`. You can
  ignore it.

**The stands**
- Reading the parts isn't enough to run `reprint`. It also has to read .stands, which has the
  permissions of the set that was issued last.
- If .stands is deleted, the stands count as empty, with no warning.
- The warning from `reprint` may lag by 2 s, and a suspended rebuilder shows what it last knew.
- A set with no file in .origins, as from before `--once` was added, has its score.txt believed. An
  edit to that can hide a part that needs reprinting. So can an edited set that was issued by a
  version without this check, until those parts are issued again.
- Issues and removals take turns by a lock on the folder, which on a network drive may not reach
  other machines. So run `issue` on the rebuilder's machine.

## What's proved

`stet prove` checks these for every input. They're about what the program decides and which calls it
makes. They trust those calls to do what they say, and most say nothing about a run that panics.

**The score and its saves**
- Once a score has been split into sections, a part gets exactly its own and the shared ones that are
  for it, each once and in order.
- A score that doesn't finish with `[end]`, or has no parts, is refused.
- A read of the score counts only if its *stamp* (its identity, size and times) and the engraver's
  were the same before and after.
- Once a change has been noticed, nothing is started or published until the files are read again.
- The rebuilder works on exactly the parts of the save that it last accepted. Accepting a save gives
  failed parts their attempts back.

**Runs**
- A save keeps exactly the finished parts whose music and engraver are unchanged, and cancels exactly
  the runs for which either has changed. No later save brings a canceled run back.
- An engraver is started only after its run's music has been written to that run's input file.
- Pages are kept from a run only if it wasn't canceled or timed out, and its engraver exited with 0
  and wrote something. They're the bytes that were read from that run's folder.
- No more runs are planned at once than the limit, and a part has at most one that isn't canceled.
- A failed part is held back for 1, 2, 4, 8, 16 and then 30 s, and is given up at its last attempt.
- The rebuilder tells all its engravers to stop before it exits.

**Sets**
- A set is published only if it has every part of the accepted save, each made from that save's
  music, and no other part. A new save is owed a set until one has been published, and so is the last
  save once the regular check has found a loss.
- A set is moved into view only after all its files have been written and synced, and `current` is
  switched by one durable rename.
- While one rebuilder runs, each set has a higher number than the last.
- A set is picked as old only if its number is below the one that was just published. One that failed
  to publish is picked only after a check that `current` doesn't lead to it.
- A removed set's files or mark are deleted only after sets/ and work/ have been synced.
- After the start, the rebuilder changes files only through a folder that it has open, apart from
  starting an engraver.

**`--once`**
- It tries to publish once at most, and succeeds only if it has published a set.
- It starts and publishes nothing once it has counted three changes of the engraver.
- Pages that it takes from a set are that part's file there, and aren't empty. The part has the same
  music in that set's score, and the same engraver on record.
- Without `--once`, no pages are taken from an earlier rebuilder's set.

**The stands**
- `reprint` finds exactly the parts whose music has a different SHA-256 on the stands and in the set,
  or that only one of them has. Each is rightly called new, changed or to be withdrawn.
- `reprint` only reads files, and tests a lock.
- Either command uses a set only if .origins has the SHA-256 of its score.txt, or has no file for it.
- `issue` takes the folder's lock before it reads the set or the record. It saves the record once at
  most, with exactly that set or just the named parts changed.
- A set is picked as old only after taking that lock, reading the record and finding none of its
  parts there. If the record can be read, a new set's number is higher than any in it, and a set
  that's in it isn't taken back.
- Neither command, nor the removal of old sets, takes an unreadable record for empty stands.

## What's only tested

Everything else is only tested, including several jobs that the proofs depend on.

**The score and its saves**
- A good score is accepted and split rightly, a bad heading or name is refused, and a part's sections
  are joined into its music.
- A stamp changes when its file does, and a save has to be still for 200 ms.
- The last save is published in the end, or you're told why not.

**Runs**
- The options, the timeouts, the logs and the engraver's command line work as described.
- A waiting part is really started, and no two runs share a folder.
- Engravers and their helpers really end, even if the rebuilder alone is killed.

**Sets**
- The last good set survives a failure, and a lost one is noticed and replaced.
- `current` is followed to where it really leads.
- The right sets are kept, each is whole or gone, and one that can't be removed affects no other.
- A second rebuilder is kept out, and whatever takes a moved output folder's place is left alone.

**`--once`**
- It ends by itself, with the right exit code and line, and a set that it names is still whole.
- It counts the engraver's changes rightly, and takes every part that it can from the current set.
- .origins names the engraver and the score that really made a set, and another spelling makes
  another engraver.

**The stands**
- A good set is accepted, and one that's missing, incomplete or was never current is refused.
- The right lines and warnings are printed, in order.
- An issue is whole and durable, and holds its lock to the end. Neither command holds up a rebuilder.

`stet test --scripts` runs the tests. Most run the whole program on a simulated machine, with
misbehaving engravers, stalled commands, deleted files, kills, power cuts and a failing disk. The
scripts in test/ use real processes and signals, and a score with 200 parts.

That different music has a different SHA-256 is taken on trust. Three things are checked as the
program runs, and end it if they fail: that each engraver which ends is in the plan, that no two have
the same id, and that their files are inside the output folder.
