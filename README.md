# rebuild-parts

Keeps a complete set of orchestral parts up to date while a composer revises the score. At each save
it engraves the parts that changed, several at once, cancels the runs that the save made obsolete,
and publishes the whole set in one step. It also keeps track of what's on the stands, so that the
librarian knows which parts to reprint. It runs on Linux.

## Running it

Build it with `stet build`, which writes tmp/main. Then save this as score.txt:

    # Lines that begin with # are comments.
    [shared]
    tempo Allegro

    [shared violin viola]
    con sordino

    [part violin]
    g a b c

    [part viola]
    c d e f

    [part horn]
    f f g g

    [end]

Start the rebuilder, here with `cp` standing in for an engraver, and edit the score as it runs:

    tmp/main score.txt --engraver /bin/cp --out parts

It reports on standard error, and stops at Ctrl-C, SIGTERM or SIGHUP. It exits with 2 for a wrong
command line, and with 1 if it can't use the files that you named.

| Option | Default | What it sets |
|-|-|-|
| `--jobs N` | 4 | How many engravers run at once |
| `--attempts N` | 3 | How many times a part is tried after each save |
| `--timeout DURATION` | 2m | The time limit for each run |
| `--keep N` | 10 | How many sets are kept, counting the current one |
| `--once` | off | Whether it exits after one set |

## Building once

    tmp/main score.txt --engraver /bin/cp --out parts --once && tmp/main reprint parts

engraves just the parts that are new or whose music differs from the current set's, and takes the
other parts' pages from that set. It follows saves until it has published one new set, even if that
needed no engraving. Then it prints a line like this, which counts that set's parts, and exits with 0:

    published set 4, engraved 1 of 32

If the score or the engraver is unreadable, the score has a mistake, a part is given up or the set
can't be published, it doesn't wait or try again. It exits with 1, gives the reason on standard error,
and prints nothing on standard output. It follows two changes of the engraver's file, counting a burst
as one, and ends in the same way at the third, saying that the engraver keeps changing.

It engraves every part if there's no current set, or that set wasn't made by the same engraver. That
means the same file, unchanged, with `--engraver` spelled exactly as it was for that set. It does so
too if either isn't on record, as with a set from an older version. It can't see an engraver's fonts
or helpers, so touch the engraver's file after changing those.

## The stands

These two commands end by themselves, and work with or without a running rebuilder. A score called
`issue` or `reprint` has to be given as `./issue` or `./reprint`.

    tmp/main issue FOLDER NUMBER [PART...]

records that parts of that set are now on the stands. With no PART, the stands become exactly that
set. Otherwise only the named parts change, and one that's on the stands but not in that set is
taken off. A name that's in neither is refused.

    tmp/main reprint FOLDER [NUMBER]

compares the stands with that set, or else the current one. It changes nothing, and anyone who can
read the parts can run it. It prints `nothing to reprint`, or lines like these:

    set 7
    new harp
    withdraw tuba, issued from set 3
    changed viola, issued from set 3

A part has changed if what the engraver is given has, so a comment, a restart, a new engraver or an
undone edit changes nothing. Without NUMBER, it also warns on standard error if the current set may
be behind the score: no rebuilder is running, the score is unreadable or has a mistake, parts were
given up, the set can't be published, or parts are still being engraved. That may lag by 2 s. A
rebuilder that's suspended goes on showing what it last knew.

Both exit with 1 for a folder that's missing or isn't the rebuilder's, and for a set that's missing,
was never current or has lost a file. If the record of the stands is unreadable or cut short, the
rebuilder warns and removes no old sets, and both commands are refused until you issue a whole set.

They also refuse a set whose score.txt isn't, byte for byte, the one it was published with, or whose
file in .origins is unreadable or cut short. Parts that were already issued from it can still be
compared with other sets. If a set has no such file, as with one from before `--once` was added, its
score.txt is believed, so an edit to that can hide a part that needs reprinting. So can an edited set
that was issued by a version without this check, until those parts are issued again.

Issues and removals take turns by a lock on the folder, which on a network drive may not reach other
machines. So run `issue` on the rebuilder's machine.

## The score

`[part NAME]` begins one player's music, `[shared]` material for every part, and `[shared NAME...]`
material for just those parts. A name is up to 100 of a-z, 0-9 and inner hyphens. Any line that
begins with `[` is a heading, so indent music that begins with `[` or `#`. The score has to finish
with `[end]`, which is how a half-written save is recognized. That misses an editor which overwrites
the score in place, without emptying it first, and stalls for 200 ms or more. The old `[end]` is still
there, so a set that mixes two drafts can be current until that save ends.

A line ends with LF, CRLF or a lone CR, and a byte-order mark at its start is ignored. Music can't
have a good `[part ...]` or `[shared ...]` heading anywhere in it, even `[shared]`: a line such as
`c d e[part oboe]` is reported as a mistake. Other brackets, as in `[c e g]`, are music. A comment
may hold anything, so if you join a file onto a comment that has no line ending, its first line
becomes part of that comment, even if it's a heading.

## The engraver

It's run as `PROGRAM INPUT OUTPUT`. INPUT has the part's own section and the shared ones that are for
it, in the score's order. The engraver has to write a file that isn't empty at OUTPUT, and exit with
0. For one that takes other arguments, write a small script.

## The output folder

| Path | What it has |
|-|-|
| current | A link to the newest set |
| sets/NUMBER | NAME.pdf for each part, and score.txt, the revision that they all match |
| logs/NAME.log | What the engraver last printed for that part, with the same permissions as the parts |
| work | Unfinished work |
| .stands | Each part on the stands, with its set and the SHA-256 of its music. It has the permissions of the set that was issued last |
| .origins/NUMBER | Which engraver made that set's parts, for `--once`, and the SHA-256 of its score |
| .next, .next-NUMBER | A link to a set that was never current, until it's published or removed |
| .status | Why the running rebuilder is behind the score, for `reprint` |

`current` may switch between two of your reads. To print or copy a whole set, follow the link once,
as in `cd -P parts/current`. That set never changes, and stays until there are `--keep` newer ones.
A set with a part on the stands stays too. If you delete it, the stands can still be compared with
other sets, and no new set takes its number.

A set that can't be removed, as after `chmod -R a-w`, stays whole and gets a warning at each publish.
If only something inside it can't be, the set goes, and that thing is left in work/ with a warning.
Neither holds up another removal or a publish, and no permissions are changed.

If `current`, or a file of the set that the rebuilder published last, is deleted, it says so once,
within 5 s, and publishes the last good save as a new set. While it runs, each set has a higher
number than the last. Finished parts are also held in memory, so they aren't engraved again. Allow
for the size of one set.

A `current` that doesn't lead to one of this folder's sets counts as deleted, so `reprint` without a
NUMBER is refused, and `--once` engraves every part. One that does lead to a set may be spelled in any
way. If it ends up outside the folder, there's also a line that begins with `Limits:`, which you can
ignore.

## What's proved

The proofs are about what the program decides and which calls it makes. They take it on trust that
those calls do what they say, and most say nothing about a run that panics.

Two limits apply throughout:
- A change to the score or the engraver is noticed by the file's *stamp*: its identity, size and times,
  after following any link. That a stamp changes when its file does is only tested. "The same engraver"
  means the same stamp and the same spelling of `--engraver`, whatever its environment, fonts and
  helpers. That another spelling makes another engraver is only tested.
- Nothing is proved about a set whose pages have been changed by hand. `--once` takes them as they are,
  even if they're cut short, and `issue` and `reprint` never read them.

**The score**
- A part's *material* is exactly its own section and the shared ones that are for it, each once and in
  the score's order. Splitting the text into lines and sections, finding a heading in a line of
  music, checking the names, and joining a part's sections into one text, are only tested.
- A score that doesn't finish with `[end]`, or has no parts, is refused. That a good score is
  accepted is only tested.

**Saves**
- A read of the score counts only if both files' stamps were the same before and after it.
- Once a change has been noticed, nothing is started or published until the files are read again.
  That they first have to be still for 200 ms is only tested.
- The rebuilder works on exactly the parts of the save that it last accepted, each with its own
  material and that save's engraver. Accepting a save, even the same one again, gives failed parts
  their attempts back. That each good save which is read goes on to be accepted is only tested.

**Runs**
- A save keeps exactly the finished parts whose material and engraver are unchanged, and cancels
  exactly the runs for which either has changed. Just those engravers are told to stop, and no later
  save brings a canceled run back.
- An engraver is started only after its run's material has been written to that run's input file.
  Which program is run, its arguments, and that no two runs share a folder, are only tested.
- A run's pages are kept only if it was never canceled or stopped for taking too long, and its
  engraver exited with 0 and wrote something. They're the bytes read from that run's folder.
- No more runs are planned at once than the limit, and a part has at most one that isn't canceled.
  That a waiting part is really started when there's room is only tested.
- A failed part waits 1, 2, 4, 8, 16 and from then on 30 s, and is given up at its last attempt.
- The rebuilder tells all its engravers to stop before it exits. That they and their helpers really
  end, even if the rebuilder is killed, is only tested.

**Sets**
- A set counts as complete exactly when it has every part of the accepted save, each made from that
  save's material, and no other part. Nothing else is published. A new save stays marked as needing a
  set until one has been published.
- A set's folder is emptied, and then gets the score and every part's pages under that part's name,
  and no other file. It's renamed into view only if every write succeeded and it was then synced.
- `current` is switched by a durable rename of a link to that folder.
- While one rebuilder runs, each set has a higher number than the last. A restart or another `--once`
  may reuse the number of a deleted set that isn't on the stands.
- If the regular check finds that `current` or a set's file has gone, the save is marked as needing a
  set again, and the finished parts are kept. Finding the loss, that you're told once, and that the
  new set follows, are only tested.
- The removal of old sets picks only numbers below the one that was just published. A set that failed
  to publish is picked only after a check that `current` doesn't lead to it. Finding where `current`
  leads, that the set which is picked is the one that goes, and that the others never change, are only
  tested.
- After the start, the rebuilder changes files only through a folder that it has open, apart from
  starting an engraver. That it leaves alone whatever takes a moved output folder's place is only
  tested.

**Building once**
- `--once` tries to publish once at most, and succeeds only if it has published a set. That it ends by
  itself, that the set still has all its files then, its exit codes and the line that it prints, with
  its counts, are only tested.
- It starts and publishes nothing once it has counted three changes of the engraver. The counting, and
  that it follows the first two, are only tested.
- Pages that are taken from a set were read from that part's file there, and aren't empty. They're
  used only if the part has the same material in that set's score, and the same engraver in
  .origins. That .origins names the engraver which really made the pages is only tested. So are
  finding the current set, reading those two files, and that every such part is taken.
- Without `--once`, no pages are taken from an earlier rebuilder's set.

**The stands**
- A part's *fingerprint* in a set is made from its material in that set's score.txt. It's a SHA-256,
  and that different music has a different one is taken on trust. Reading the set, and refusing one
  that's missing, was never current or has lost a file, are only tested.
- Either command uses a set only if its file in .origins was read and has the SHA-256 of that
  score.txt, or was found to be missing. That the right SHA-256 is written there, that the file lasts
  as long as the set, and that a good set is accepted, are only tested.
- `reprint` lists exactly the parts whose fingerprints differ between the record of the stands and the
  set, or that only one of the two has. Each is rightly called new, changed or to be withdrawn, with
  the set that it was issued from. Their order, and the lines that are printed, are only tested.
- `issue` takes the folder's lock before it reads the set or the record, and then saves the record
  once at most, with exactly that set or just the named parts changed. That the save is whole and
  durable, and that the lock is held to the end, are only tested.
- `reprint` only reads files, and tests a lock.
- A record that can't be read is never taken for empty stands, except in choosing a new set's number
  and in taking back a set that failed to publish. A record that has been deleted does count as empty.
- The removal of old sets picks a set only after taking the folder's lock, reading the record and
  finding none of its parts there. Whenever the record can be read, a new set's number is higher than
  any in it, and a set that's in it isn't taken back.

## What's only tested

Besides the jobs that are named above: that the last save is published in the end or you're told why
not, timeouts, the options and their defaults, the logs and who can read them, the lock on the output
folder, going on past leftovers in work/, how many sets are kept, that each is whole or gone, that one
which can't be removed affects no other, that the last good set survives a failure, the warnings of
`reprint`, who can run it, and that neither command holds up a rebuilder. src/main.tests,
src/faults.tests, src/once.tests, src/librarian.tests and src/rehearsal.tests run the whole program on
a simulated machine, with misbehaving engravers, saves in the middle of a read, commands that stall at
each step, deleted files, kills, power cuts and a failing disk. The scripts in test/ use real
processes and signals, and a score with 200 parts.

Three things are checked as it runs, and end the program if they fail: that each engraver which ends
is in the plan, that no two have the same id, and that their files are inside the output folder.
