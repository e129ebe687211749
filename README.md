# rebuild-parts

Keeps a complete set of orchestral parts up to date while a composer revises the score. At each save
it engraves the parts that changed, several at once, cancels the runs that the save made obsolete,
and publishes the whole set in one step. It runs on Linux.

## Running it

Build it with `stet build`, which writes tmp/main. Then save this as score.txt:

    # Lines that begin with # are comments.
    [shared]
    tempo Allegro

    [shared violin viola]
    con sordino

    [part violin]
    g a b c

    [part viola]
    c d e f

    [part horn]
    f f g g

    [end]

Start the rebuilder, here with `cp` standing in for an engraver, and edit the score as it runs:

    tmp/main score.txt --engraver /bin/cp --out parts

It reports on standard error, and stops at Ctrl-C, SIGTERM or SIGHUP. It exits with 2 for a wrong
command line, and with 1 if it can't use the files that you named.

| Option | Default | What it sets |
|-|-|-|
| `--jobs N` | 4 | How many engravers run at once |
| `--attempts N` | 3 | How many times a part is tried after each save |
| `--timeout DURATION` | 2m | The time limit for each run |
| `--keep N` | 10 | How many sets are kept, counting the current one |

## The score

`[part NAME]` begins one player's music, `[shared]` material for every part, and `[shared NAME...]`
material for just those parts. A name is up to 100 of a-z, 0-9 and inner hyphens. Any line that
begins with `[` is a heading, so indent music that begins with `[` or `#`. The score has to finish
with `[end]`, which is how a half-written save is recognized.

## The engraver

It's run as `PROGRAM INPUT OUTPUT`. INPUT has the part's own section and the shared ones that are for
it, in the score's order. The engraver has to write a file that isn't empty at OUTPUT, and exit with
0. For one that takes other arguments, write a small script.

## The output folder

| Path | What it has |
|-|-|
| current | A link to the newest set |
| sets/NUMBER | NAME.pdf for each part, and score.txt, the revision that they all match |
| logs/NAME.log | What the engraver last printed for that part |
| work | Unfinished work |

`current` may switch between two of your reads. To print or copy a whole set, follow the link once,
as in `cd -P parts/current`. That set never changes, and stays until `--keep` newer ones are
published. Finished parts are also held in memory, so allow for the size of one set.

## What's proved

- A part's material includes its own section and every shared section that's for it. Splitting the
  text into sections is only tested.
- A save keeps exactly the finished parts whose material and engraver are unchanged, and marks as
  canceled exactly the runs for which either has changed. No later save brings a canceled run back.
- Pages are kept only from a run that was never canceled, and are collected only if the engraver
  exited with 0, in time, and wrote something.
- A set counts as complete exactly when it has every part of the plan's revision, each made from that
  revision's material, and no other part. Publishing accepts nothing but such a set.
- The plan never has more runs than its limit, or two live runs for one part.
- A set is renamed into view only if none of its writes failed and its folder has been synced. That
  every file is among those writes is only tested.
- The removal of old sets picks only numbers below the one that it's told is current.

## What's only tested

Everything that joins those rules to the system: noticing saves, giving each run its material and
each file its pages, retries and timeouts, ending the engravers and whatever they started, and that
the last good set survives a failure. src/main.tests and src/faults.tests run the whole program on a
simulated machine, with misbehaving engravers, kills, power cuts and a failing disk. The scripts in
test/ use real processes and signals, and a score with 200 parts.
