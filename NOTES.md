# Notes

## Open questions
- Should a restart reuse the published parts? The spec allows reuse, and doesn't require it. Today a
  restart engraves everything again, because an engraver's fonts and helper programs may have
  changed unseen.
- Should a save with a mistake in it cancel the work on the save before it? Today it doesn't, so the
  last readable revision is still finished and published.

## Rules that must always hold
1. A published set appears all at once, and has every part of one revision of the score.
2. A part is reused only if nothing it depends on has changed, including shared material.
3. Nothing from a canceled, failed or timed-out run is ever published.
4. After a failure, a shutdown or a power cut, the last good set is still intact.
5. No engraver is left running, and no more run at once than I asked for.
6. Once I stop saving, my last save is published, or I'm told why not.
7. A score that's only half saved is never engraved.
