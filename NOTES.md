# Notes

## Open questions
- **How few scores are too few?** The spec doesn't say. It takes three to drop two and keep one, so
  three is the default. But one remaining score has no spread, so a round with only three scores
  never leads to a review or a flag. The head judge can ask for more with `--min-scores`.
- **Does a flagged review still have a score?** It's taken that it does. The review's average is
  printed, marked as flagged, and the exit code differs from that of an agreed result.
- **What is the scale?** The spec names diving only as an example, so a score has no upper limit
  unless the head judge gives `--max-score`.

## Rules that must always hold
1. A result is the average of one round's scores, less one highest and one lowest.
2. Each judge counts at most once in a round.
3. A score that comes after the deadline doesn't count, and no judge can hold up the others or keep
   the round open.
4. A review's result comes from review scores alone. A first-round score never fills a gap or slips
   in late.
5. A review is held exactly when the first round's spread exceeds the limit, and there's never a
   second one. If the review's spread exceeds it too, the result is flagged.
6. With too few scores, or after an interruption, there's an explanation and no result.
