# Notes

## Open questions
- **How few scores are too few?** The spec doesn't say. It takes three to drop two and keep one, so
  three is the default. But one remaining score has no spread, so a round with only three scores
  never leads to a review or a flag. The head judge can ask for more with `--min-scores`.
- **Does a flagged review still have a score?** It's taken that it does. The review's average is
  printed, marked as flagged, and the exit code differs from that of an agreed result.
- **What is the scale?** The spec names diving only as an example, so a score has no upper limit.
  A slip such as 85 for 8.5 counts, and is dropped as the highest or else widens the spread.

## Rules that must always hold
1. A result is the average of one round's scores, less one highest and one lowest.
2. Each judge counts at most once in a round.
3. A score that comes after the deadline doesn't count, and no judge can hold up the others or keep
   the round open.
4. A review's result comes from review scores alone. A first-round score never fills a gap or slips
   in late.
5. A review is held exactly when the first round's spread exceeds the limit, and there's never a
   second one. If the review's spread exceeds it too, the result is flagged.
6. With too few scores, or after an interruption, there's an explanation and no result.

## Other rules
- A judge's first valid score in a round is final. That judge isn't asked again in the round.
- A round ends early only when every judge has scored.
- A score has arrived when the command reads it, so one that's still unread at the deadline is late.
- A device that takes over 2 s to accept a connection is tried again, like one that refuses it.
- Too few scores in the first round end the run, with no review.
- The judging ends when the command has read the last round's last score, or its deadline passes. A
  signal after that changes neither the result nor the exit code. If standard output still hasn't
  taken the result 5 s after the signal, it goes to standard error.
- A signal in the instant before the options have been read ends the run with no explanation. A
  second Ctrl-C ends it at once, whatever it has still to write.
- An average that falls halfway between two thousandths is rounded up.
- A reply's name has to match the panel's exactly. Nothing else shows who sent it, so the panel's
  URLs have to be trusted. They may be https.
- A panel with fewer judges than `--min-scores` is refused before anyone is asked.
- A judge's name or a performance can't be blank or have control characters.
