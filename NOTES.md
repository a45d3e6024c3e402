# Notes

## Open questions
None.

## Rules that must always hold
1. A result is the average of one round's scores, less the `--drop` highest and as many of the
   lowest. Its spread and its points come from those same remaining scores.
2. However many requests a judge answers, that judge counts once in a round, and only for that
   round.
3. A valid answer that's read before the deadline is never lost, and nothing that's read later
   counts. No judge can keep the round open, and whatever one device sends, the other judges' scores
   that are given in time count.
4. A review's result comes from review scores alone. A first-round score, even one that's given by
   hand, never fills a gap or slips in late.
5. A review is held exactly when the first round's spread exceeds the limit, and there's never a
   second one. If the review's spread exceeds it too, the result is flagged.
6. With too few scores, or after an interruption, there's an explanation and no result.
7. No result comes from under three scores, or from so few that none remains. Unless the head judge
   asks for it, a result only comes from the fewest that will do if that's the whole panel. So a
   panel of four or more never gets one from three scores.
8. A score that's off the scale never counts, and never stops that judge's correction from counting.
9. A request carries `refused` exactly when an off-scale score has been read from that judge in that
   round, and it's the latest one.
10. Points are rounded once, from the exact average. The difficulty never decides a review or a
    flag.
11. No pause is long enough to run past the deadline, and pauses can't keep following one another
    with no request between.
12. A score that's given by hand counts in the first round for the judge that it names, and for no
    one else. That judge's device isn't asked or waited for in that round. There's no way to enter a
    score for a review, which asks every device.
13. A reply whose body is over 65,536 bytes, or that's cut short, never counts.
14. In either round, a device's score counts if, from one second before the deadline, it answers
    each new request with it within 20 ms. That costs a silent device at most one more request.
15. An off-scale score, whichever request it answers, brings a request with `refused` within half a
    second, unless the deadline or a score that counts comes first, or that judge's latest request
    already carried that same score.

## Other rules
- A judge with no score is reported with the latest problem. A request counts as a problem once it
  has gone unanswered for its whole wait of 3 s, 6 s and so on, even if another was sent sooner.
- A device that always needs over 2 s to accept a connection isn't reached.
- Each open request has a connection, so a silent judge has five by the end of a 30 s round. A panel
  of hundreds needs a limit on open files that allows for that, and isn't refused if it has less.
- A slip that's read at the deadline or after isn't reported.
- Scores that are unread at the deadline are late, even if the command was suspended, as by Ctrl-Z.
- A round ends early only when every judge has scored.
- A review opens once standard error has taken its notice.
- Too few scores in the first round end the run, with no review.
- The judging ends when the command has read the last round's last score, or its deadline passes. A
  signal after that changes neither the result nor the exit code. If standard output still hasn't
  taken the result 5 s after the signal, it goes to standard error.
- A second Ctrl-C ends the run at once, even if the result is still waiting for its reader.
- A signal in the instant before the options have been read ends the run with no explanation.
- Without `--max-score`, a score has no upper limit.
- Only a reply that would otherwise count is off the scale. One that's for another ballot, is under
  another name, or has a score that's negative or has over three decimal places is reported as that,
  and is never sent back as `refused`.
- The latest off-scale score is the last to be read, whichever request it answers. No other kind of
  answer to an overdue request brings the next request forward. One that's brought forward still
  follows a pause, and doesn't double the wait for an answer.
- An average that falls halfway between two thousandths is rounded up.
- A reply's name has to match the panel's exactly. Nothing else shows who sent it, so the panel's
  URLs have to be trusted. They may be https.
- A panel with fewer judges than `--min-scores` is refused before anyone is asked.
- When names are compared, any Unicode whitespace is a space, but a zero-width character isn't. An
  accented letter is the same whether it's typed as one character or two. Letter case follows
  Unicode's default rules, so "ß" is "ss", but Turkish "İ" isn't "i".
- A judge's name or a performance can't be blank or have control characters.
- `--score` is checked after the panel's file, and only the first mistake is reported. Its POINTS is
  read as the other options' numbers are, so `7.5000` is 7.5 and `1e1` is 10.
