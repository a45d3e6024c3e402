# Notes

## Rules that must always hold
1. **A result** is the average of one round's scores, less the `--drop` highest and as many of the
   lowest. Its spread and its points come from those same remaining scores.
2. **Points** are rounded once, from the exact average. The difficulty never decides a review or a
   flag.
3. **A score counts for one judge in one round.** However many requests a judge answers, that judge
   counts once. A score by hand is its judge's first-round score, and that judge's device isn't
   asked or waited for in that round. A review asks every device, and its result comes from their
   review scores alone, so no first-round score fills a gap or slips in late.
4. **A score that's given in time counts.** A valid answer that's read before the deadline is never
   lost, and nothing that's read later counts. Whatever one device sends, it can't keep the
   round open or stop the others' scores from counting. A device's score is read in time if, from
   one second before the deadline, it answers each new request with it within 20 ms. That costs a
   silent device at most one more request.
5. **A score that's off the scale, a slip, never counts,** and never stops its correction from
   counting. A request carries `refused` exactly when a slip has been read from that judge in that
   round, and it's the latest one. Whichever request a slip answers, such a request follows within
   half a second, unless the deadline or a score that counts comes first, or the latest request
   already carried that same score.
6. **A reply that's cut short,** or whose body is over 65,536 bytes, never counts.
7. **A review** is held exactly when the first round's spread exceeds the limit, and there's never a
   second one. If the review's spread exceeds it too, the result is flagged.
8. **With too few scores, or after an interruption,** there's an explanation and no result.
9. **No result comes from under three scores,** or from so few that none remains. Unless the head
   judge asks for it, a result only comes from the fewest that will do if that's the whole panel. So
   a panel of four or more never gets one from three scores.
10. **No pause is long enough to run past the deadline,** and pauses can't keep following one
    another with no request between.

## Other rules
Asking the judges:
- Scores that are unread at the deadline are late, even if the command was suspended, as by Ctrl-Z.
- A device that always needs over 2 s to accept a connection isn't reached.
- Each open request has a connection, so a silent judge has five by the end of a 30 s round. A panel
  of hundreds needs a limit on open files that allows for that.
- A reply's name has to match the panel's exactly. Nothing else shows who sent it, so the panel's
  URLs have to be trusted.
- Only a reply that would otherwise count is a slip. One that's for another ballot, is under another
  name, or has a score that's negative or has over three decimal places is reported as that.
- The latest slip is the last to be read, whichever request it answers. A slip is the only answer to
  an overdue request that brings the next request forward. That request still follows a pause, and
  doesn't double the wait for an answer.

The report:
- An average that falls halfway between two thousandths is rounded up.
- A judge with no score is reported with the latest problem, and the latest slip, from before the
  deadline. A request counts as a problem once it has gone unanswered for its whole wait of 3 s, 6 s
  and so on, even if another was sent sooner.
- A review opens once standard error has taken its notice.
- Too few scores in the first round end the run, with no review.

Signals:
- The judging ends when the command has read the last round's last score, or its deadline passes. A
  signal after that changes neither the result nor the exit code. If standard output still hasn't
  taken the result 5 s after the signal, it goes to standard error.
- A second Ctrl-C ends the run at once, even if the result is still waiting for its reader.
- A signal in the instant before the options have been read ends the run with no explanation.

The setup:
- A panel with fewer judges than `--min-scores` is refused before anyone is asked.
- A judge's name or a performance can't be blank or have control characters.
- When names are compared, any Unicode whitespace is a space, but a zero-width character isn't. An
  accented letter is the same whether it's typed as one character or two. Letter case follows
  Unicode's default rules, so "ß" is "ss", but Turkish "İ" isn't "i".
- `--score` is checked after the panel's file, and only the first mistake is reported. Its POINTS is
  read as the other options' numbers are, so `7.5000` is 7.5 and `1e1` is 10.
