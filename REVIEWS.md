# Reviews

## 2027-01-06, at ab32020: no bug found

Tried on the built program, with pretend devices on real sockets:
- 600 random contests of 3 to 13 judges, with ties, reviews, `--drop`, `--difficulty` and scores by
  hand, against a separate model in exact fractions. The average, points, listed scores, exit code
  and number of requests all matched.
- Odd numbers and names in `--score`, odd URLs and deadlines, and a panel's file that's cut short,
  has its judges twice, or comes through a link or a pipe.
- Replies that are stale, doubled, huge, endless or not HTTP, a connection that dies silently, a
  request that's held for 64 s, a correction just before the deadline, and an https host that stalls.
- A signal during a review, an ignored SIGHUP, and output streams that are closed or full.
- 3,000 devices (1.1 s), 500 over https (0.7 s), and 20,000 scores by hand (0.6 s).

Not tried: a slow name server, and a device that takes over 2 s to accept a connection.

### For the owner to decide

README.md or NOTES.md names each of these, so they aren't counted as bugs. Each was seen, with
`--max-spread 1.5`, and could hurt a user. The worst is first.

1. **A card can't be entered for a review.** Of four judges, three send 1, 3 and 7. The fourth's
   device is down, and has `--score d=9`. In the review the three all send 7. It waits out the
   deadline, and ends with no result (exit 1). By default a panel of three or four can't finish any
   review while a device is down. A larger one waits and goes without that judge, which is what the
   ticket complains of. Should there be a way to enter a review's card?
2. **When one score remains, no disagreement brings a review.** Five judges send 0, 2, 5, 9 and 10,
   with `--drop 2`. The result is 5, with "Spread 0" and exit 0. It's the same for three judges who
   send 0, 5 and 10. Should such a result carry a warning?
3. **Ctrl-Z can lose a score that came in time.** Four judges send 6, 7, 7.5 and 8, and a fifth sends
   7 at 0.6 s of a 2 s round. The command is suspended from 0.3 s to 2.5 s. It gives 7.25 in place
   of 7.167, with exit 0, and says that the fifth "didn't answer in time". Should that run count as
   interrupted?
4. **A judge may never hear that a score was refused.** With `--max-score 10 --deadline 20s`, a
   device answers its first request with 65 at 10 s, and leaves its second unanswered. The next
   isn't due before the deadline, so no request carries `refused`, and the result goes without that
   judge. Should an off-scale score always bring a new request at once?
5. **A slip can vanish from the report.** A judge sends 65 at 1 s of an 8 s round, with
   `--max-score 10`, and the device then holds its requests for a correction that never comes. The
   report says only "didn't answer in time". Should it mention the refused score too?
6. **An invisible character lets one name be seated twice.** A panel with "a", and "a" followed by a
   zero-width joiner, is accepted. Both count, and they look alike in the result. Should they be
   taken for the same name?
7. **On a huge panel, silent devices can shut out the rest.** With a hard limit of 128 open files,
   100 silent devices keep five others from giving the scores that they have at 4 s of a 6 s round.
   There's no result, and standard error gives the cause. Should such a panel be refused at the
   start?
