# Reviews

## 2027-01-07, at 1c704e2
One small bug was found, in a refusal. No wrong verdict or number, lost data or panic was seen.

### What was tried
All of it was on the built server.
- 400 random experiments against a separate model in mpmath, with ties, uneven splits and extreme
  values. The means, checks, `visitors_needed`, and 1,109 p-values and intervals agreed.
- Odd numbers, names, ids and cursors; repeated and misspelled fields; strangers and wrong roles;
  repeated writes; and README.md's example.
- A million visitors with 20 measures and 50 exclusions: a kill during six uploads at once, 40
  reports at once, a close racing a reopening, four closes at once, and a restart. A second server
  on the same data, and one whose file was cut short, each refused to start.
- The pages of 200 of the widest analyses, and 30,000 closes under new keys on a 1 GB server.

### Bug
**An analyst who tries to add a colleague is told that they're the client.** `cleo` creates a test
with the analyst `ana`, who sends `PUT /experiments/:id/analysts` with
`{"analysts": ["ana", "otto"]}`. Both are members.
- **The right answer** is 403 `not_client`. README.md says that the wrong role gets 403, and the
  list would be accepted from the client.
- **The program** gives 400, "analysts[0]: a client can't be their own analyst". An outsider who
  names themselves gets that too, where README.md says 404. Nothing is changed or disclosed.

### Gaps for the owner to decide
The docs allow or name each of these, and each was seen to do harm. The worst are first.

1. **One reopening lets an analyst force a winner.** README.md says that they may have seen each
   code's totals, but those can give away each visitor's code. Seal seven `recorded` amounts. Give
   each of 200 buyers, among 2,000 visitors, their own power of two in one of them, and 0 elsewhere.
   Finish, and multiply a code's means by its count: the bits name its buyers. After a reopening,
   flag 35 of one code's buyers. Identical versions got a winner in 20 runs of 20 (the challenger in
   13, as the key stays hidden), with every check passed and `corrected` at 0. README.md advises
   reopening whenever `visitors_needed` is above 0, which an analyst can bring about by flagging.
2. **An analyst who learns the versions can pick the winner.** With 100 buyers in 1,000 on each
   side, flagging 35 of the control's made the challenger win. The analyst learned who they were
   from the list of visitors: once when the client uploaded one version before the other, which
   only NOTES.md warns of, and once from a closed test with the same exposures.
3. **So can the client,** who sees each visitor's result and knows their version. With 40 buyers in
   1,000 on each side, recording 20 of the control's buyers as seeing both versions made the
   challenger win. That's within the default `max_crossover`.
4. **An analyst can use up a client's quota for life.** In about 30 seconds, one uploaded a million
   results for made-up visitors to each of five tests. That client's first exposure in a new test,
   with another agency, then got 409 `over_quota`. Nothing can be deleted.
5. **A spotless guardrail blocks a challenger that a worse one lets win.** With 10,000 visitors a
   side, twice the sales, and a `max_loss` of 1 on refunds, no refunds at all gave `inconclusive`
   and `blocked`. Adding one refund of 50 to the challenger made it the `winner`.
6. **A tiny version wins too often on an amount.** With weights of 99 and 1, `min_visitors` of 2,
   200 visitors, and 30% spending 30 in both versions, the challenger won 35 runs of 400. At an
   `alpha` of 0.05, it should win about 10.
7. **An analyst can seal a weak traffic check,** and the client needn't accept the plan. An even
   split of 1,105 to 895 fails by default, but had a winner with a `traffic_alpha` of 0.000001.
8. **The control can win while it fails a guardrail.** It won with every one of its visitors having
   the bad outcome on a capped guardrail, and none of the challenger's.
9. **A stranger can spoil a member's retries.** After `otto` named `ana` as an analyst and replaced
   her, her repeat of an upload to another client's test got 409 `already_done`, and not its first
   reply. The upload itself was kept.

NOTES.md's open question stands: an analyst isn't told `visitors_needed` while collecting.

## 2027-01-07, at 8ba536b
This one looked where the review above didn't. It found one bug, which keeps some members from being
analysts, and saw no wrong number, lost data or panic. The code hasn't changed since that review, so
its bug and its gaps still stand.

### What was tried
All of it was on the built server.
- Members' names with accents, capitals, spaces and signs; a token after a logout and a restart; and
  one idempotency key used across experiments, bodies and callers, and after a reopening.
- Upgrades from 059c6fc, 4db55d6 and e7b3bc7, each alone and all in turn, with tests at every stage.
  Plans, visitors, readouts, analyses, cursors and keys were kept, and every open test closed. Going
  back refused to start, and left the data as it was.
- A limit on the data file's size, a server out of memory, data reached through a link, files
  replaced while in use, and a flipped byte. A write that couldn't be saved was refused, and the
  damaged file stopped the server from starting.
- A million visitors with random ids, all flagged and then unflagged. The pages had each visitor
  once, and at that size 25 p-values and the 19 intervals for amounts agreed with mpmath. Closing
  took 6 s while 100 callers read the report, and a restart took 11 s.
- 24 callers uploading at once, three to each visitor, and 32 racing for the quota of analyses.
- Whether a page's length gives a version away. It didn't.

### Bug
**A member who signs up with an email address can never be an analyst.** Send `POST /join` with
`{"name": "ana@agency.example", "password": "a long password"}`. It gets 200, and she can log in and
create experiments of her own. Then `cleo` sends `POST /experiments` with
`{"title": "t", "versions": [{"name": "a"}, {"name": "b"}], "analysts": ["ana@agency.example"]}`.
- **The right answer** is 201, with her as the analyst. README.md says that anyone can "name any
  member as an analyst", and neither it nor NOTES.md rules out such a name.
- **The program** gives 400, "analysts[0]: isn't a member's name", though signing up under that name
  again gets 409 `taken`. `PUT /experiments/:id/analysts` refuses such a name too, and so does a
  restarted server. `ana@agency` and `ana@` fail as well, but `@ana` and `ana.lee` work. Her only way
  in is a second account, and nothing tells her or the client so.

### Gaps for the owner to decide
The docs allow or name each of these, and each was seen to do harm. The worst are first.

1. **Any share of the results may be missing.** With 10,000 visitors a side, only the buyers'
   spending was uploaded: 260 buyers at about 50, and the challenger's 200 at about 55. The
   challenger won with every check passed, though it took 10,991 to the control's 12,986, and 98% of
   the visitors were `no_result`. README.md asks for every result, but no check does.
2. **A client who stops when the report looks good gets false winners.** Their report has each
   code's means while collecting. With identical versions, the client looked after each 400 visitors,
   up to 20 times, and had the test finished once the gap looked significant. That named a winner in
   44 runs of 200, where an `alpha` of 0.05 allows about 10. The docs don't warn of it.
3. **Empty guardrails can hide a real loss.** With 1,000 visitors a side and twice the sales, 42
   refunds against 20 blocked the challenger on a guardrail with no `max_loss`. Sealing 18 more
   guardrails that were always 0 made it the winner, on the same data.
4. **A rare, large loss gets past `max_loss`.** With 500 visitors a side and a cap of 0.5, one in 500
   of the challenger's visitors cost 500, so its true loss was twice the cap. It won 31 runs of 100.
5. **An `outside` exclusion on the primary measure can reverse the verdict.** Each version had 300
   buyers in 5,000, who spent 100, except that half of the challenger's spent 600. With a `max` of
   500 the control won, with every check passed, though it took 30,000 to the challenger's 105,000.
6. **A client can hide a verdict from the agency.** NOTES.md forbids deleting so that a verdict can't
   be buried. But a client can replace the analysts of a closed test, who then get 404 for its
   readout, and no longer have it in their list.
7. **A second flag erases the first without warning.** 40 visitors were flagged `bot` and then
   `staff`. Lifting that flag left all 40 counted, with no sign that they had been bots.
8. **A rate's `min_gain` may be above 1,** though its `max_loss` may not. A plan that said 2, meaning
   two points, was sealed for good, and a rise from 10% to 50% was then `ruled_out`.

Two lines of NOTES.md say a little too much. Sending a batch again does change something if a
correction came in between, as it puts the old value back. And a replaced analyst who repeats the key
of a later analysis gets 404, and not 409 `already_done`.
