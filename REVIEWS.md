# Reviews

## 2027-01-07, at 1c704e2
One small bug was found, in a refusal. No wrong verdict or number, lost data or panic was seen.

### What was tried
All of it was on the built server.
- 400 random experiments against a separate model in mpmath, with ties, uneven splits and extreme
  values. The means, checks, `visitors_needed`, and 1,109 p-values and intervals agreed.
- Odd numbers, names, ids and cursors; repeated and misspelled fields; strangers and wrong roles;
  repeated writes; and README.md's example.
- A million visitors with 20 measures and 50 exclusions: a kill during six uploads at once, 40
  reports at once, a close racing a reopening, four closes at once, and a restart. A second server
  on the same data, and one whose file was cut short, each refused to start.
- The pages of 200 of the widest analyses, and 30,000 closes under new keys on a 1 GB server.

### Bug
**An analyst who tries to add a colleague is told that they're the client.** `cleo` creates a test
with the analyst `ana`, who sends `PUT /experiments/:id/analysts` with
`{"analysts": ["ana", "otto"]}`. Both are members.
- **The right answer** is 403 `not_client`. README.md says that the wrong role gets 403, and the
  list would be accepted from the client.
- **The program** gives 400, "analysts[0]: a client can't be their own analyst". An outsider who
  names themselves gets that too, where README.md says 404. Nothing is changed or disclosed.

### Gaps for the owner to decide
The docs allow or name each of these, and each was seen to do harm. The worst are first.

1. **One reopening lets an analyst force a winner.** README.md says that they may have seen each
   code's totals, but those can give away each visitor's code. Seal seven `recorded` amounts. Give
   each of 200 buyers, among 2,000 visitors, their own power of two in one of them, and 0 elsewhere.
   Finish, and multiply a code's means by its count: the bits name its buyers. After a reopening,
   flag 35 of one code's buyers. Identical versions got a winner in 20 runs of 20 (the challenger in
   13, as the key stays hidden), with every check passed and `corrected` at 0. README.md advises
   reopening whenever `visitors_needed` is above 0, which an analyst can bring about by flagging.
2. **An analyst who learns the versions can pick the winner.** With 100 buyers in 1,000 on each
   side, flagging 35 of the control's made the challenger win. The analyst learned who they were
   from the list of visitors: once when the client uploaded one version before the other, which
   only NOTES.md warns of, and once from a closed test with the same exposures.
3. **So can the client,** who sees each visitor's result and knows their version. With 40 buyers in
   1,000 on each side, recording 20 of the control's buyers as seeing both versions made the
   challenger win. That's within the default `max_crossover`.
4. **An analyst can use up a client's quota for life.** In about 30 seconds, one uploaded a million
   results for made-up visitors to each of five tests. That client's first exposure in a new test,
   with another agency, then got 409 `over_quota`. Nothing can be deleted.
5. **A spotless guardrail blocks a challenger that a worse one lets win.** With 10,000 visitors a
   side, twice the sales, and a `max_loss` of 1 on refunds, no refunds at all gave `inconclusive`
   and `blocked`. Adding one refund of 50 to the challenger made it the `winner`.
6. **A tiny version wins too often on an amount.** With weights of 99 and 1, `min_visitors` of 2,
   200 visitors, and 30% spending 30 in both versions, the challenger won 35 runs of 400. At an
   `alpha` of 0.05, it should win about 10.
7. **An analyst can seal a weak traffic check,** and the client needn't accept the plan. An even
   split of 1,105 to 895 fails by default, but had a winner with a `traffic_alpha` of 0.000001.
8. **The control can win while it fails a guardrail.** It won with every one of its visitors having
   the bad outcome on a capped guardrail, and none of the challenger's.
9. **A stranger can spoil a member's retries.** After `otto` named `ana` as an analyst and replaced
   her, her repeat of an upload to another client's test got 409 `already_done`, and not its first
   reply. The upload itself was kept.

NOTES.md's open question stands: an analyst isn't told `visitors_needed` while collecting.
