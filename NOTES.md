# Notes

## Rules that must always hold
1. Our plan is sealed before any data comes in, and nobody can change it afterward.
2. The service doesn't say which version is which until the analysts have finished and the client
   has closed the test. Until then, what it tells the analysts depends on who saw which version only
   through each code's two counts, and while the test is collecting not at all.
3. Every visitor is counted once, or excluded for one recorded reason.
4. A test that fails the traffic check never declares a winner.
5. A version wins only by the sealed thresholds, after Holm's correction. A challenger also needs,
   on each guardrail with a `max_loss`, an interval that rules out a larger loss.
6. Nothing that's done after unmasking alters the verdict, and any later analysis is labeled
   exploratory.
7. Only a test's client and its analysts can see it or change it.
8. Only the client says what a visitor saw, and only the analysts what they did.
9. No newly sealed plan has an `alpha` or a `max_crossover` above 0.2, or a `min_gain` of 1 or more
   for a rate.
10. Every interval contains its gain. It never crosses 0 if the comparison is significant, and
    always includes 0 if it isn't.
11. So long as the data doesn't change, closing never gives `too_few_visitors` after a report whose
    `visitors_needed` is 0, and never names a winner after one where it's above 0.
12. No `finish` succeeds while more than a fifth of the visitors who saw just one version have no
    result.
13. Any name that sign-up accepts can be named as an analyst by another member.

## Other rules
- A member's name is the same in any capitals, and one who is named twice is an analyst once.
- Signing up with an email address gets the error `bad_name`. Naming one as an analyst gets the same
  400 whether or not a member has that name.
- An analyst who is replaced loses access at once. If they then repeat an earlier write's
  `idempotency-key`, in any experiment, they get 409 `already_done` in place of the first reply, or
  404 if it added an analysis to the one that they've left.
- No experiment can be deleted, and nor can an account, a visitor or an analysis. So quotas are for
  life, and an analyst's uploads count against the client's. An exposure can't be withdrawn, so a
  mistake in one, or in a sealed plan, takes a new experiment.
- `PUT /analysts` checks its caller before it reads the body. Other writes give 400 first for a body
  that's malformed or outside a fixed limit, except that a rate's `min_gain` of 1 or more is refused
  only after the caller and the stage are checked.
- A `max_loss` of `null` is the same as leaving it out.
- A batch is saved whole or not at all, and sending it again changes nothing, except that it undoes
  any correction that came in between. A batch of results or flags that names a visitor twice is
  refused. Visitors' ids are compared exactly.
- A result has every measure of the plan, and no others. A different result replaces the earlier
  one, keeps the visitor's flag, and marks them as `corrected`. Reports say how many are.
- A visitor has to be uploaded before they're flagged.
- An `outside` exclusion keeps a value that equals its `min` or its `max`.
- Values are exact, with at most 6 decimal places, and within a billion of zero. Others are refused.
  Means and gains are cut to 6 places, and p-values are rounded up to 9. Versions whose gains agree
  to 6 places tie.
- A comparison's `effect` is `better`, `worse` or `same` by the exact means, so a significant loss
  trips a guardrail with no `max_loss` however small it is.
- An interval is worked out around the exact difference of the means, and not the gain that's shown.
  It's rounded and held to its limits first, and then made to agree with `significant`. Guardrails
  and standings go by the interval that's shown.
- A comparison is significant if its adjusted p-value is at most `alpha`. Fisher's test doubles its
  one-sided tail. An amount that doesn't vary within either version gets Fisher's test too.
- `min_visitors` is at least 2, since nothing is compared unless every version has two counted
  visitors.
- Where `visitors_needed` or `means` is withheld, the field is left out. That goes by the role, the
  stage and the weights, and never by the data.
- Closing a closed test returns the same readout.
- An exploratory analysis may test any measure in the plan, and use only the flags in it. Holm's
  correction is applied within that one analysis.
- The limits: 20 versions, 20 measures, 50 exclusions, 50 analysts, 200 analyses and 1,000,000
  visitors for an experiment; 1,000 experiments, 3,000 analyses and 5,000,000 visitors for a client;
  10,000 rows and 24 MiB for a batch; 64 bytes for a name, 128 for a visitor's id and 200 for a
  title.
