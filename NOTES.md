# Notes

## Open questions about the spec
- **Should the client have to accept the plan?** Today they can only read it.
- **Who may sign up, and who may be named as an analyst?** Today anyone, without their consent. So
  quotas hold for an account and not a person, and a few accounts can fill the server's memory. A
  stranger can also add experiments to a member's list.
- **Should a client be able to delete an experiment?** Today nothing is deleted, so their quotas are
  for life, and their analysts' uploads and analyses use them up too.
- **Who tells the service which version a visitor saw?** The spec has analysts upload the results,
  but an analyst whose file names the versions is never blind. So the client uploads who saw what,
  the analysts upload what each visitor did, and the service joins the two by the visitor's id.
- **May the client close a test that the analysts are still cleaning?** No. An analyst first says
  that the cleaning is finished, which freezes the data.
- **What do the analysts see of an uneven split?** With 90/10, the size of a code's group would name
  its version. So such a test shows nothing by code until it's closed. Nor do they see the traffic
  check, whose change after a small batch would say who in it saw which version. The client is told
  whether it passes, as an early warning.
- **Is the check for visitors who saw several versions part of "the traffic check"?** It's reported
  separately, and failing either one rules out a winner.
- **Should a guardrail be able to stop the control from winning?** Today it can't. Guardrails rule
  out only a challenger, since keeping the control changes nothing.
- **How far does the masking go?** It covers what the service says. It can't stop an analyst who
  learns a visitor's version elsewhere, as by visiting the site, from flagging that visitor. Nor can
  it hide a client's uploading one version at a time, or tell that two accounts are one person. The
  client has the exposures, so they can work the key out.

## Rules that must always hold
1. Our plan is sealed before any data comes in, and nobody can change it afterward.
2. The service doesn't say which version is which until the analysts have finished and the client
   has closed the test.
3. Every visitor is counted once, or excluded for one recorded reason.
4. A test that fails the traffic check never declares a winner.
5. A version wins only by the sealed thresholds, after Holm's correction.
6. Nothing that's done after unmasking alters the verdict, and any later analysis is labeled
   exploratory.
7. Only a test's client and its analysts can see it or change it.
8. Only the client says what a visitor saw, and only the analysts what they did.
9. While the analysts can change the data, nothing that the service tells them depends on which one
   version any visitor saw.
10. No newly sealed plan has an `alpha` or a `max_crossover` above 0.2.

## Other rules
- An analyst who is replaced loses access at once. If they then repeat an earlier write's
  `idempotency-key`, in any experiment, they get 409 `already_done` in place of the first reply.
- Nothing is deleted: no account, experiment, visitor or analysis. An exposure can't be withdrawn,
  so a mistake in one, or in a sealed plan, takes a new experiment.
- A batch is saved whole or not at all, and sending it again changes nothing. A batch of results or
  flags that names a visitor twice is refused. Visitors' ids are compared exactly.
- A result has every measure of the plan, and no others. A different result replaces the earlier
  one, keeps the visitor's flag, and marks them as `corrected`. Reports say how many are.
- A visitor has at most one flag, and has to be uploaded before they're flagged.
- An `outside` exclusion keeps a value that equals its `min` or its `max`.
- Values are exact, with at most 6 decimal places, and within a billion of zero. Others are refused.
  Means and gains are cut to 6 places, and p-values are rounded up to 9. Versions whose gains agree
  to 6 places tie.
- A comparison's `effect` is `better`, `worse` or `same` by the exact means, so a significant loss
  trips a guardrail however small it is. Findings that an earlier release saved have no `effect`.
- A comparison is significant if its adjusted p-value is at most `alpha`. Fisher's test doubles its
  one-sided tail. An amount that doesn't vary within either version gets Fisher's test too.
- An amount's p-value is approximate. It can be too small if a version has under ten visitors. In an
  uneven split it errs on the large side when the smaller group varies less.
- Nothing is compared unless every version has two counted visitors, so `min_visitors` is at least 2.
- Versions are compared only with the control. So a winner among several had the largest gain, but
  wasn't shown to beat the others.
- The masked report has no comparisons, and stays masked after closing.
- Closing a closed test returns the same readout.
- An exploratory analysis may test any measure in the plan, and use only the flags in it. Holm's
  correction is applied within that one analysis.
- The limits: 20 versions, 20 measures, 50 exclusions, 50 analysts, 200 analyses and 1,000,000
  visitors for an experiment; 1,000 experiments, 3,000 analyses and 5,000,000 visitors for a client;
  10,000 rows and 24 MiB for a batch; 64 bytes for a name, 128 for a visitor's id and 200 for a
  title.
