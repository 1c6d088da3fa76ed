# Notes

## Open questions about the spec
- **Who tells the service which version a visitor saw?** The spec has analysts upload the results,
  but an analyst whose file names the versions is never blind. So the client uploads who saw what,
  the analysts upload what each visitor did, and the service joins the two by the visitor's id.
- **May the client close a test that the analysts are still cleaning?** No. An analyst first says
  that the cleaning is finished, which freezes the data.
- **What do the analysts see of an uneven split?** With 90/10, the size of a code's group would name
  its version. So such a test shows nothing by code until it's closed.
- **Is the check for visitors who saw several versions part of "the traffic check"?** It's reported
  separately, and failing either one rules out a winner.

## Rules that must always hold
1. Our plan is sealed before any data comes in, and nobody can change it afterward.
2. The service doesn't say which version is which until the analysts have finished and the client
   has closed the test.
3. Every visitor is counted once, or excluded for one recorded reason.
4. A test that fails the traffic check never declares a winner.
5. A version wins only by the sealed thresholds, after Holm's correction.
6. Nothing that's done after unmasking alters the verdict, and any later analysis is labeled
   exploratory.
7. Only a test's client and its analysts can see it or change it.
