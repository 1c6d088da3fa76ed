# Blinded Experiment Readout

This HTTP service keeps a marketing experiment honest. When an agency tests its own page design,
it's tempting to keep adjusting the analysis until that design wins. Here the agency seals its plan
before any data comes in, and cleans the data without being told who saw which version. When the
site's owner closes the test, the service unmasks the versions, runs the plan and issues a verdict.
It also says how large each gain or loss could be.

## The words that it uses
- A **test**, or experiment, compares two or more **versions** of something, such as a page. The
  first version is the **control**, and each of the others is a **challenger**.
- The **client** is the member who creates a test, usually the site's owner. They upload the
  **exposures**, which say which version each visitor saw, and they close the test.
- An **analyst** is a member whom the client names to do the analysis, usually at the agency.
  Analysts seal the plan and upload the **results**, which say what each visitor did. They clean the
  data by flagging visitors who shouldn't count, such as bots.
- The **plan** says what is measured, who is excluded and what it takes to win. Its **primary**
  measure picks the winner. A **guardrail** is another measure, such as refunds, on which a
  challenger mustn't do harm if it's to win.
- A version's **weight** sets its share of the traffic. In an **even split** all of the weights are
  equal, and any other split is **uneven**. The **traffic check** asks whether the visitors were
  really split that way. A **crossover** is a visitor who saw several versions.
- A **code** is six random letters that stand for a version in the **report**. The **readout** is
  what closing issues, and it has the verdict and the key to the codes.

## Running it
    stet build    # writes tmp/main
    tmp/main      # serves http://127.0.0.1:8080, and keeps its data in data/

`HOST`, `PORT` and `DATA` change those, and `HOSTS` lists the names that it answers to.

**If you host it, let only your own clients and agencies reach it,** as by a private network or a
proxy that checks who is calling. Anyone who can reach it can sign up, and name other members as
analysts without asking them. Quotas are for each account, so a few accounts can fill the server's
memory.

## A test from start to verdict
Start the server, and paste these steps into a second terminal. They need curl 7.82 or later, and
jq. Each step is followed by what it prints. To run them again, start the server with an empty
`DATA` folder, since the two names will be taken.

First Cleo and Ana sign up. Cleo creates the test, which makes her its client, and names Ana as its
analyst.

```sh
api=http://127.0.0.1:8080
sign_up() { curl -sS "$api/join" --json '{"name": "'"$1"'", "password": "a long password"}'; }
get() { curl -sS -H "Authorization: Bearer $1" "$api$2"; }
post() { curl -sS -H "Authorization: Bearer $1" "$api$2" --json "${3:-null}"; }
client=$(sign_up cleo | jq -r .token) analyst=$(sign_up ana | jq -r .token)

test=/experiments/$(post $client /experiments '{"title": "Checkout page", "analysts": ["ana"],
  "versions": [{"name": "current", "weight": 1}, {"name": "redesign", "weight": 1}]}' | jq -r .id)
get $analyst $test | jq -c '{stage, client, analysts}'
```
```text
{"stage":"planning","client":"cleo","analysts":["ana"]}
```

Ana seals the plan. To win, the redesign has to raise the share of visitors who buy by at least two
points, and show that spending for each visitor falls by 0.50 at most.

```sh
post $analyst $test/plan '{
  "measures": [{"name": "bought", "kind": "rate", "purpose": "primary"},
               {"name": "spent", "kind": "amount", "purpose": "guardrail", "max_loss": 0.5}],
  "exclusions": [{"type": "flag", "reason": "bot"},
                 {"type": "outside", "reason": "bulk_order", "measure": "spent", "max": 500}],
  "thresholds": {"alpha": 0.05, "min_gain": 0.02}}' | jq -c '{sealed_by}'
```
```text
{"sealed_by":"ana"}
```

Cleo uploads who saw what, and Ana uploads what each visitor did. The service joins the two by the
visitor's id. In this made-up data, 10% of the control's visitors buy, and 20% of the redesign's.
Cleo's report then says that the test needs no more visitors.

```sh
post $client $test/exposures "$(jq -nc '{exposures: [range(1000) |
  {visitor: "v\(.)", version: (if . % 2 == 0 then "current" else "redesign" end)}]}')" | jq -c .
post $analyst $test/results "$(jq -nc '{results: [range(1000) |
  (if . % 20 | IN(0, 1, 3) then 1 else 0 end) as $bought |
  {visitor: "v\(.)", values: {bought: $bought, spent: (30 * $bought)}}]}')" | jq -c .
get $client $test/report | jq -c '{visitors_needed}'
```
```text
{"received":1000}
{"received":1000}
{"visitors_needed":0}
```

Ana flags two bots and finishes, which freezes the data. Her report now has a group for each
version, but only under its code. Your codes will differ from these.

```sh
post $analyst $test/flags '{"flags": [{"visitor": "v6", "reason": "bot"},
                                      {"visitor": "v7", "reason": "bot"}]}' | jq -c .
post $analyst $test/finish | jq -c '{stage}'
get $analyst $test/report | jq -c '.groups[]'
```
```text
{"received":2}
{"stage":"cleaned"}
{"code":"FNDNFR","assigned":500,"counted":499}
{"code":"TVBSQX","assigned":500,"counted":499}
```

Cleo closes the test, and the redesign wins. The readout says that it gained about 10 points on
`bought`, and that the true gain is probably between 5 and 15.

```sh
post $client $test/close | jq -c .verdict
get $analyst $test/readout |
  jq -c '.standings[], (.findings.comparisons[] | {measure, gain, interval})'
```
```text
{"outcome":"winner","version":"redesign"}
{"version":"redesign","standing":"qualified","guardrails_missed":[]}
{"measure":"bought","gain":0.1002,"interval":{"low":0.049731,"high":0.150637}}
{"measure":"spent","gain":3.006012,"interval":{"low":1.495748,"high":4.516276}}
```

Either of them can add more analyses afterward. Those are labeled, and can't change the verdict.

```sh
post $analyst $test/analyses '{"title": "With the bots", "measures": ["spent"], "exclusions": []}' |
  jq -c '{"label": .label, "counted": .findings.visitors.counted}'
```
```text
{"label":"exploratory","counted":1000}
```

## Routes
`POST /join` and `POST /login` take a name and a password, and return a token, which `POST /logout`
ends. `POST /experiments` creates a test with its caller as the client, and `GET /experiments` lists
the caller's tests. The other routes are under `/experiments/:id`. A test's stage goes from
`planning` to `collecting`, `cleaned` and `closed`.

| Route | Who | Stage | What it does |
|-|-|-|-|
| `GET` | either | any | Shows the versions, the people and the stage |
| `PUT /analysts` | client | any | Replaces the analysts: `{"analysts": ["ana"]}` |
| `POST /plan` | analyst | planning | Seals the plan |
| `GET /plan` | either | from collecting | Shows it, with who sealed it and when |
| `POST /exposures` | client | collecting | Records the versions that visitors saw |
| `POST /results` | analyst | collecting | Records each visitor's value of every measure, or corrects them |
| `POST /flags` | analyst | collecting | Flags visitors with a sealed reason. A `null` reason lifts a flag |
| `GET /visitors` | either | from collecting | Lists each visitor as counted or with their reason, and once closed their version |
| `GET /report` | either | from collecting | Shows the counts, and the checks, `visitors_needed` and each code's figures as below |
| `POST /finish` | analyst | collecting | Ends the cleaning, and freezes the data, unless too many results are missing |
| `POST /reopen` | client | cleaned | Goes back to collecting |
| `POST /close` | client | cleaned | Unmasks the versions, and issues the readout |
| `GET /readout` | either | closed | Shows the verdict, the standings, the key to the codes and the findings |
| `POST /analyses` | either | closed | Adds an exploratory analysis. `exclusions` and `alpha` default to the sealed ones |
| `GET /analyses` | either | any | Lists those |

A name can't be an email address, since the service can't confirm one and a client would trust it.
So `POST /join` refuses a name that has an `@` but doesn't begin with one.

A list takes `?limit=`, which is 1 to 1,000 and defaults to 100. For the next page, pass the last
one's `next` as `?from=`. A `?from=` that can't be read gets the first page.

An outsider gets 404, the wrong role 403, and the wrong stage 409, each with `{"error", "message"}`.
A write may carry an `idempotency-key` header, so that it's safe to send again.

## The report
Every report has `visitors`, which counts them by reason, and the `crossover` check. No report names
a version or compares two of them, even after closing. The rest depends on who asks, and when.

| Who | In an even split | In an uneven split |
|-|-|-|
| An analyst, while it's `collecting` | Nothing more | Nothing more |
| An analyst, while it's `cleaned` | Every check, `visitors_needed`, and `groups`, with each `code` and its `assigned` and `counted` | Nothing more |
| An analyst, once it's `closed` | The same as the client | `visitors_needed` |
| The client | Every check, `visitors_needed`, and `groups`, with each code's `means` too | Whether `assigned_split` passed, and `visitors_needed` |

So until the test is closed, the analysts see the codes only while the data is frozen. If that last
look shows that something is broken, they can ask the client to reopen the test, which hides the
codes again. An uneven split shows no codes, since the size of a group would name its version.

### How many more visitors
`min_visitors` is for each version, so a 90/10 test can have 900 counted visitors and still be
short. `visitors_needed` is the fewest further counted visitors that would bring every version up to
it, if they were shared out exactly by the weights. For each version that's short, multiply the
visitors that it lacks by the sum of the weights, divide by its own weight, and round up. The answer
is the largest of those, or 0 if none is short. With weights of 9 and 1, and 450 and 50 counted,
it's 500.
- Only counted visitors are taken off, so it rises when an exclusion leaves a version shorter. Real
  traffic won't split exactly, so read it again before you stop.
- A number above a billion is shown as 1000000000.
- You can finish and close while it's above 0, but then there's no winner. At 0 the verdict won't be
  `too_few_visitors`. It says nothing of the other checks.

**Reaching `min_visitors` doesn't mean that there's enough data to find a difference.** It's only
the plan's floor. A small gain or a rare event can take many times as many visitors, so a test that
needs no more can still be `inconclusive`.

**The number is for the client to watch while collecting.** An analyst who had it then could flag a
visitor, see whether it rose, and so learn which version they saw. So the client should tell the
analysts when to finish, and not pass the number on. Cleaning can leave a version short again, so
check it once more before closing, and reopen the test if it's above 0.

## The plan
A measure's `kind` is `rate` (0 or 1) or `amount`, and `better` is `higher`, the default, or
`lower`. Its `purpose` is `primary` (exactly one), `guardrail`, or `recorded`, which isn't tested
and is there for exclusions and later analyses.

A guardrail may have a `max_loss`, which is the largest loss in its mean that you'd accept. It's
above 0 and at most a billion, with up to 6 places. For a rate it's below 1, as 0.02 is two points.
- **With a `max_loss`,** a challenger clears the guardrail just if it has an interval there whose
  `low` is at least −`max_loss`. So too little data blocks it, and a significant loss within the cap
  doesn't. An amount that varies within neither version has no interval, so it always blocks.
- **Without one,** a challenger clears it unless it's significantly worse. So it can pass for lack
  of data, even with a loss that matters to you.

A visitor is excluded for the first reason that applies: `no_exposure`, `saw_several_versions`,
`no_result`, and then the plan's exclusions in their order. So upload a result for every visitor,
including those who bought nothing.

`finish` gets 409 `missing_results` while more than a fifth of the visitors who saw just one version
have no result, flagged or not. The message says how many are missing, and the test stays
`collecting`.

| Threshold | Default | Meaning |
|-|-|-|
| `alpha` | 0.05 | The significance level, for all of the comparisons together. At most 0.2 |
| `min_gain` | 0 | The smallest winning gain in the primary measure's mean. For a rate it's below 1, as 0.02 is two points |
| `traffic_alpha` | 0.001 | The traffic check fails at or below this p-value |
| `max_crossover` | 0.01 | The largest share of exposed visitors who may have seen several versions. At most 0.2 |
| `min_visitors` | 100 | The fewest counted visitors that each version needs |

A later analysis decides nothing, so its `alpha` may be anything above 0 and below 1.

The traffic check is a chi-square test against the planned weights, both before and after the
exclusions. Each version is compared with the control on each tested measure, two-sided, by Fisher's
exact test for a rate. An amount gets both Welch's t-test and the pooled one, and the larger p-value
counts. Holm's correction then allows for there being several comparisons, and a comparison is
significant if it still passes `alpha`. The verdict is the first of these that applies:

1. `failed_traffic_check`, `too_many_crossovers` or `too_few_visitors`.
2. `winner`: a version is significantly better on the primary measure, by at least `min_gain`, and
   clears every guardrail. Among several the largest gain wins, or it's a `tie`.
3. `winner`, for the control, if it's significantly better than every other version on the primary
   measure, each time by at least `min_gain`. Guardrails don't count here, so the control can win
   though it's significantly worse on one.
4. `inconclusive`.

## The readout
**Intervals.** Each comparison, in a readout or a later analysis, has a `gain` over the control,
which is negative for a loss, and an `interval` from `low` to `high` that says how large the true
gain could be. A narrow one around 0 means "no better", and a wide one "too little data".
- It's two-sided, at a confidence of 1 − `alpha`/k, where k is the number of comparisons in those
  findings. A later analysis uses its own `alpha` and k.
- A rate's is Newcombe's, from the two Wilson score intervals. An amount's is the wider of Welch's t
  interval and the pooled one, and there's none if it varies within neither version.
- Its ends are rounded outward to 6 places, and go no further from 0 than 1 for a rate, or two
  billion for an amount.
- It agrees with `significant`. If the formula would put a significant comparison on both sides of
  0, or leave 0 out of one that isn't significant, that end is moved to 0.

**Intervals are approximate.** They can miss the true gain more often than their confidence says,
most of all with few visitors, rare events, or an amount with a few very large values.

**Standings.** The readout's `standings` has a line for each challenger, in the versions' order:

    {"version": "redesign", "standing": "blocked", "guardrails_missed": ["spent"]}

`guardrails_missed` always names the guardrails that it didn't clear, and `standing` is the first of
these that applies:

1. `qualified`: significantly better on the primary measure, by at least `min_gain`, with every
   guardrail cleared. The winner or the tie comes from these, if there are any.
2. `blocked`: the same, but with a guardrail missed.
3. `ruled_out`: significantly worse on the primary measure, or with a `high` there that's below
   `min_gain`.
4. `undecided`: the data doesn't say.

There are no `standings` if the verdict is `failed_traffic_check`, `too_many_crossovers` or
`too_few_visitors`, or in a later analysis.

## What can spoil a verdict
### Keep the analysts blind
An analyst who knows who saw which version can pick the winner by flagging visitors. With 100 buyers
in 1,000 on each side, flagging 35 of the control's is enough. The service masks only what it says
itself. It can't stop an analyst from learning a visitor's version elsewhere, as by visiting the
site, and it can't tell that two accounts are one person.

**Reopen a test only for a good reason.** In an even split, the analysts can see each code's two
counts every time that they finish. How those move from one look to the next can tell them which
code a flagged visitor is under, and they can then clean so that one code wins. The test's
`times_reopened` counts how often it was reopened.

**Don't pass on the client's report.** In an even split, it has each code's means at every stage.

**Don't upload one version at a time.** The analysts can list the visitors after each batch, so a
batch with only one version tells them who saw it. Mix the versions in every batch.

**Don't reuse a closed test's exposures with the same analysts.** Experiments may share visitors, as
tests on one site do. But a closed test's list names each visitor's version, so if you send the same
exposures to another, as after a mistake in the plan, those analysts are no longer blind.

### The client is trusted
**Don't stop when the means look good.** The client's report has them while the test is collecting,
but the plan's `alpha` only allows for one look, at the end. Stopping once they looked good gave
identical pages a winner in 23 runs of 100. Decide beforehand how long to collect, and keep to that.

**The client isn't blind, and can steer the verdict.** They know each visitor's version and can read
their result. Recording a few of one version's buyers as having seen both excludes those buyers,
which can make a winner without failing the crossover check.

**The client can hide a verdict from the analysts,** by replacing them, even after closing.

### Read the plan before you send any exposures
The client isn't asked to accept the plan, and each of these gets past every check.
- A very small `traffic_alpha` lets a bad split pass. At 0.000001, an even split of 1,105 visitors
  to 895 can have a winner.
- An `outside` exclusion on the primary measure can reverse the verdict, if it removes one version's
  largest orders.
- Each extra guardrail makes every comparison harder to call significant. So guardrails that are
  always 0 can hide a real loss on one that has no `max_loss`.
- A low `min_visitors` lets a tiny version win too often on an amount, whose p-value is approximate.
  It can be too small if a version has under ten visitors. In an uneven split, it errs on the large
  side when the smaller group varies less.

### What a verdict doesn't show
- A rare, large loss can get past a `max_loss`, because the visitors so far may not include one. A
  challenger whose true loss was twice the cap, all from one visitor in 500, won 31 runs of 100 with
  500 visitors a side.
- `blocked` doesn't always mean harm. A guardrail with a `max_loss` on an amount blocks a challenger
  if that amount never varies, as when neither version has any refunds.
- The control can win while it does worse on a guardrail.
- Challengers are compared only with the control. A winner among several had the largest gain, but
  wasn't shown to beat the others.
- Up to a fifth of the results may be missing, and the verdict leaves those visitors out.
- A second flag replaces a visitor's first without warning. Lifting it leaves them counted, even if
  the first said that they were a bot.

## Data from earlier releases
This release opens the data of earlier ones, and leaves what they accepted as it was.
- A plan keeps its thresholds, even if its `alpha`, `max_crossover` or `min_gain` would now be
  refused, and its test closes by them.
- A test that was finished with over a fifth of its results missing still closes. If it's reopened,
  it needs those results before it can be finished again.
- A readout or an analysis is returned as it was saved, so it may have no `effect`, `interval` or
  `standings`. A new analysis of the same test has intervals.
- A report is worked out when it's asked for, so an older test's follows the table above.
- A member whose name is an email address keeps their account and can be a client, but needs another
  account to be an analyst.

All of that is only tested. `slow/upgrade.py` and `slow/upgrade_refusals.py` each start this server
on the data of an earlier release, and say which commit to build for it.

## What's proved, and what's tested
The proofs take the store and sign-in on trust, and say nothing of a call that panics or of how long
one takes. Those about replies cover the code that works a reply out. That each route hands it the
right caller and experiment, and sends its answer as JSON, is only tested. No route skips a proof.

### The plan is locked
- **Proved:** No route changes a sealed plan, the versions, their weights or their codes, or saves a
  visitor outside the collecting stage. A test changes stage only by the moves above, each by its
  own role, and never starts collecting without a plan. These are also checked on every change.
- **Proved, and checked on every change:** No route seals a plan whose `alpha` or `max_crossover` is
  above 0.2, or whose primary measure is a rate with a `min_gain` of 1 or more.
- **Only tested:** That such a plan gets 400, as does a bad `max_loss`, and that any other is
  sealed just as it was sent.
- **Proved:** Every readout that's saved has the sealed plan's reasons, comparisons and thresholds,
  and the verdict and standings that its findings call for.
- **Checked on closing:** The findings were made from the stored plan and versions, they cover every
  stored visitor, and the test wasn't reopened while they were worked out. The proofs about readouts
  rely on that check.

### The versions are masked
These proofs are about one reply at a time. They don't stop an analyst from using what they saw
before a reopening, or learned in any of the other ways that are listed above.
- **Proved:** A readout is returned, and a later analysis run, only for a closed test. Until then, a
  visitor's line is the same whichever one version they saw, and whatever the codes are. After
  that, it names the version that they saw.
- **Proved:** While a test is collecting, an analyst's report or its refusal is the same whichever
  one version each visitor saw, in any split.
- **Proved:** In an even split, an analyst's report has the codes just while the data is frozen, and
  the client's always has them. Neither says which version is behind a code: each is the same if any
  two versions trade their codes and their visitors.
- **Proved:** Until a test is closed, an analyst's report or its refusal depends on who saw which
  version only through each code's two counts. A code has its means just in the client's report, or
  once the test is closed.
- **Proved:** In an uneven split, the report is the same whichever one version each visitor saw,
  with two exceptions. The client alone is told whether `assigned_split` passes. And
  `visitors_needed` goes to the client, and to an analyst once the test is closed.
- **Only tested:** That the codes are random, so that a code doesn't itself give its version away.
- **Only tested:** That no other reply gives a version away, including the list's order and pages,
  and the receipts and refusals of writes. The tests swap the versions behind the codes, or move
  single visitors between versions, and compare the replies.

### Each visitor counts once
- **Proved:** A visitor's line has the first reason that applies, or says that they're counted if
  none does. The report's number for each reason is the number of stored visitors whose line would
  have it, and so is the number counted. The same goes for the findings that closing works out.
- **Proved, and checked on every change:** No visitor is removed, no exposure is withdrawn, and a
  result isn't changed without being marked. Only the client changes what a visitor saw, and only an
  analyst their result or flag.
- **Only tested:** That every row of an upload is stored as it was sent, and that the list's pages
  have each visitor once, with their own values.

### Bad traffic has no winner
- **Proved:** No readout names a winner if either split check failed, or the crossover check, or a
  version has too few visitors. In the report, and in the findings that closing works out, each
  check is given the stored visitors' counts, and passes or fails by its own sealed threshold.
- **Only tested:** The chi-square p-value that's worked out from those counts and the weights.

### Most results have to be in
- **Proved:** No route finishes a test while more than a fifth of the visitors who saw just one
  version have no result. Otherwise, nothing in its data stops an analyst from finishing it.
- **Only tested:** The refusal's status and message.

### `visitors_needed` agrees with closing
- **Proved:** A report has `visitors_needed` just as the table above says. It's the fewest that
  would bring each version's stored, counted visitors up to the sealed `min_visitors`, or a billion
  if that's fewer.
- **Proved:** So long as the data doesn't change, closing never gives `too_few_visitors` after a
  report of 0, and never names a winner after a report above 0.
- **Only tested:** That a test which is short can still be finished and closed.

### Winners meet the plan
The proofs show that the right decision is made from the p-values and the intervals. That those
numbers are right is only tested.
- **Proved:** Each challenger is compared with the control on each primary or guardrail measure,
  once every version has two counted visitors. Each gain is the difference of the counted visitors'
  means, cut to 6 places, and whether it's better or worse goes by the exact means. A comparison is
  significant exactly when Holm's procedure accepts it at the sealed `alpha`.
- **Proved:** The verdict is the one in the list above, including a tie and the control's win. So a
  challenger needs a significant gain of at least `min_gain`, and no significant loss on a guardrail
  that has no `max_loss`. The control needs every challenger to have lost by `min_gain` on the
  primary measure.
- **Proved:** No challenger wins unless, on each guardrail with a `max_loss`, it has an interval
  that rules out a larger loss. Nor was its measured loss there any larger.
- **Proved:** Unless a check failed, a new readout has each challenger's standing and missed
  guardrails as above. A winning challenger is `qualified`, and none is if it's `inconclusive`.
- **Proved:** Every interval, in a new readout or analysis, contains its gain. It never crosses 0 if
  the comparison is significant, and always includes 0 if it isn't.
- **Only tested:** Which comparisons get an interval, and how wide it is: the formulas, the
  confidence, the rounding and the limits. They're tested against mpmath, and by how often an
  interval misses the true gain.
- **Only tested:** The p-values, against mpmath and by how often alike versions differ
  significantly, and the means and adjusted p-values that are shown.

### The verdict is final
- **Proved, and checked on every change:** No route changes a readout, or the visitors of a closed
  test, or closes one without its readout. An analysis is added only after closing. Its type has no
  verdict and no other label.
- **Proved:** A later analysis is worked out from the stored visitors, with its own exclusions and
  `alpha`, or else the sealed ones.
- **Only tested:** Closing during a race, a crash or a disk fault.

### Outsiders are kept out
- **Proved:** Anyone outside an experiment's team is refused when they ask for it, or for its plan,
  visitors, report, readout or analyses. Only the team changes it, and only its client changes its
  analysts.
- **Proved:** A report, a new readout and a later analysis count only that experiment's visitors.
- **Only tested:** That the other replies have nothing from anyone else's experiments, including the
  lists of experiments, visitors and analyses.
- **Only tested:** Which status each refusal has, and that valid writes are accepted.
- **Only tested:** That sign-up refuses an email address, and that any name it accepts can be named
  as an analyst.

### The built server
These are only tested. `test/readme_example.py` runs the example above, and `test/largest.py` takes
the widest experiment through the built server. `slow/million.sh` does that with a million visitors,
where a report or a close takes up to 0.6 s. A `finish` then takes about 0.2 s, and other writes
wait for it. `slow/one_client.py` checks that all the experiments, readouts and analyses that one
client may have fit in a 1 GB server.
