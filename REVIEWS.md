# Reviews

## 2027-01-08, at 7e9efa3
I read the code, and ran the release build through the command and Go callers of my own. I drew over
a million small tables with known causes: shifts, shared rises, overlapping causes, rollouts, noise,
unlisted values, short lists, small budgets and a failing service. I also tried ties, odd names, the
largest options, a cancelled context, and 30,000 hosts nested in zones, which took under a second.
No report panicked or was slow, and consistent counts were never called inconsistent.

In the tables below, the last four columns are `requests_before,errors_before,requests_during,errors_during`.
The options are the defaults unless they're given.

### Bugs, worst first
**1. A region is blamed for a flaky part getting busier, and the finding is called fully checked.**
Call `Explain` on this table. List both regions and both versions, but only `web` for client and only
`/a` for endpoint, which is allowed ("The values needn't cover all of it").

    region,client,endpoint,version
    eu,web,/a,v2,1000000,1000,1000000,1000
    eu,web,/z,v2,1000000,1000,1000000,1000
    eu,bot,/a,v2,1000000,1000,1000000,1000
    eu,bot,/z,v2,100000,5000,100000,5000
    eu,bot,/z,v3,0,0,100000,5000
    us,web,/a,v2,1000000,1000,1000000,1000

- Right: no finding (SPEC.md, and rule 3). No rate changed, and nothing moved between regions. eu's bots
  on /z doubled, and fail 5% of the time on both versions, as before. NOTES.md says that the unlisted
  values count as one more value, and with `bot` and `/z` listed there is no finding.
- Seen: `region=eu` is credited with 4,455 of the 4,780 excess errors, with `FullyChecked` true. It's the
  same if version is marked as a rollout, or with a budget of 100,000. About 1% of drawn rollouts with
  shifts, unlisted values and no change in any rate gave a fully checked finding.

**2. A failing new version vanishes from the report once it has just enough traffic beside it.**
Run the command with `-rollout version`:

    region,version
    eu,v2,1000000,1000,0,0
    eu,v3,0,0,1000000,51000
    us,v2,1000000,1000,1000000,1000
    us,v3,0,0,300,15

- Right: v3 is a finding, or at least is listed as unranked. It fails 5% of the time in both regions,
  beside 0.1% for v2. NOTES.md only leaves it unlisted if "the old values did about as badly", and
  README.md tells the engineer to look for that line "before you drain a region".
- Seen: `region=eu` gets 50,000, fully checked, and v3 isn't mentioned. It's the same if the last row ends
  `100,5`. With `99,5` v3 is listed, and with `400,20` it's the finding. So a rollout from step 3 to step 4
  of README.md's example can pass through this.
- The same happens at the end of a rollout. With just `v2,1000000,1000,300,0` and `v3,0,0,1000000,51000`,
  49,999 errors remain, and nothing is found or listed. With 99 requests left on v2, v3 is listed.

**3. A few lucky requests get a shared rise blamed on two regions.**

    region,client
    eu,web,1000000,1000,1000000,23000
    us,web,1000000,1000,1000000,21000
    ap,web,1000,1,100,2
    ap,ios,100,5,1000,30

- Right: no finding (rule 7, and "a few lucky requests don't count as other traffic"). The three web rows
  all rose by about 2 points. ap only seems calm because of 5 errors in 100 earlier requests, and the gap
  is about two standard deviations, where NOTES.md asks for it to be beyond chance.
- Seen: `region=eu` gets 22,000 and `region=us` gets 20,000, both fully checked. With 3 errors in place of
  the 5, there's no finding.

**4. The ending is "no more leads" when the budget left the leads unchecked.** Run with `-budget 22`:

    a,b,c
    a0,b0,c0,10000,500,10000,700
    a1,b0,c0,1000000,50000,10000000,700000
    a0,b1,c1,1000000,10000,1000000,30000
    a1,b1,c1,1000000,50000,500000,35000

- Right: "out of budget". No attribute is skipped, and NOTES.md gives that ending "if it was the searched
  attributes that couldn't be covered". A caller goes by it to decide whether to raise the budget.
- Seen: four slices are "not checked before the search stopped", and then `Queries: 21 (no more leads)`.
  In other drawn tables the slice that was left unchecked was a real cause. I only saw it at small budgets.

**5. A failing new version isn't listed if the service fails during the first scan.** List version
(v2, v3, marked) and then region (eu, us), and fail the fourth call, which is `region=eu`:

    region,version
    eu,v2,1000000,1000,800000,800
    eu,v3,0,0,200000,10200
    us,v2,1000000,1000,1000000,1000

- Right: `version=v3`, which has been counted, is listed "as not checked if the search stopped first"
  (NOTES.md). It is if the sixth call fails instead.
- Seen: `Unranked` is empty. The error and the ending are right.

**6. `Queries` counts a query that was never sent.** On the table of bug 5, cancel the context during
the third call, and let that call answer.

- Right: `Queries` is 3, as the service was called three times.
- Seen: it's 4.

### For the owner to decide
README.md or NOTES.md allows each of these, but they could hurt a user.

- **Two causes that mirror each other are both missed.** Take client and server versions that don't work
  together: `v1,v2,10000,10,10000,2010` and `v2,v1,10000,10,10000,1910`, while `v1,v1` and `v2,v2` stay at
  1,000 errors in a million. The search stops after 5 of its 1,000 queries with "no more leads", and finds
  and lists nothing. Every single value looks worse, so only "the search is greedy" warns of this.
- **A cause is missed without a word if its healthy part got busier.** By region and client:
  `us,web,1000000,1000,1000000,1000`, `us,ios,1000000,1000,10000000,10000`, `eu,web,100000,5000,100000,7000`
  and `eu,ios,100000,100,1000000,21000`. All of eu rose 2 points, which is 22,000 errors. The report has an
  excess of -50, and no finding or unranked slice, after 5 queries.
- **A borrowed past can get a healthy region a fully checked finding.** By region and version, with
  `-rollout version`: `eu,v1,1000000,31000,0,0`, `eu,v2,1000000,1000,800000,800`, `eu,v3,0,0,1000000,31000`,
  `eu,v4,0,0,200000,20200`, `us,v1,1000000,31000,1000000,31000` and `us,v2,1000000,1000,1000000,1000`. v3 took
  over from v1 and is just as flaky, and only v4 is bad. v4 gets 17,000, and `region=eu, not (version=v4)`
  gets 3,000. If v4 is healthy, eu isn't blamed.

## 2027-01-08, a second review, at d081ce8
The code hasn't changed, so the six bugs above are still open. I looked where that review didn't, with the
release build: retries, wrong answers, short lists against long ones, pasts just over the minimum sample,
and a marked attribute beside a skipped one. I drew 260,000 tables with known causes, 60,000 of them with
retries, and a million more with a service that can answer wrongly. I also tried up to 2,000 attributes,
budgets up to a million, and searches nested in the service's calls on eight goroutines, with panics and
`Goexit`. I found no fault in retries, no panic and no leak. The tables are written as above.

### Bugs, worst first
**1. Failing new builds beside a large skipped attribute take minutes, and a deadline doesn't stop it.**

    awk 'BEGIN { print "build,customer,requests_before,errors_before,requests_during,errors_during"
      for (c = 1; c <= 100000; c++) print "old,c" c ",1000,1,1000,1"
      for (b = 1; b <= 100; b++) print "new" b ",c" b ",0,0,10000,500" }' | drilldown -rollout build

- Right: a report in seconds. It only takes 103 queries, and without `-rollout` the command takes one
  second. README.md gives about 8 seconds for 2,000 new values that fail.
- Seen: 404 seconds, and then no finding, since the budget can't cover the customers. With 30 new builds
  it's 63 seconds, and with 10 it's 11.
- With 30 builds and a context that times out after 5 seconds, `Explain` returned after 64 seconds, with
  no error.

**2. A combination that goes from no errors to failing every request is put down to a shift.** Here eu's
ios clients fail, and retry hard:

    region,client
    eu,web,1000000,50000,1000000,50000
    eu,ios,600,0,100000,100000
    us,web,1000000,50000,1000000,50000
    us,ios,1000000,50000,1000000,50000

- Right: a finding of about 95,000 to 100,000 for `client=ios region=eu`, or for a slice that holds it. It
  has six times the minimum sample, and both of its values look far worse. No traffic failed more than 5%
  of the time before, so no shift can give 100%. SPEC.md asks for the two to be told apart.
- Seen: no finding, and "no more leads" after 8 queries. `region=eu` and `client=ios` each "may just be a
  shift in traffic", and the combination isn't named. It's the same with 100 or 500 in place of the 600,
  but with 0 or 1,000 there's a finding.
- It doesn't take a total failure, or so short a past. Nothing is found with `eu,ios,2000,20,500000,150000`
  and the other three rows at `10000000,100000,10000000,100000`, which is a rise from 1% to 30%.

**3. A full list leaves out a larger cause that shares no traffic with it.** Run with `-max-slices 1`:

    region,client
    us,tv,100000,0,10000,0
    ap,tv,100000,100,100000,2100
    eu,ios,1000000,10000,1000000,30000
    eu,web,100000,0,10000,100
    us,web,1000000,10000,3000000,60000

- Right: the web clients (rule 8). With `-max-slices 2`, `client=web, not (region=ap)` comes first, fully
  checked, with 30,100. No smaller cause lies inside it, so the limit on broad causes doesn't apply.
- Seen: just `client=ios region=eu`, with 20,000, and web isn't mentioned. The ending is "the list is
  full", which promises that any separate cause that's left out is no larger. It took 22 queries, and is
  the same with a budget of 100,000. This was rare in drawn tables.

**4. A new slice is ranked and fully checked, while the same report calls its baseline inconsistent.**
Mark `a`, and have the service answer `a=a1 b=b1 c=c0`, and no other filter, with 102,000 errors in
2,000,000 requests during the incident:

    a,b,c
    a0,b0,c0,0,0,1000000,51000
    a1,b0,c0,1000000,1000,1000000,1000
    a0,b1,c0,0,0,1000000,51000
    a1,b1,c0,1000000,1000,1000000,51000
    a0,b0,c1,0,0,100000,5100
    a1,b0,c1,1000000,1000,1000000,1000
    a0,b1,c1,0,0,1000000,1000
    a1,b1,c1,100000,100,100000,100

- Right: `a=a0 c=c0` isn't ranked. NOTES.md says "A slice isn't ranked if its baseline's counts are
  inconsistent, or those of the old values beside it."
- Seen: it's a fully checked finding of 100,000. Its baseline `c=c0`, and the old traffic beside it in
  `a=a1 b=b1 c=c0`, are both listed with "inconsistent counts".

**5. The command can't mark the first column of a CSV that starts with a byte order mark,** as a
spreadsheet's export often does. Give it such a file whose first column is `version`, and `-rollout version`.

- Right: a report, as the table has that column.
- Seen: "the table has no such attribute". Without the flag, the mark is printed as part of the name.

### For the owner to decide
README.md or NOTES.md allows each of these, but they could hurt a user.

- **A small canary before the incident hides a bad version completely.** By region and version, with
  `-rollout version`, give both eu and us the rows `v2,1000000,1000,500000,500` and `v3,50,0,500000,5500`.
  v3 fails 11 times as often as v2 beside it, and has all 10,000 excess errors, but nothing is found or
  listed. Its 100 earlier requests make it old, and are too few to show a rise. It's the same with 700 in
  place of each 50, while with 49 or 900 it's found. Unmarked values have the same gap: beside
  `big,1000000,1000,1000000,1000`, the row `new,100,0,1000000,100000` isn't mentioned, but with 99 it's listed.
- **A failing region isn't mentioned if the only other one is a standby.** By region, take
  `eu,1000000,1000,1000000,51000` and `us,0,0,1000000,1000`. eu fails 51 times as often as before, and as us
  does now, but nothing is found or listed, since traffic that's missing from a window doesn't count.
- **README.md's advice on `Budget` is too low for one cause.** For an attribute of 100 values it comes to
  250. The attribute then doesn't fit in a third of the budget, so it's skipped, and the search ends after
  one query without finding a value that fails half the time.
