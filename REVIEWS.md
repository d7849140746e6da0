# Reviews

## 2027-01-08, at 7e9efa3
I read the code, and ran the release build through the command and Go callers of my own. I drew over
a million small tables with known causes: shifts, shared rises, overlapping causes, rollouts, noise,
unlisted values, short lists, small budgets and a failing service. I also tried ties, odd names, the
largest options, a cancelled context, and 30,000 hosts nested in zones, which took under a second.
No report panicked or was slow, and consistent counts were never called inconsistent.

In the tables below, the last four columns are `requests_before,errors_before,requests_during,errors_during`.
The options are the defaults unless they're given.

### Bugs, worst first
**1. A region is blamed for a flaky part getting busier, and the finding is called fully checked.**
Call `Explain` on this table. List both regions and both versions, but only `web` for client and only
`/a` for endpoint, which is allowed ("The values needn't cover all of it").

    region,client,endpoint,version
    eu,web,/a,v2,1000000,1000,1000000,1000
    eu,web,/z,v2,1000000,1000,1000000,1000
    eu,bot,/a,v2,1000000,1000,1000000,1000
    eu,bot,/z,v2,100000,5000,100000,5000
    eu,bot,/z,v3,0,0,100000,5000
    us,web,/a,v2,1000000,1000,1000000,1000

- Right: no finding (SPEC.md, and rule 3). No rate changed, and nothing moved between regions. eu's bots
  on /z doubled, and fail 5% of the time on both versions, as before. NOTES.md says that the unlisted
  values count as one more value, and with `bot` and `/z` listed there is no finding.
- Seen: `region=eu` is credited with 4,455 of the 4,780 excess errors, with `FullyChecked` true. It's the
  same if version is marked as a rollout, or with a budget of 100,000. About 1% of drawn rollouts with
  shifts, unlisted values and no change in any rate gave a fully checked finding.

**2. A failing new version vanishes from the report once it has just enough traffic beside it.**
Run the command with `-rollout version`:

    region,version
    eu,v2,1000000,1000,0,0
    eu,v3,0,0,1000000,51000
    us,v2,1000000,1000,1000000,1000
    us,v3,0,0,300,15

- Right: v3 is a finding, or at least is listed as unranked. It fails 5% of the time in both regions,
  beside 0.1% for v2. NOTES.md only leaves it unlisted if "the old values did about as badly", and
  README.md tells the engineer to look for that line "before you drain a region".
- Seen: `region=eu` gets 50,000, fully checked, and v3 isn't mentioned. It's the same if the last row ends
  `100,5`. With `99,5` v3 is listed, and with `400,20` it's the finding. So a rollout from step 3 to step 4
  of README.md's example can pass through this.
- The same happens at the end of a rollout. With just `v2,1000000,1000,300,0` and `v3,0,0,1000000,51000`,
  49,999 errors remain, and nothing is found or listed. With 99 requests left on v2, v3 is listed.

**3. A few lucky requests get a shared rise blamed on two regions.**

    region,client
    eu,web,1000000,1000,1000000,23000
    us,web,1000000,1000,1000000,21000
    ap,web,1000,1,100,2
    ap,ios,100,5,1000,30

- Right: no finding (rule 7, and "a few lucky requests don't count as other traffic"). The three web rows
  all rose by about 2 points. ap only seems calm because of 5 errors in 100 earlier requests, and the gap
  is about two standard deviations, where NOTES.md asks for it to be beyond chance.
- Seen: `region=eu` gets 22,000 and `region=us` gets 20,000, both fully checked. With 3 errors in place of
  the 5, there's no finding.

**4. The ending is "no more leads" when the budget left the leads unchecked.** Run with `-budget 22`:

    a,b,c
    a0,b0,c0,10000,500,10000,700
    a1,b0,c0,1000000,50000,10000000,700000
    a0,b1,c1,1000000,10000,1000000,30000
    a1,b1,c1,1000000,50000,500000,35000

- Right: "out of budget". No attribute is skipped, and NOTES.md gives that ending "if it was the searched
  attributes that couldn't be covered". A caller goes by it to decide whether to raise the budget.
- Seen: four slices are "not checked before the search stopped", and then `Queries: 21 (no more leads)`.
  In other drawn tables the slice that was left unchecked was a real cause. I only saw it at small budgets.

**5. A failing new version isn't listed if the service fails during the first scan.** List version
(v2, v3, marked) and then region (eu, us), and fail the fourth call, which is `region=eu`:

    region,version
    eu,v2,1000000,1000,800000,800
    eu,v3,0,0,200000,10200
    us,v2,1000000,1000,1000000,1000

- Right: `version=v3`, which has been counted, is listed "as not checked if the search stopped first"
  (NOTES.md). It is if the sixth call fails instead.
- Seen: `Unranked` is empty. The error and the ending are right.

**6. `Queries` counts a query that was never sent.** On the table of bug 5, cancel the context during
the third call, and let that call answer.

- Right: `Queries` is 3, as the service was called three times.
- Seen: it's 4.

### For the owner to decide
README.md or NOTES.md allows each of these, but they could hurt a user.

- **Two causes that mirror each other are both missed.** Take client and server versions that don't work
  together: `v1,v2,10000,10,10000,2010` and `v2,v1,10000,10,10000,1910`, while `v1,v1` and `v2,v2` stay at
  1,000 errors in a million. The search stops after 5 of its 1,000 queries with "no more leads", and finds
  and lists nothing. Every single value looks worse, so only "the search is greedy" warns of this.
- **A cause is missed without a word if its healthy part got busier.** By region and client:
  `us,web,1000000,1000,1000000,1000`, `us,ios,1000000,1000,10000000,10000`, `eu,web,100000,5000,100000,7000`
  and `eu,ios,100000,100,1000000,21000`. All of eu rose 2 points, which is 22,000 errors. The report has an
  excess of -50, and no finding or unranked slice, after 5 queries.
- **A borrowed past can get a healthy region a fully checked finding.** By region and version, with
  `-rollout version`: `eu,v1,1000000,31000,0,0`, `eu,v2,1000000,1000,800000,800`, `eu,v3,0,0,1000000,31000`,
  `eu,v4,0,0,200000,20200`, `us,v1,1000000,31000,1000000,31000` and `us,v2,1000000,1000,1000000,1000`. v3 took
  over from v1 and is just as flaky, and only v4 is bad. v4 gets 17,000, and `region=eu, not (version=v4)`
  gets 3,000. If v4 is healthy, eu isn't blamed.
