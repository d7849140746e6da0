# drilldown
drilldown is a Go library that tells an on-call engineer where a rise in errors comes from. You give it
the ways to slice your traffic, such as region and version, and a service that counts requests and
errors before and during the incident. It drills into the promising combinations within a query budget.
It then reports the few slices whose error rates got worse, and how many of the extra errors each one
explains. The logic is written in Stet, and the package in go/ calls it through cgo.

## Try it
You need Stet, Go 1.24 or later and a C compiler. From the top of this project, build the library and run
the sample command:

    stet release drilldown.stet --lib c -o go/lib
    cd go
    go run ./cmd/drilldown < cmd/drilldown/testdata/incident.csv

The command reads a CSV table in place of a service. Its counts are errors/requests, before the incident
and during it:

        8398  excess errors in all traffic (2900/1000000 -> 10140/600400)
        4590  region=eu version=v2 (348/120000 -> 5004/72000)
        1980  client=ios, not (region=eu version=v2) (264/264000 -> 2112/132000)
        1828  remaining

    About 1709 errors come from a shift in traffic by client.
    Not ranked: version=v3 (0/0 -> 120/400): too few requests.
    Queries: 80 (no more leads).

The *excess* is the errors beyond what the earlier rate would give for the same requests. Each line
below the first is a *finding*, and no error is in two of them. **Read the unranked slices too.** A
version that's new in the incident has no earlier rate, so it's listed there, unless you mark its
attribute as a rollout.

## Call it from Go
Your service needs one method, `Count`. It counts the requests that meet all the conditions of
`filter.Slice` and aren't in any of `filter.Excluded`, which `filter.Passes` spells out. Both windows
have to stay fixed during a search. This whole program keeps its metrics in a slice of rows, where yours
would query a database:

```go
package main

import (
	"context"
	"fmt"
	"log"

	"drilldown"
)

type row struct {
	region, version              string
	requestsBefore, errorsBefore int64
	requestsDuring, errorsDuring int64
}

type service []row

func (s service) Count(_ context.Context, filter drilldown.Filter) (drilldown.Counts, error) {
	var sum drilldown.Counts
	for _, r := range s {
		if filter.Passes(map[string]string{"region": r.region, "version": r.version}) {
			sum.Before.Requests += r.requestsBefore
			sum.Before.Errors += r.errorsBefore
			sum.During.Requests += r.requestsDuring
			sum.During.Errors += r.errorsDuring
		}
	}
	return sum, nil
}

func main() {
	metrics := service{
		{"eu", "v1", 100_000, 100, 100_000, 100},
		{"eu", "v2", 100_000, 100, 100_000, 5100},
		{"us", "v1", 100_000, 100, 100_000, 100},
		{"us", "v2", 100_000, 100, 100_000, 100},
		{"us", "v3", 0, 0, 50, 50},
	}
	attributes := []drilldown.Attribute{
		{Name: "region", Values: []string{"eu", "us"}},
		{Name: "version", Values: []string{"v1", "v2", "v3"}, Rollout: true},
	}

	report, err := drilldown.Explain(context.Background(), metrics, attributes, drilldown.Options{})
	if report == nil {
		log.Fatal(err)
	}
	if err != nil {
		log.Print("the service failed partway, so the report may be incomplete: ", err)
	}
	for _, finding := range report.Findings {
		fmt.Println(finding.Filter, "explains", finding.Excess, "of", report.Excess, "excess errors")
		if !finding.FullyChecked {
			fmt.Println("  but it may only be a shift in traffic")
		}
	}
	for _, slice := range report.Unranked {
		fmt.Println(slice.Filter, "isn't ranked:", slice.Reason)
	}
	for _, name := range report.SkippedAttributes {
		fmt.Println(name, "has too many values for the budget")
	}
	fmt.Println("The search ended:", report.Ending)
}
```

Build go/lib as above, and save the program as main.go in an empty folder. Then run these commands there,
with `DRILLDOWN` set to the full path of this project:

```sh
go mod init example
go mod edit -require drilldown@v0.0.0 -replace "drilldown=$DRILLDOWN/go"
go run .
```

It prints:

```text
region=eu version=v2 explains 5000 of 5049 excess errors
version=v3 isn't ranked: too few requests
The search ended: no more leads
```

go/drilldown.go describes the rest of the report. An option that you leave at zero gets its default:

| Option | Default | Meaning |
|-|-|-|
| `Budget` | 1,000 | The most queries to send, including any retries. |
| `MinSample` | 100 | The fewest requests that a ranked slice may have, in each window. A new one's baseline stands in for its past. |
| `MaxSlices` | 5 | The most findings to return. The largest are kept. |
| `Retries` | 0 | How many more times a query that fails may be sent. Each query has its own allowance. |

**Give `Budget` at least three queries for each value that you list, and one more.** With less, an
attribute is skipped: 100 hosts need 301. If you expect several causes, allow one query for each value,
and about one and a half more for each value and cause. That includes the causes that are too small for
the list. Spare queries go on checking the findings more closely.

A query that fails is sent again at once, so a service that wants a pause has to wait by itself. Its own
timeouts are failures like any other, but nothing is tried again once `ctx` has ended or the service has
panicked. If a query's last try fails, the ending is "the source failed", and the error is that try's.
The report's `Retried` is how many times a query was sent again, and `Queries` includes those.

## Rank a new version
Mark an attribute whose new values take over traffic from old ones with `Rollout`, or with the command's
`-rollout NAME`, which may be repeated. A listed value is then *new* if it had fewer than `MinSample`
requests before the incident, and the others are *old*. A slice that names a new value is judged against
its *baseline*: the same traffic on any value, before the incident. It also has to have risen twice as
much as the old values beside it.

Here's what the report says of a bad v3 as it's rolled out. Each of eu and us had 1,000 errors in a
million requests, all on v2.

1. It has had 99 requests, which is too few:

       Not ranked: version=v3 (0/0 -> 99/99): too few requests.

2. It has a fifth of eu, and v2 is healthy beside it. Unmarked, eu would be blamed.

          10000  version=v3 (0/0 -> 10200/200000) [new, against 2000/2000000]

3. It has all of eu and none of us, so counts can't tell it from eu:

          50000  region=eu (1000/1000000 -> 51000/1000000)
       Not ranked: version=v3 (0/0 -> 51000/1000000): no old traffic beside it.

4. It has a fifth of us too, so it can be compared with v2 there:

          60000  version=v3 (0/0 -> 61200/1200000) [new, against 2000/2000000]

5. It has all the traffic, so counts can't tell it from an outage, and there's no finding:

       Not ranked: version=v3 (0/0 -> 102000/2000000): no old traffic beside it.

To try a rollout, run this in go/:

    go run ./cmd/drilldown -rollout version < cmd/drilldown/testdata/rollout.csv

## Limits
The ones that you'll meet most often come first.

### In most incidents
**An attribute with many values is costly.** Attributes are searched for leads in order, while their
values fit in a third of the budget. The others are named in `SkippedAttributes`, but a slice is still
checked against them before it's blamed. That costs a query for each value, for each slice, and one
or more for a value that's new to the slice. So with 400 customers, the default budget checks two slices
at most. The traffic that a slice is compared with costs as much again, unless the slice's rise is
twice that traffic's whole error rate. A slice that the budget can't cover is listed as unranked and
not checked. You can then raise the budget, or leave the attribute out.

**A slice has to rise twice as much as some other traffic.** Its rise is its error rate during the
incident less its rate before. That must be at least twice the rise of the traffic outside it that's in
no earlier finding, or of another value of an attribute that it names. What a visible shift in traffic
accounts for is left out of both. So a rise that all traffic shares, near enough, gives no finding, and
its errors are among the remaining ones. So are those of a real cause that falls short.

**A finding may be only partly checked.** `FullyChecked` is true if the finding was compared with its
past in every combination of the listed attributes that it doesn't name, and so was the traffic that
it rose twice as much as. The second part isn't needed if its rise is twice that traffic's whole error
rate. A new finding also has to have been compared with the old values beside it in every combination.
The command ends any other finding's line with ` [partly checked]`. Such a finding may be no
more than a shift in traffic, so confirm it before you act: search again with a larger `Budget`, or
once the service is back. With dozens of attributes no budget is enough, so list just those that the
finding names and the few along which traffic may have moved.

**A shift between combinations is only seen as far as the budget goes.** Traffic can move between, say,
combinations of client and version in a way that neither shows by itself. So when the leads run out,
each finding is compared with its past in every combination of the other attributes, if the queries
that are left cover them. Otherwise it's split as finely as they allow until half the budget is spent,
so a search of many attributes that finds something uses about half its budget, or more.

**A shift in traffic along an attribute that isn't listed can't be seen,** and looks like a worse rate.

**The values that you don't list count as one more.** A shift among them can't be seen. The service is
asked about them by a filter that excludes the listed ones, however many those are, so list them all if
it can't take a long filter. No slice is narrowed to them, so the search can take another path than if
they had a name, and a borrowed past may then mislead it where it otherwise wouldn't.

**A cause can go unmentioned.** That happens if no single value looks worse for it, as when flaky traffic
went quiet at the same time, or when the cause's own healthy part got busier. Two causes that mirror each
other, such as v1 clients on v2 servers and v2 clients on v1 servers, can both be missed, since no value
stands out. So can a failing region whose only neighbor is a standby, since traffic that's missing from
either window can't be compared with.

**A full list leaves causes out.** It has the largest that were found, and the smaller ones are among the
remaining errors, so raise `MaxSlices` if many remain. If the ending is "out of budget" or "the source
failed", a larger cause may be among them too. Overlapping causes share out their errors in the order
that they're found, so a broad cause can also be left out because smaller ones inside it took most of
its errors. Beside large shifts, that order can also decide whether a cause stands out at all, so a
longer list does very occasionally find one that a short list misses.

### During a rollout or a failover
**A new value needs old traffic beside it.** The two are only compared in the combinations of the other
listed attributes where both have requests during the incident, and each needs `MinSample` requests
there, and enough for the gap to be beyond chance. Otherwise the value isn't named, and the place where
it runs may be blamed instead. If it fails clearly more often than its baseline, it's listed as unranked
with "no old traffic beside it", so read that before you drain a region. It's only left out if the
comparison clears it beyond chance, because the old values did about as badly, or because it did far
better beside them than overall. That goes by the combinations that the budget covers. Two marked
attributes that always change together have the same limit. "No old traffic beside it" can also mark a
value that did worse than plenty of old traffic, but is in no cause, as when the list is full of larger
ones.

**A small canary before the incident can keep a bad version from being ranked.** Once a value has had
`MinSample` requests it's judged by its own past, which may be too short for its rise to be beyond
chance. If it fails 1% of the time, that takes about 1,600 requests without an error. Marked or not,
such a value is listed with "too few requests" if its requests grew over 20 times, and it fails clearly
more often than all traffic did before, while its own past didn't. One that grew less isn't mentioned.
A `MinSample` above the canary's requests makes a marked value new, so that it can be ranked.

**New traffic has a borrowed past.** A combination that had no requests before, or hardly any, is
compared with the most similar traffic that had: the same clients on the old version, say, or in the
other regions. Those are its *origins*, and it counts for no more excess errors than any one of them has
as a whole. So a client that moves to eu and fails no more than before doesn't get eu blamed. But counts
can't always say where traffic came from. If that client has an excess for another reason, as when it
also got busier or got worse elsewhere, eu can be blamed for that much. If it improved elsewhere, a real
rise in eu is missed by that much. A region that's first to get a failing new version may be blamed too,
if the version isn't ranked.

**A borrowed past can get a healthy region a fully checked finding.** Say that a harmless new version
takes over from a flaky old one in eu, and a bad one arrives there too. Then eu can be credited with some
of the errors, though only the bad version got worse.

**A new value's baseline is a borrowed past too.** It counts for no more excess than the same traffic on
any value has, so a small canary among many other errors may only be listed as a possible shift. So is
one that may have taken over a flaky old value's traffic, since counts don't say which value a request
came from. A marked attribute that's skipped gives no findings, so list it early. Checking a new slice
takes about twice the queries, or three times if there are several new values. It can take one more for
each old value in each combination, and without those the finding may be only partly checked.

### Less often
**A lucky short past can get a slice blamed.** If some other traffic had a few more errors than usual in
a short past, it seems calm now, and a slice can be blamed for a rise that they share. If a flaky part
happened to have no errors in its few earlier requests, and then got far busier, the slice that it's in
can be blamed for that.

**A slice can be blamed by chance.** Among some 100,000 values whose rates didn't change, one may be.

**A very small budget can end with "no more leads" while slices are unchecked.** They're listed as "not
checked before the search stopped", so raise `Budget` if you see that, whatever the ending is.

**Retries come out of the budget.** If one call in five fails, allow a quarter as much again. Otherwise
the search may run out sooner, or check its findings less closely. A query that fails on the last of the
budget isn't sent again, and the ending is "the source failed".

**Failing new builds beside a large skipped attribute are slow, and a deadline doesn't stop that.** The
context is only looked at before a query is sent, and this work sends none. A search of 100 builds and
10,000 customers took 37 seconds, under a deadline of 3. Leave the large attribute out to avoid it.

**A long list is slow.** With `MaxSlices` in the hundreds and very many values, a search can take
minutes. A short list takes a second or two beside 5,000 small causes, and that grows with the square
of their number. Each of them costs queries too, and a finding's filter may exclude them all. Time
also grows with the square of the number of new values that fail: 2,000 of them take about 8 seconds.

**A new slice can be ranked while its baseline is listed as inconsistent.** That takes a wrong answer
from the service. Don't trust such a finding, even if it's fully checked.

**`-rollout` can't name a first column that follows a byte order mark.** The command takes the mark as
part of the name. Spreadsheets often export one, so remove it from the file first.

## What's proved
These hold for every search, whatever the service answers. The proofs cover the Stet code, and rely on
Stet's standard library. The Go code that calls the service and copies the report is only tested. They
don't say that the right slices are found: a search that found nothing would meet them all.

**The counts**
- No request passes the filters of two findings, and a finding's counts are the service's answer for
  its filter. So if the service counts what it's asked, no error is credited to two slices.
- `Explained` is the sum of the findings' excess. `Explained` plus `Remaining` is exactly `Excess`, which
  is worked out from the service's first answer.
- The findings' counts and `Rest` add up to `Total`, and none of those counts is negative.

**Each finding**
- Its overall error rate rose, and it isn't credited with errors that its old overall rate would give
  for its new traffic. So it isn't blamed for getting busier as a whole. It isn't proved that it's never
  blamed because a flaky part of it got busier, even if it's `FullyChecked`.
- It has the minimum sample in both windows, and no more errors than requests.
- It rose twice as much as some other traffic, once the estimated shift in traffic is taken off both
  rises. The other traffic is another value of an attribute that it names, or all that's outside it and
  the causes found before it. The estimates are only tested, and a wrong one could make any slice pass.
  That the gap is beyond chance is only tested too.
- If it's `New`, its baseline stands in for its past in the three rules above. It then names a value of a
  marked attribute that had under the minimum sample before, and the baseline is the service's answer
  about wider traffic. That's checked each time that a slice is credited. That the baseline is the right
  traffic, and that the new value did worse than the old ones beside it, are only tested.
- It has no more errors or successes than any wider traffic that the service was asked about, and no
  fewer than any narrower traffic whose counts are possible. That's checked at the end of every search,
  which drops a finding that fails. Recognizing every wider or narrower filter is only tested.
- It was counted for each listed value of each attribute that it doesn't name, even a skipped one, unless
  its filter excludes that value. How those counts are weighed is only tested.

**The list**
- There are at most `MaxSlices` findings, with the largest first. A cause that the search found, and
  didn't later reject, is only left out if the list is full and every finding is at least as large.

**The queries**
- The service is asked at most `Budget` times, including retries. `Queries` counts the tries, and
  `Retried` counts those that were retries. That the Go code passes each try on is only tested.
- A query is only sent again straight after it has failed, and at most `Retries` more times. No other
  query follows a failure.
- A failed query is tried again until its retries or the budget run out, or the Go code says to stop.
  That it says so just when `ctx` has ended or the service has panicked is only tested.
- With valid arguments, there's a report unless the first query isn't sent or gets no answer, or its
  answer is impossible or has no requests before the incident.
- A search ends if the service's calls do, and has no panic of its own. That says nothing about how long
  it takes, or about running out of memory.

## What's only tested
The rest has tests but no proof. "Drawn" traffic is generated at random by a test.

**Finding the causes**
- Finding the right slices at all is tested on planted causes, including noisy traffic with 24
  attributes. The search is greedy, so it can miss a cause or give a wider slice.
- A combination that got both far busier and far worse is found in drawn traffic.
- A full list has the largest of the separate causes, or an ending that says it may not. That's tested on
  planted causes, wherever the budget or the service gives out, and against a longer list when a shift
  masks them.

**Shifts in traffic**
- A slice isn't blamed when its rate rose only because a flaky part of it got busier. That's tested on
  drawn traffic in which no combination's rate changed, at small budgets and large.
- The shifts that are left out when two rises are compared are tested on drawn traffic, against rises
  worked out from its cells, and on noisy bad deploys and outages.
- `FullyChecked` is tested on drawn traffic against what the service answered, at any budget and with
  the service failing partway.
- New traffic is compared with the right past, and counts for no more than its origins. That's tested on
  drawn rollouts, canaries and failovers, with a budget that covers every combination.
- Leaving values unlisted gets no slice blamed for a shift. That's tested on drawn failovers and
  rollouts, against a search that lists them as one more value.

**New values**
- A fully checked finding only names a new value that did twice as badly as the old values beside it.
  That's tested on drawn rollouts, at any budget and with the service failing partway, along with each
  finding's baseline and the limit on its credit.
- A new value isn't blamed for taking over traffic that already failed, and a bad one is found. Those are
  tested on drawn rollouts with a budget that covers every combination, and on noisy deploys.
- A failing new value is named or listed unless it's cleared. That's tested on drawn rollouts with few
  requests or many on each side, wherever the budget or the service gives out.
- A failing version is named or listed, however long its canary was. That's tested on drawn canaries
  beside steady traffic.

**Wrong answers and failures**
- A slice isn't ranked when its parts add up to more than it, or when it and its siblings add up to more
  than their whole. That's tested on searches with wrong answers.
- One filter is known to lie in another whenever it does. That's tested on all the pairs of some small
  filters, and on searches with wrong answers.
- Retries change nothing else in a search that has queries to spare. That's tested on drawn rollouts and
  failures. So are `FullyChecked` and a full list, when retries use up the budget.

The estimate of the shift, the unranked list, the ending and everything in go/ are only tested too.

To check all of this, run `stet prove --thorough`, and then `stet test --thorough --scripts`.
