# Notes

## Rules that must always hold
1. No error is credited to two slices.
2. What's explained and what remains add up exactly to the total.
3. A slice is never blamed merely for getting busier.
4. A slice with too few requests, or with counts that can't be right, is never ranked.
5. The metrics service is never asked more often than the budget allows. Each retry counts.
6. A slice is never a finding until it's been checked against every listed attribute that it doesn't
   name, however many values that has.
7. A rise that all traffic shares, near enough, is no slice's fault. README.md gives the limit.
8. While the budget lasts, a smaller cause never keeps a larger one that shares no traffic with it off
   the list. A cause's size is the excess that it would be credited with.
9. A finding is never called fully checked when any of its combinations went uncounted.
10. A fully checked finding never names a new value unless it did twice as badly as the old values
    beside it.
11. A new value is never blamed merely for taking over traffic that already failed.
12. A query is only ever sent again straight after it has failed, and at most `Retries` more times.
13. A new value that's counted, and fails clearly more often than its baseline, is always named in a
    cause or listed, unless the old traffic beside it clears it.
14. Leaving a value unlisted never gets a slice blamed for a shift that shows when the unlisted values
    count as one more.

A finding stands when the budget or the service gives out before its combinations are counted. Rules 3,
7, 11 and 14 can then break, so it's marked as partly checked.

## Other rules
- The excess is the errors during the incident beyond what the overall rate before it would give for
  the same number of requests. The windows may differ in length.
- A filter may have exclusions. Slices that overlap are kept apart by asking for one slice without the
  requests of another.
- The minimum sample applies to both windows, so a slice with no past isn't ranked, unless it names a
  new value of a marked attribute. If it fails often, it's listed as unranked with its counts.
- A rise has to be four standard deviations above chance to count, however many values there are.
- A slice's parts are tested together, and one that grew has less say. They're tested again with the
  say shared more and more evenly, and any of those tests can show that the slice got worse.
- A slice that didn't rise twice as much as other traffic isn't listed as unranked for that. It's
  narrowed to a part that did, if it has one.
- "Another value" is all the requests with that value. So `region=eu version=v1` may be compared with
  all of `region=us`, including any that's in a finding.
- A shift along a skipped attribute counts as visible in the other traffic. If it might matter and the
  budget can't cover it, the slice is listed as not checked, even though its own check was covered.
- The gap between the two rises has to be beyond chance too, so a few lucky requests don't count as
  other traffic. Nor does traffic that's missing from either window.
- A slice is compared with the ten values of an attribute that rose least, and no others. Once 50 slices
  have fallen short in spite of a possible shift, the less promising ones are mostly passed over,
  unless their rise is twice the other traffic's whole error rate.
- Errors where two causes overlap go to the slice that was found first. The other's filter excludes it,
  even if that one ends up higher in the list.
- A broad cause's size is what's left of it by the smaller ones inside it that were found first. That
  can differ between a short list and a long one.
- When the list is full, the search goes on while any lead has more errors than the smallest finding is
  credited with. Of two equal causes, the one that was found first stays.
- A cause that's too small for the list isn't reported, and its traffic and errors are among the rest.
  It still counts as an earlier finding for later slices, so their filters may exclude it.
- While a larger cause may be left, a small lead that a shift may mask is compared with measured traffic
  too, after the larger leads. Up to 20 leads get that after each cause, until causes come in batches.
- A large lead that no longer looks worse once the list is full is counted again when the others have
  run out, if more causes have been taken out of it since.
- Leads that are already too small for the list get half of the queries that were left when it filled,
  and the rest once the larger leads have been tried. After the first quarter of the budget, they're
  checked against each attribute but not against combinations.
- When the list is full, and the causes times the queries come to over 200,000, causes are found in
  batches. One that's too small for the list then gets no combinations either, and the shift in the
  traffic that it's compared with is guessed.
- A full list's ending is "out of budget" if any check couldn't be covered, even against a skipped
  attribute, and a lead with enough errors for the list is unchecked or still waiting. A slice with too
  few isn't listed as not checked, unless it's a failing new value.
- It's also "out of budget" if an attribute was skipped, and the traffic that's in no cause has more
  excess than the smallest finding.
- A slice is narrowed to a part where the rate rose at least four times as much as in the rest of it.
- Expected errors are rounded up, so rounding never adds to an excess.
- Counts are inconsistent if one is negative, if there are more errors than requests, or if a part has
  more errors or successes than its whole. If an attribute's values each fit in the whole but add up to
  more, none of them is ranked, and nor is the whole. They may add up to less.
- A finding is compared with every answer about wider or narrower traffic, even one that comes later. It
  isn't ranked if it doesn't fit in a wider answer, as it can't in an impossible one, or if a narrower
  answer that's possible doesn't fit in it, or if it and its siblings add up to more than their whole.
- When a finding is withdrawn, the later ones are looked for again. If the search stops first, they're
  listed as not checked. It stops after 20 such rounds, and the ending is then "out of budget".
- When the leads run out, each finding is compared with its past in every combination of the other
  attributes, searched or skipped, if there are no more of those than queries left. The wider
  combinations on the way cost queries too, so it may still run out. The other findings share what's
  left of the first half of the budget. The traffic that they were compared with comes
  last, unless a finding's rise is twice its whole error rate. None of this follows a query whose last
  try failed.
- In that closer look, the values that an attribute doesn't list count as one more value. They're asked
  about by excluding the listed ones. If the traffic has more than 50 of those, that's only done when
  the queries cover every combination.
- In any check, unlisted traffic that has no past has origins as one more value would. Asking about them
  excludes all the listed values. If those are over 50, and come to more than the budget when they're
  counted for each combination with unlisted traffic, its origins count as not found.
- The closer look withdraws a finding that no longer looks worse or twice as bad, or whose credit is
  too high by more than the square root of its errors. The slice is then judged again.
- A check that can't be finished stops once half the budget is spent.
- A finding may be fully checked by its first check or by the closer look. The unlisted values have to
  be in its combinations too, but an attribute with no listed value in it needn't be. It isn't fully
  checked if one of those answers is impossible, if a new combination's origins weren't found, or if
  the search stopped before it could act on what they show.
- A combination that has no past is compared with its origins, which are the narrowest traffic around
  it that has one: the same traffic on any version, say, or in any region. So a region that gets a
  failing new version may be ranked, if the version isn't.
- In a slice that's being judged, the worst origin counts. In the traffic that it's compared with, it's
  the one that has lost the largest share of its requests.
- In a slice that's being judged, traffic with a borrowed past counts for no more excess than any one of
  its origins has as a whole, against its own earlier rate, and for none if one has none. Parts that
  share an origin share that limit. It applies to the test of chance, the rise and the credit, and
  includes an origin that a thin past rules out, unless that rules out all of them.
- A part's past is too thin to go by if it has under 100 errors, and the part then grew over 20 times,
  and 20 times as much as the slice. Its expected errors come from the origins that this past doesn't
  rule out, and that didn't clearly fail more often than the part does now. If there are none, the thin
  past is used after all. A thin past can excuse the part's own errors, and no others.
- Other traffic with so thin a past only counts if a slice's rise is twice its whole error rate.
- Finding origins gets a tenth of the queries that are left, or all of them in a closer look at every
  combination. After that they're taken to be the slice, and all the traffic of each other value.
- A slice that's too small is only listed as unranked if it has a single condition, and fails clearly
  more often than all traffic did before.
- A value that isn't new is also listed for too few requests if they grew over 20 times, no cause names
  it, it fails clearly more often than all traffic did before while its own past didn't, and its own
  rise isn't beyond chance. That's so even if all traffic grew as much, or shares its rise.
- If its own rise is beyond chance, it's still listed if it rose twice as much as the rest of the traffic
  by the overall past, and by its own past that gap is under about 5.7 standard deviations.
- If the queries that are left can't cover a slice's check, it's listed as unranked and not checked,
  and the search goes on to its other leads. The ending is "out of budget" if it was the searched
  attributes that couldn't be covered. A skipped one only changes the ending of a full list.
- A skipped attribute can clear a slice or lower its credit, but no finding names it. An attribute
  with a value whose overall counts are inconsistent is checked in the same way.
- The shift that's reported is the largest along a searched attribute, and never a skipped one.
- An attribute or a value that's given twice counts once. Names and values have to be UTF-8.

### Failed queries
- A failed query is sent again at once, before any other, until it's answered or has had `Retries` more
  tries. Each query has its own allowance, and so does the first. A negative `Retries` is refused.
- The failures before an answer cause no error, and counts that come with an error are ignored. An
  answer with inconsistent counts isn't a failure, and no filter is asked about again once it's answered.
- Each try counts against the budget, and in `Queries`. A try is a query's last if it spends the budget.
- If a query's last try fails, the ending is "the source failed", and the error is that try's.
- Nothing is tried again once the caller's context has ended, or after the service panics. A timeout of
  the service's own is a failure like any other.
- A query that isn't sent, because the context has ended, isn't counted in `Queries`.
- `Retried` is how many times a query was sent again.
- Retries don't change which attributes are skipped, or count toward the 200,000 above.
- No queries are set aside for retries, so they may use up the budget partway through a check. A slice
  is then listed as not checked. If it's a closer look, the finding stands and the ending doesn't change.

### New values
- A listed value of a marked attribute is new if it had fewer requests than the minimum sample before.
  All other traffic is on old values, even if its value isn't listed or has inconsistent counts. If an
  attribute is given twice, either mark counts. A skipped attribute has no new values.
- A slice that names new values has a baseline, which is the same filter without those conditions. Its
  exclusions lose them too, so the baseline of `version=v3, not (endpoint=/a version=v3)` is all traffic
  outside /a. That stands in for its past in every rule, even if it has a few requests of its own.
- It counts for no more excess than its baseline has, both as a whole and in each combination.
- A slice that may only be a shift is still narrowed to a part that names a new value, since that part
  has a baseline of its own.
- A new slice has to rise twice as much as the old values beside it, for each new value that it names,
  and the gap has to be beyond chance. Those include any traffic that's in a finding on an old value.
  Only the combinations where both have requests count, each by the new value's requests.
- Each old value is compared with its own past, as a shift is left out of any other rise. So a flaky old
  version that keeps its traffic doesn't hide a bad new one, though the old values together may then
  fail as often as it does.
- A new value has to have risen twice as much even if it took the flakiest traffic that the old values
  lost. If it didn't, it's listed as a possible shift. This never changes a credit.
- If it didn't clearly rise twice as much as the old values, or either side has under the minimum sample
  there, the slice isn't named, and a wider one isn't narrowed to it.
- That comparison is first made along each attribute that the budget covers, and then in as many
  combinations as a tenth of the queries that are left allow. The closer look takes it further.
- If the budget can't cover each old value in those combinations, they're taken together. The finding is
  then only fully checked if no shift among them could matter.
- A new value that fails clearly more often than its baseline, and that no cause names, is compared with
  the old values after the closer look, if it hasn't been. Unless that clears it, it's listed with "no old
  traffic beside it", or as a possible shift as above. It's listed as not checked if the search stopped
  first, or couldn't afford to compare them along any attribute. That doesn't change the ending.
- A value that's been counted is listed in the same way if the search stops before the others have been.
- It's cleared if the old values rose over half as much as it did beside them, and their rise is beyond
  the chance in both sides. It's also cleared if it rose at most half as much there as it did overall,
  and that gap is beyond chance. If the old values improved, its rise there is measured from theirs.
- It isn't cleared if it still did twice as badly as the old values, however much better it did beside
  them than overall.
- Its overall rise leaves out a shift between combinations. If no rise is then left, the shift stays in,
  and it's also cleared if the old values fail over half as often as it does, beyond chance.
- "No old traffic beside it" is about the whole value. If v3 has all of a failing eu, and is as healthy
  as v2 in us, then eu is blamed and v3 isn't listed.
- A new value is only listed for too few requests if it has too few during the incident.
- A slice isn't ranked if its baseline's counts are inconsistent, or those of the old values beside it.
