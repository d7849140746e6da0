# Notes

## Rules that must always hold
1. No error is credited to two slices.
2. What's explained and what remains add up exactly to the total.
3. A slice is never blamed merely for getting busier.
4. A slice with too few requests, or whose own counts can't be right, is never ranked.
5. The metrics service is never asked more often than the budget allows. Each retry counts.
6. A slice is never a finding until it's been checked against every listed attribute that it doesn't
   name, however many values that has.
7. A rise that all traffic shares, near enough, is no slice's fault.
8. While the budget lasts, a smaller cause never keeps a larger one that shares no traffic with it off
   the list. A cause's size is the excess that it would be credited with.
9. A finding is never called fully checked when any of its combinations went uncounted.
10. A fully checked finding never names a new value unless it did twice as badly as the old values
    beside it.
11. A new value is never blamed merely for taking over traffic that already failed.
12. A query is only ever sent again straight after it has failed, and at most `Retries` more times.
13. A new value that's counted, and fails clearly more often than its baseline, is always named in a
    cause or listed, unless the old traffic beside it clears it.
14. Leaving a value unlisted never gets a slice blamed for a shift that shows when the unlisted values
    count as one more.

Some of these hold only as far as the counts can show, and README.md gives each limit:
- A finding stands when the budget or the service gives out before its combinations are counted. Rules 3,
  7, 11 and 14 can then break, so it's marked as partly checked.
- A lucky short past can break rules 3 and 7, and a borrowed one can break rules 3 and 14, even in a
  fully checked finding.
- Rule 8 is about the causes that stand out. One that doesn't can go unmentioned, whatever its size.

## Other rules
These are the ones that neither SPEC.md nor README.md gives.

### Arguments and counts
- An attribute or a value that's given twice counts once, and either one's mark counts. Names and values
  have to be UTF-8, and a negative option is refused.
- The windows may differ in length. Expected errors are rounded up, so rounding never adds to an excess.
- Counts are inconsistent if one is negative, if there are more errors than requests, or if a part has
  more errors or successes than its whole. An attribute's values may add up to less than the whole.
- A skipped attribute can rule a slice out or lower its credit, but no finding names it, and the shift
  that's reported is never along it. A value whose overall counts are inconsistent gives no leads, and
  slices are checked against it in the same way.

### Judging a slice
- A rise, and the gap between two rises, have to be four standard deviations above chance to count,
  however many values there are.
- A slice's parts are tested together, and one that grew has less say. They're tested again with the
  say shared more and more evenly, and any of those tests can show that the slice got worse.
- A slice is narrowed to a part where the rate rose at least four times as much as in the rest of it. One
  that didn't rise twice as much as other traffic is narrowed to a part that did, and is otherwise
  dropped without being listed.
- "Another value" is all the requests with that value. So `region=eu version=v1` may be compared with
  all of `region=us`, including any that's in a finding.
- A slice is compared with the ten values of an attribute that rose least, and no others. Once 50 slices
  have fallen short in spite of a possible shift, the less promising ones are mostly passed over,
  unless their rise is twice the other traffic's whole error rate.
- Errors where two causes overlap go to the one that was found first. The other's filter excludes it,
  even if that one ends up higher in the list, or the first is too small for the list.

### Borrowed and thin pasts
- Origins are the narrowest traffic around a combination that has a past. In a slice that's being judged,
  the worst one counts. In the traffic that it's compared with, it's the one that has lost the largest
  share of its requests.
- Parts that share an origin share the limit that its excess sets. That applies to the test of chance,
  the rise and the credit of a slice that's being judged. It includes an origin that a thin past rules
  out, unless that rules out all of them.
- A part's past is too thin to go by if it has under 100 errors, and the part then grew over 20 times,
  and 20 times as much as the slice. Its expected errors come from the origins that this past doesn't
  rule out, and that didn't clearly fail more often than the part does now. If there are none, the thin
  past is used after all. A thin past can excuse the part's own errors, and no others.
- Other traffic with so thin a past only counts if a slice's rise is twice its whole error rate.
- Finding origins gets a tenth of the queries that are left, or all of them in a closer look at every
  combination. After that they're taken to be the slice, and all the traffic of each other value.
- Unlisted traffic that has no past has origins as one more value would. They count as not found if the
  listed values are over 50, and come to more than the budget when they're counted for each combination
  with unlisted traffic.

### A full list
- The search goes on while any lead has more errors than the smallest finding is credited with. Of two
  equal causes, the one that was found first stays.
- While a larger cause may be left, a small lead that a shift may mask is compared with measured traffic
  too, after the larger leads. Up to 20 leads get that after each cause, until causes come in batches.
- A large lead that no longer looks worse is counted again when the others have run out, if more causes
  have been taken out of it since.
- Leads that are already too small for the list get half of the queries that were left when it filled,
  and the rest once the larger leads have been tried. After the first quarter of the budget, they're
  checked against each attribute but not against combinations.
- Once the causes times the answers come to over 200,000, causes are found in batches. One that's too
  small for the list then gets no combinations either, and the shift in the traffic that it's compared
  with is guessed.

### The closer look
- When the leads run out, the findings whose combinations can all be counted get a closer look first,
  though the wider combinations on the way may still use up the budget. The other findings come next,
  and the traffic that they were compared with comes last. None of this follows a query whose last try
  failed.
- Unlisted traffic is only split further there if it takes at most 50 exclusions, or the queries cover
  every combination.
- A finding is withdrawn if it no longer looks worse or twice as bad, or if its credit is too high by
  more than the square root of its errors. The slice is then judged again.
- When a finding is withdrawn, the later ones are looked for again. If the search stops first, they're
  listed as not checked. It stops after 20 such rounds, and the ending is then "out of budget".
- A finding may be fully checked by its first check or by the closer look. The unlisted values have to
  be in its combinations too, but an attribute with no listed value in it needn't be. It isn't fully
  checked if one of those answers is impossible, if a new combination's origins weren't found, or if
  the search stopped before it could act on what they show.

### The unranked list and the ending
- A slice that's too small is only listed if it has a single condition, and fails clearly more often
  than all traffic did before. A new value is only too small if it has too few requests during the
  incident.
- A value with a short past that no cause names is listed as README.md says for a canary, even if all
  traffic grew as much or shares its rise. If its own rise is beyond chance, it's only listed if it rose
  twice as much as the rest of the traffic by the overall past, and by its own past that gap is under
  about 5.7 standard deviations.
- A search goes on to its other leads when it can't cover a slice's checks, including those of the
  traffic that it's compared with. A slice with too few errors for a full list then isn't listed as not
  checked, unless it's a failing new value.
- If the list isn't full, an unchecked slice only makes the ending "out of budget" when the budget ran
  short before it came to the skipped attributes and the other traffic.
- A full list's ending is "out of budget" if any check couldn't be covered, and a lead with enough errors
  for the list is unchecked or still waiting. It also is if an attribute was skipped, and the traffic
  that's in no cause has more excess than the smallest finding.
- A failing value that's been counted is listed even if the search stops before the others have been.

### Failed queries
- The failures before an answer cause no error, and counts that come with an error are ignored. An
  answer with inconsistent counts isn't a failure.
- Attributes are skipped by the whole budget, and no queries are set aside for retries. If those use it
  up partway through a check, the slice is listed as not checked. If it's a closer look, the finding
  stands and the ending doesn't change.

### New values
- All traffic that isn't on a new value is on old ones, even if its value isn't listed or has inconsistent
  counts. A skipped attribute has no new values.
- A baseline's exclusions lose the new values too, so the baseline of
  `version=v3, not (endpoint=/a version=v3)` is all traffic outside /a. It stands in for the slice's past
  even if that has a few requests, and limits its excess both as a whole and in each combination.
- A new slice isn't ranked if its own checks find that its baseline's counts are inconsistent, or those
  of the old values beside it. What another slice's checks find may not stop it.
- A slice that may only be a shift is still narrowed to a part that names a new value, since that part
  has a baseline of its own. No slice is narrowed to a new value that isn't shown to be worse than the
  old ones.
- A new slice is compared with the old values for each new value that it names. Those include any traffic
  that's in a finding on an old value, and each combination counts by the new value's requests.
- Each old value is compared with its own past. So a flaky old version that keeps its traffic doesn't
  hide a bad new one, though the old values together may then fail as often as it does. If the budget
  can't cover each of them, they're taken together, and the finding is only fully checked if no shift
  among them could matter.
- A new value has to have risen twice as much even if it took the flakiest traffic that the old values
  lost. That decides whether it's ranked, and never changes a credit.
- The comparison is first made along each attribute that the budget covers, and then in as many
  combinations as a tenth of the queries that are left allow. The closer look takes it further.
- A failing new value that no cause names is compared with the old values after the closer look, if it
  hasn't been. It's listed as not checked if the search stopped first, or couldn't afford to compare them
  along any attribute. That doesn't change the ending.
- It's cleared if the old values rose over half as much as it did beside them, and their rise is beyond
  the chance in both sides. It's also cleared if it rose at most half as much there as it did overall,
  and that gap is beyond chance. If the old values improved, its rise there is measured from theirs.
- Its overall rise leaves out a shift between combinations. If no rise is then left, the shift stays in,
  and it's also cleared if the old values fail over half as often as it does, beyond chance.
- It's never cleared if it clearly did twice as badly as the old values, however much better it did
  beside them than overall.
- Clearing is about the whole value. If v3 has all of a failing eu, and is as healthy as v2 in us, then
  eu is blamed and v3 isn't listed.
