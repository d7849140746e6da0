// Package drilldown finds the few slices of traffic that explain a rise in errors.
package drilldown

import (
	"context"
	"errors"
	"slices"
	"strings"
)

// Source is the service that keeps the metrics.
type Source interface {
	// Count counts the requests that pass the filter. Both windows have to stay fixed during a
	// search, or the answers will contradict each other.
	Count(ctx context.Context, filter Filter) (Counts, error)
}

// Attribute is a way to slice the traffic. The values needn't cover all of it.
type Attribute struct {
	Name   string
	Values []string

	// Rollout marks an attribute such as version or build, whose new values take over traffic from old
	// ones. A listed value is new if it had fewer than MinSample requests before the incident.
	Rollout bool
}

// Options has a default for each field that's left zero.
type Options struct {
	Budget    int64 // The most queries to send, including any retries. The default is 1,000.
	MinSample int64 // The fewest requests a ranked slice may have in each window. The default is 100.
	MaxSlices int64 // The most findings to return. The default is 5.
	Retries   int64 // How many more times a query that fails may be sent. The default is none.
}

// Window is what was counted in one span of time.
type Window struct{ Requests, Errors int64 }

// Counts is what was counted for the same traffic before the incident and during it.
type Counts struct{ Before, During Window }

// Condition holds for a request that has this value for the attribute.
type Condition struct{ Attribute, Value string }

// Slice is the requests that meet every condition. An empty one is all traffic.
type Slice []Condition

// Filter passes the requests that are in Slice, and in none of Excluded.
type Filter struct {
	Slice    Slice
	Excluded []Slice
}

// Finding is a slice whose error rate got worse. No request passes the filters of two findings.
// A filter may also exclude causes that were too small for the list.
type Finding struct {
	Filter Filter
	Counts Counts
	Excess int64 // How many of its errors during the incident are put down to its worse rate.

	// FullyChecked is true if the slice was compared with its past in every combination of the listed
	// attributes that it doesn't name. So was the traffic that it rose twice as much as, unless its rise
	// is twice that traffic's whole error rate. Otherwise it may only be a shift in traffic. A New
	// finding also has to have been compared with the old values beside it in every combination.
	FullyChecked bool

	// New is true if the slice names a new value of a Rollout attribute. Baseline is then the same
	// traffic on any value before the incident, which stands in for Counts.Before. Otherwise it's zero.
	New      bool
	Baseline Window
}

// Reason says why a slice wasn't ranked.
type Reason string

const (
	TooSmall     Reason = "too few requests"
	Inconsistent Reason = "inconsistent counts"
	TrafficShift Reason = "may just be a shift in traffic"
	Unchecked    Reason = "not checked before the search stopped"
	NoOldTraffic Reason = "no old traffic beside it"
)

// Unranked is a slice that may matter, but wasn't ranked.
type Unranked struct {
	Filter Filter
	Counts Counts
	Reason Reason
}

// Shift estimates the errors that come from traffic moving to an attribute's flakier values.
type Shift struct {
	Attribute string
	Errors    int64
}

// Ending says why a search ended.
type Ending string

const (
	NoMoreLeads  Ending = "no more leads"
	ListFull     Ending = "the list is full" // Any separate causes that were left out are no larger.
	OutOfBudget  Ending = "out of budget"    // A larger cause may be missing, even from a full list.
	SourceFailed Ending = "the source failed"
)

// Report says where the excess errors come from. Explained + Remaining is exactly Excess.
type Report struct {
	Total Counts

	// Excess is the errors during the incident beyond those that the overall rate before it would
	// give. It's negative if the rate fell.
	Excess int64

	Findings  []Finding // The largest excess comes first.
	Explained int64     // The sum of the findings' excess.
	Remaining int64     // This may be negative, as when other traffic improved.
	Shift     *Shift    // The largest shift in traffic, if any added errors. They're in Remaining.
	Rest      Counts    // The traffic that's in no finding.

	Unranked          []Unranked // Grouped by reason, with the most errors during the incident first.
	SkippedAttributes []string   // These had too many values for the budget, and weren't searched for leads.

	Queries int64 // This includes the retries.
	Ending  Ending
	Retried int64 // How many times a query was sent again.
}

var (
	ErrInconsistentTotal = errors.New("drilldown: the counts for all traffic are impossible")
	ErrNoBaseline        = errors.New("drilldown: there were no requests before the incident")
)

// Has says whether a request with these attributes is in the slice.
func (s Slice) Has(request map[string]string) bool {
	for _, condition := range s {
		if value, ok := request[condition.Attribute]; !ok || value != condition.Value {
			return false
		}
	}
	return true
}

// Passes says whether a request with these attributes should be counted.
func (f Filter) Passes(request map[string]string) bool {
	isExcluded := slices.ContainsFunc(f.Excluded, func(s Slice) bool { return s.Has(request) })
	return f.Slice.Has(request) && !isExcluded
}

func (s Slice) String() string {
	if len(s) == 0 {
		return "all traffic"
	}
	words := make([]string, len(s))
	for i, condition := range s {
		words[i] = condition.Attribute + "=" + condition.Value
	}
	return strings.Join(words, " ")
}

func (f Filter) String() string {
	text := f.Slice.String()
	for _, excluded := range f.Excluded {
		text += ", not (" + excluded.String() + ")"
	}
	return text
}
