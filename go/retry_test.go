package drilldown

import (
	"context"
	"errors"
	"fmt"
	"math"
	"reflect"
	"slices"
	"testing"
)

var regionAndClient = []Attribute{{Name: "region", Values: []string{"eu", "us"}}, {Name: "client", Values: []string{"web", "ios"}}}

var errDown = errors.New("down")

// strained has four cells, of which the two in eu got worse. It remembers each call's filter.
type strained struct {
	// fail returns the error for a call, if it has one. The first call is number 1.
	fail  func(call int) error
	calls []string
}

func (s *strained) Count(_ context.Context, filter Filter) (Counts, error) {
	s.calls = append(s.calls, filter.String())
	if err := s.fail(len(s.calls)); err != nil {
		return Counts{Window{5, 5}, Window{5, 5}}, err
	}
	var counts Counts
	for region, during := range map[string]int64{"eu": 26_000, "us": 1000} {
		for _, client := range regionAndClient[1].Values {
			if filter.Passes(map[string]string{"region": region, "client": client}) {
				counts.Before.Requests += 1_000_000
				counts.Before.Errors += 1000
				counts.During.Requests += 1_000_000
				counts.During.Errors += during
			}
		}
	}
	return counts, nil
}

// strain runs a search, and also returns the filter of each call.
func strain(ctx context.Context, options Options, fail func(call int) error) (*Report, []string, error) {
	service := &strained{fail: fail}
	report, err := Explain(ctx, service, regionAndClient, options)
	return report, service.calls, err
}

func never(int) error { return nil }

func onlyAt(failing int, err error) func(int) error {
	return func(call int) error {
		if call == failing {
			return err
		}
		return nil
	}
}

func expectUsual(t *testing.T, report *Report, err error, calls, retried int) {
	t.Helper()
	eu := Counts{Window{2_000_000, 2000}, Window{2_000_000, 52_000}}
	want := &Report{
		Total:     Counts{Window{4_000_000, 4000}, Window{4_000_000, 54_000}},
		Excess:    50_000,
		Findings:  []Finding{{Filter: Filter{Slice: Slice{{"region", "eu"}}}, Counts: eu, Excess: 50_000, FullyChecked: true}},
		Explained: 50_000,
		Rest:      Counts{Window{2_000_000, 2000}, Window{2_000_000, 2000}},
		Queries:   int64(calls),
		Ending:    NoMoreLeads,
		Retried:   int64(retried),
	}
	if err != nil || !reflect.DeepEqual(report, want) {
		t.Errorf("got %+v, %v\nwant %+v", report, err, want)
	}
}

// expectFailed is for a search whose third query was never answered.
func expectFailed(t *testing.T, report *Report, calls []string, retried int) {
	t.Helper()
	if len(calls) != 3+retried || len(slices.Compact(slices.Clone(calls))) != 3 {
		t.Errorf("the calls were %q", calls)
	}
	if len(report.Findings) > 0 || report.Remaining != 50_000 || report.Ending != SourceFailed ||
		report.Retried != int64(retried) || report.Queries != int64(len(calls)) {
		t.Errorf("got %+v", report)
	}
}

func TestAnyOneFailedCallIsSentAgain(t *testing.T) {
	_, usual, _ := strain(t.Context(), Options{}, never)
	for _, failure := range []error{errDown, context.DeadlineExceeded, context.Canceled} {
		for _, retries := range []int64{1, 3} {
			for at, filter := range usual {
				report, calls, err := strain(t.Context(), Options{Retries: retries}, onlyAt(at+1, failure))
				expectUsual(t, report, err, len(calls), 1)
				if !slices.Equal(calls, slices.Insert(slices.Clone(usual), at, filter)) {
					t.Errorf("when call %d failed with %v, the calls were %q", at+1, failure, calls)
				}
			}
		}
	}
}

func TestNothingIsSentAgainByDefault(t *testing.T) {
	report, calls, err := strain(t.Context(), Options{}, onlyAt(3, errDown))
	expectFailed(t, report, calls, 0)
	if !errors.Is(err, errDown) {
		t.Errorf("got %v", err)
	}
}

func TestEachQueryHasItsOwnRetries(t *testing.T) {
	_, usual, _ := strain(t.Context(), Options{}, never)
	report, calls, err := strain(t.Context(), Options{Retries: 2}, func(call int) error {
		if call%3 != 0 {
			return errDown
		}
		return nil
	})
	expectUsual(t, report, err, len(calls), 2*len(usual))
	var want []string
	for _, filter := range usual {
		want = append(want, filter, filter, filter)
	}
	if !slices.Equal(calls, want) {
		t.Errorf("the calls were %q", calls)
	}
}

type callError int

func (e callError) Error() string { return fmt.Sprintf("call %d failed", int(e)) }

func from(first int) func(int) error {
	return func(call int) error {
		if call >= first {
			return callError(call)
		}
		return nil
	}
}

func TestTheErrorIsTheLastTrys(t *testing.T) {
	report, calls, err := strain(t.Context(), Options{Retries: 2}, from(3))
	expectFailed(t, report, calls, 2)
	if !errors.Is(err, callError(5)) || errors.Is(err, callError(4)) {
		t.Errorf("got %v", err)
	}

	report, calls, err = strain(t.Context(), Options{Retries: 2}, from(1))
	if report != nil || len(calls) != 3 || !errors.Is(err, callError(3)) {
		t.Errorf("got %+v, %v after %q", report, err, calls)
	}
}

func TestNothingIsSentAgainOnceTheContextHasEnded(t *testing.T) {
	for retried := range 3 {
		ctx, cancel := context.WithCancel(t.Context())
		defer cancel()
		report, calls, err := strain(ctx, Options{Retries: 3}, func(call int) error {
			if call == 3+retried {
				cancel()
			}
			return from(3)(call)
		})
		expectFailed(t, report, calls, retried)
		if !errors.Is(err, callError(3+retried)) {
			t.Errorf("got %v", err)
		}
	}
}

func TestNothingIsSentAgainAfterAPanic(t *testing.T) {
	for _, last := range []int{3, 4} {
		service := &strained{fail: func(call int) error {
			if call == last {
				panic("boom")
			}
			return from(3)(call)
		}}
		func() {
			defer func() {
				if got := recover(); got != "boom" || len(service.calls) != last {
					t.Errorf("recovered %v after %q", got, service.calls)
				}
			}()
			Explain(t.Context(), service, regionAndClient, Options{Retries: 3})
		}()
	}
}

func TestInconsistentCountsAreNoFailure(t *testing.T) {
	service, asked := &strained{fail: never}, 0
	source := sourceFunc(func(filter Filter) (Counts, error) {
		counts, err := service.Count(t.Context(), filter)
		if filter.String() == "region=eu" {
			asked++
			counts.During.Errors = 3_000_000
		}
		return counts, err
	})
	report, err := Explain(t.Context(), source, regionAndClient, Options{Retries: 3})
	isListed := slices.ContainsFunc(report.Unranked, func(u Unranked) bool {
		return u.Filter.String() == "region=eu" && u.Reason == Inconsistent
	})
	if err != nil || asked != 1 || report.Retried != 0 || len(report.Findings) > 0 || !isListed {
		t.Errorf("got %+v, %v after asking %d times", report, err, asked)
	}
}

func TestRetriesCountAgainstTheBudget(t *testing.T) {
	report, calls, err := strain(t.Context(), Options{Budget: 20, Retries: math.MaxInt64}, from(3))
	expectFailed(t, report, calls, 17)
	if !errors.Is(err, callError(20)) {
		t.Errorf("got %v", err)
	}

	report, calls, err = strain(t.Context(), Options{Budget: 1, Retries: 1}, onlyAt(1, errDown))
	if report != nil || len(calls) != 1 || !errors.Is(err, errDown) {
		t.Errorf("got %+v, %v after %q", report, err, calls)
	}
}

func TestVeryManyRetries(t *testing.T) {
	const failures = 1_000_000
	report, calls, err := strain(t.Context(), Options{Budget: math.MaxInt64, Retries: failures}, func(call int) error {
		if call <= failures {
			return errDown
		}
		return nil
	})
	expectUsual(t, report, err, len(calls), failures)
}

// fleeting is a context that ends once it has been checked so many times.
type fleeting struct {
	context.Context
	checks int
}

func (c *fleeting) Err() error {
	if c.checks--; c.checks < 0 {
		return context.Canceled
	}
	return nil
}

func TestRetriedIsExactWheneverTheContextEnds(t *testing.T) {
	for checks := 3; checks < 10; checks++ {
		report, calls, err := strain(&fleeting{t.Context(), checks}, Options{Retries: 100}, from(3))
		expectFailed(t, report, calls, checks-3)
		if !errors.Is(err, callError(len(calls))) {
			t.Errorf("got %v after %q", err, calls)
		}
	}
}

func TestAQueryThatWasNeverSentIsNotCounted(t *testing.T) {
	ctx, cancel := context.WithCancel(t.Context())
	defer cancel()
	report, calls, err := strain(ctx, Options{}, func(call int) error {
		if call == 3 {
			cancel()
		}
		return nil
	})
	if len(calls) != 3 || report.Queries != 3 || report.Ending != SourceFailed || !errors.Is(err, context.Canceled) {
		t.Errorf("got %+v, %v after %q", report, err, calls)
	}
}

func TestQueriesIsTheNumberOfCallsWheneverTheContextEnds(t *testing.T) {
	everyOther := func(call int) error { return []error{errDown, nil}[call%2] }
	for _, fail := range []func(int) error{never, everyOther, from(4)} {
		for checks := range 30 {
			report, calls, err := strain(&fleeting{t.Context(), checks}, Options{Retries: 2}, fail)
			if report == nil {
				if len(calls) > 0 || !errors.Is(err, context.Canceled) {
					t.Errorf("after %d checks, got %v and the calls %q", checks, err, calls)
				}
				continue
			}
			retried := len(calls) - len(slices.Compact(slices.Clone(calls)))
			if report.Queries != int64(len(calls)) || report.Retried != int64(retried) ||
				(err != nil) != (report.Ending == SourceFailed) {
				t.Errorf("after %d checks, Queries is %d for %d calls: %+v, %v", checks, report.Queries, len(calls), report, err)
			}
		}
	}
}
