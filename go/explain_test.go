package drilldown

import (
	"context"
	"errors"
	"reflect"
	"runtime"
	"sync"
	"testing"
)

type sourceFunc func(Filter) (Counts, error)

func (f sourceFunc) Count(_ context.Context, filter Filter) (Counts, error) { return f(filter) }

// An empty value and one that isn't ASCII both have to survive the trip through C.
var attributes = []Attribute{{Name: "region", Values: []string{"zürich", "us", ""}}, {Name: "version", Values: []string{"v1", "v2"}}}

// incident has six cells. Each has 10 errors in 10,000 requests, and then extra errors if it's in
// zürich or on v2.
func incident(extra int64) sourceFunc {
	return func(filter Filter) (Counts, error) {
		var counts Counts
		for _, region := range attributes[0].Values {
			for _, version := range attributes[1].Values {
				if !filter.Passes(map[string]string{"region": region, "version": version}) {
					continue
				}
				counts.Before.Requests += 10_000
				counts.Before.Errors += 10
				counts.During.Requests += 10_000
				counts.During.Errors += 10
				if region == "zürich" {
					counts.During.Errors += 2 * extra
				}
				if version == "v2" {
					counts.During.Errors += extra
				}
			}
		}
		return counts, nil
	}
}

func TestAWholeReportArrives(t *testing.T) {
	var queries int64
	source := sourceFunc(func(filter Filter) (Counts, error) {
		queries++
		return incident(500)(filter)
	})
	tooMany := Attribute{Name: "host", Values: []string{"a", "b", "c", "d", "e", "f"}}
	got, err := Explain(t.Context(), source, append(attributes, tooMany, Attribute{}), Options{Budget: 30})

	zurich := Slice{{"region", "zürich"}}
	want := &Report{
		Total:  Counts{Window{60_000, 60}, Window{60_000, 3560}},
		Excess: 3500,
		Findings: []Finding{
			{Filter{zurich, nil}, Counts{Window{20_000, 20}, Window{20_000, 2520}}, 2500, true, false, Window{}},
			{Filter{Slice{{"version", "v2"}}, []Slice{zurich}}, Counts{Window{20_000, 20}, Window{20_000, 1020}}, 1000, true, false, Window{}},
		},
		Explained:         3500,
		Rest:              Counts{Window{20_000, 20}, Window{20_000, 20}},
		SkippedAttributes: []string{"host"},
		Queries:           queries,
		Ending:            NoMoreLeads,
	}
	if err != nil || !reflect.DeepEqual(got, want) {
		t.Fatalf("got %+v, %v\nwant %+v", got, err, want)
	}
}

func TestAnUnusableTotalIsAnError(t *testing.T) {
	down := errors.New("down")
	for want, source := range map[error]sourceFunc{
		down:                 func(Filter) (Counts, error) { return Counts{}, down },
		ErrNoBaseline:        func(Filter) (Counts, error) { return Counts{}, nil },
		ErrInconsistentTotal: func(Filter) (Counts, error) { return Counts{Before: Window{1, 2}}, nil },
	} {
		if report, err := Explain(t.Context(), source, nil, Options{}); report != nil || !errors.Is(err, want) {
			t.Errorf("got %v, %v; want %v", report, err, want)
		}
	}
}

func TestBadArgumentsAreRefusedBeforeAnyQuery(t *testing.T) {
	source := sourceFunc(func(Filter) (Counts, error) { panic("asked") })
	for _, options := range []Options{{Budget: -1}, {MinSample: -1}, {MaxSlices: -1}, {Retries: -1}} {
		if _, err := Explain(t.Context(), source, attributes, options); err == nil {
			t.Errorf("%+v was accepted", options)
		}
	}
	if _, err := Explain(t.Context(), source, []Attribute{{Name: "region", Values: []string{"\xff"}}}, Options{}); err == nil {
		t.Error("a value that isn't UTF-8 was accepted")
	}
}

func TestCancelingKeepsWhatWasFound(t *testing.T) {
	ctx, cancel := context.WithCancel(t.Context())
	defer cancel()
	source := sourceFunc(func(filter Filter) (Counts, error) {
		if ctx.Err() != nil {
			t.Error("asked after the cancel")
		}
		if len(filter.Excluded) > 0 {
			cancel()
		}
		return incident(500)(filter)
	})
	report, err := Explain(ctx, source, attributes, Options{})
	if !errors.Is(err, context.Canceled) || report.Ending != SourceFailed || report.Explained != 2500 {
		t.Fatalf("got %+v, %v", report, err)
	}
}

func TestASourcesPanicReachesTheCaller(t *testing.T) {
	defer func() {
		if got := recover(); got != "boom" {
			t.Errorf("recovered %v", got)
		}
	}()
	source := sourceFunc(func(filter Filter) (Counts, error) {
		if len(filter.Slice) == 2 {
			panic("boom")
		}
		return incident(500)(filter)
	})
	Explain(t.Context(), source, attributes, Options{})
}

func TestSearchesAtTheSameTimeKeepToTheirOwnSources(t *testing.T) {
	var group sync.WaitGroup
	for extra := int64(500); extra < 532; extra++ {
		group.Add(1)
		go func() {
			defer group.Done()
			for range 20 {
				report, err := Explain(t.Context(), incident(extra), attributes, Options{})
				if err != nil || report.Explained != 7*extra {
					t.Errorf("with %d extra errors, got %+v, %v", extra, report, err)
				}
			}
		}()
	}
	group.Wait()
}

func TestASourceMayEndItsGoroutine(t *testing.T) {
	for range 50 {
		done := make(chan struct{})
		go func() {
			defer close(done)
			source := sourceFunc(func(Filter) (Counts, error) {
				runtime.Goexit()
				return Counts{}, nil
			})
			Explain(t.Context(), source, attributes, Options{})
		}()
		<-done
		if report, err := Explain(t.Context(), incident(500), attributes, Options{}); err != nil || report.Explained != 3500 {
			t.Fatalf("the next search got %+v, %v", report, err)
		}
	}
}
