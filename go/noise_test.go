package drilldown

// These tests use traffic with chance in it and dozens of attributes, as a real service has.

import (
	"context"
	"fmt"
	"math"
	"math/rand/v2"
	"slices"
	"testing"
)

const (
	attributeCount = 24
	valueCount     = 6
	cohortCount    = 4000
)

// A cohort is requests that share every attribute. Its rate and volume are the true ones.
type cohort struct {
	values                         [attributeCount]int
	rate, addedRate, volume, surge float64
	counts                         Counts
}

type world struct {
	cohorts    []cohort
	attributes []Attribute
	random     *rand.Rand
}

// Attribute 0 is called "a", and its value 0 is called "0". Low values have more of the traffic.
func newWorld(seed uint64) *world {
	w := &world{random: rand.New(rand.NewPCG(seed, 0))}
	for i := range attributeCount {
		attribute := Attribute{Name: string(rune('a' + i))}
		for value := range valueCount {
			attribute.Values = append(attribute.Values, fmt.Sprint(value))
		}
		w.attributes = append(w.attributes, attribute)
	}
	for range cohortCount {
		c := cohort{rate: 0.002 * w.random.ExpFloat64(), volume: 100 + 900*w.random.Float64(), surge: 1}
		for i := range c.values {
			c.values[i] = min(w.random.IntN(valueCount), w.random.IntN(valueCount))
		}
		w.cohorts = append(w.cohorts, c)
	}
	return w
}

func (c *cohort) isIn(slice Slice) bool {
	for _, condition := range slice {
		if c.values[condition.Attribute[0]-'a'] != int(condition.Value[0]-'0') {
			return false
		}
	}
	return true
}

func (w *world) change(slice Slice, change func(*cohort)) {
	for i := range w.cohorts {
		if w.cohorts[i].isIn(slice) {
			change(&w.cohorts[i])
		}
	}
}

func (w *world) draw(requests, rate float64) Window {
	window := Window{Requests: int64(requests)}
	for at := 0.0; ; window.Errors++ {
		// The gaps between errors are geometric.
		at += 1 + math.Floor(w.random.ExpFloat64()/-math.Log1p(-rate))
		if at > float64(window.Requests) {
			return window
		}
	}
}

// explain draws the counts, with a past four times as long as the incident, and searches them.
func (w *world) explain(t *testing.T) *Report {
	w.change(nil, func(c *cohort) {
		c.counts = Counts{w.draw(4*c.volume, c.rate), w.draw(c.volume*c.surge, c.rate+c.addedRate)}
	})
	report, err := Explain(t.Context(), w, w.attributes, Options{})
	if err != nil {
		t.Fatal(err)
	}
	return report
}

func (w *world) Count(_ context.Context, filter Filter) (Counts, error) {
	var sum Counts
	w.change(filter.Slice, func(c *cohort) {
		if !slices.ContainsFunc(filter.Excluded, c.isIn) {
			sum.Before.Requests += c.counts.Before.Requests
			sum.Before.Errors += c.counts.Before.Errors
			sum.During.Requests += c.counts.During.Requests
			sum.During.Errors += c.counts.During.Errors
		}
	})
	return sum, nil
}

func TestNoisyIncidents(t *testing.T) {
	wide := Slice{{"c", "3"}}
	pair := Slice{{"e", "1"}, {"t", "2"}}
	triple := Slice{{"b", "0"}, {"k", "2"}, {"x", "1"}}
	flaky := Slice{{"m", "4"}}
	flakyCorner := Slice{{"g", "1"}, {"m", "4"}}

	for _, test := range []struct {
		name          string
		causes        []Slice
		flaky, busier Slice
	}{
		{name: "nothing happened"},
		{name: "one attribute", causes: []Slice{wide}},
		{name: "three attributes", causes: []Slice{triple}},
		{name: "three causes", causes: []Slice{wide, pair, triple}},
		{name: "a flaky slice got busier", flaky: flaky, busier: flaky},
		{name: "part of a flaky slice got busier", flaky: flaky, busier: flakyCorner},
		{name: "a flaky corner got busier", flaky: flakyCorner, busier: flakyCorner},
		{name: "a cause beside a shift", causes: []Slice{pair}, flaky: flaky, busier: flaky},
	} {
		t.Run(test.name, func(t *testing.T) {
			t.Parallel()
			for seed := range uint64(20) {
				w := newWorld(seed)
				if test.flaky != nil {
					w.change(test.flaky, func(c *cohort) { c.rate = 0.05 })
					w.change(test.busier, func(c *cohort) { c.surge = 5 })
				}
				var want, got []string
				for _, cause := range test.causes {
					w.change(cause, func(c *cohort) { c.addedRate += 0.05 })
					want = append(want, cause.String())
				}
				report := w.explain(t)
				for _, finding := range report.Findings {
					got = append(got, finding.Filter.Slice.String())
				}
				if !slices.Equal(got, want) {
					t.Errorf("seed %d: found %q, want %q (%s, %d queries)", seed, got, want, report.Ending, report.Queries)
				}
			}
		})
	}
}
