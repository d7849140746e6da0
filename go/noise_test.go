package drilldown

// These tests use traffic with chance in it and dozens of attributes, as a real service has.

import (
	"context"
	"fmt"
	"math"
	"math/rand/v2"
	"slices"
	"testing"
)

const (
	attributeCount = 24
	valueCount     = 6
	cohortCount    = 4000
)

// A cohort is requests that share every attribute. Its rate and volume are the true ones.
type cohort struct {
	values                         [attributeCount]int
	rate, addedRate, volume, surge float64
	isNew                          bool
	counts                         Counts
}

type world struct {
	cohorts    []cohort
	attributes []Attribute
	random     *rand.Rand
}

// Attribute 0 is called "a", and its value 0 is called "0". Low values have more of the traffic.
func newWorld(seed uint64) *world {
	w := &world{random: rand.New(rand.NewPCG(seed, 0))}
	for i := range attributeCount {
		attribute := Attribute{Name: string(rune('a' + i))}
		for value := range valueCount {
			attribute.Values = append(attribute.Values, fmt.Sprint(value))
		}
		w.attributes = append(w.attributes, attribute)
	}
	for range cohortCount {
		c := cohort{rate: 0.002 * w.random.ExpFloat64(), volume: 100 + 900*w.random.Float64(), surge: 1}
		for i := range c.values {
			c.values[i] = min(w.random.IntN(valueCount), w.random.IntN(valueCount))
		}
		w.cohorts = append(w.cohorts, c)
	}
	return w
}

func (c *cohort) isIn(slice Slice) bool {
	for _, condition := range slice {
		if c.values[condition.Attribute[0]-'a'] != int(condition.Value[0]-'0') {
			return false
		}
	}
	return true
}

func (w *world) change(slice Slice, change func(*cohort)) {
	for i := range w.cohorts {
		if w.cohorts[i].isIn(slice) {
			change(&w.cohorts[i])
		}
	}
}

func (w *world) draw(requests, rate float64) Window {
	window := Window{Requests: int64(requests)}
	for at := 0.0; ; window.Errors++ {
		// The gaps between errors are geometric.
		at += 1 + math.Floor(w.random.ExpFloat64()/-math.Log1p(-rate))
		if at > float64(window.Requests) {
			return window
		}
	}
}

// explain draws the counts, with a past four times as long as the incident, and searches them.
func (w *world) explain(t *testing.T) *Report {
	w.change(nil, func(c *cohort) {
		c.counts = Counts{w.draw(4*c.volume, c.rate), w.draw(c.volume*c.surge, c.rate+c.addedRate)}
		if c.isNew {
			c.counts.Before = Window{}
		}
	})
	report, err := Explain(t.Context(), w, w.attributes, Options{})
	if err != nil {
		t.Fatal(err)
	}
	return report
}

func (w *world) Count(_ context.Context, filter Filter) (Counts, error) {
	var sum Counts
	w.change(filter.Slice, func(c *cohort) {
		if !slices.ContainsFunc(filter.Excluded, c.isIn) {
			sum.Before.Requests += c.counts.Before.Requests
			sum.Before.Errors += c.counts.Before.Errors
			sum.During.Requests += c.counts.During.Requests
			sum.During.Errors += c.counts.During.Errors
		}
	})
	return sum, nil
}

func TestNoisyIncidents(t *testing.T) {
	wide := Slice{{"c", "3"}}
	pair := Slice{{"e", "1"}, {"t", "2"}}
	triple := Slice{{"b", "0"}, {"k", "2"}, {"x", "1"}}
	flaky := Slice{{"m", "4"}}
	flakyCorner := Slice{{"g", "1"}, {"m", "4"}}

	for _, test := range []struct {
		name          string
		causes        []Slice
		flaky, busier Slice
	}{
		{name: "nothing happened"},
		{name: "one attribute", causes: []Slice{wide}},
		{name: "three attributes", causes: []Slice{triple}},
		{name: "three causes", causes: []Slice{wide, pair, triple}},
		{name: "a flaky slice got busier", flaky: flaky, busier: flaky},
		{name: "part of a flaky slice got busier", flaky: flaky, busier: flakyCorner},
		{name: "a flaky corner got busier", flaky: flakyCorner, busier: flakyCorner},
		{name: "a cause beside a shift", causes: []Slice{pair}, flaky: flaky, busier: flaky},
	} {
		t.Run(test.name, func(t *testing.T) {
			t.Parallel()
			for seed := range uint64(20) {
				w := newWorld(seed)
				if test.flaky != nil {
					w.change(test.flaky, func(c *cohort) { c.rate = 0.05 })
					w.change(test.busier, func(c *cohort) { c.surge = 5 })
				}
				var want, got []string
				for _, cause := range test.causes {
					w.change(cause, func(c *cohort) { c.addedRate += 0.05 })
					want = append(want, cause.String())
				}
				report := w.explain(t)
				for _, finding := range report.Findings {
					got = append(got, finding.Filter.Slice.String())
				}
				if !slices.Equal(got, want) {
					t.Errorf("seed %d: found %q, want %q (%s, %d queries)", seed, got, want, report.Ending, report.Queries)
				}
			}
		})
	}
}

// deploy moves 15% to 25% of each cohort, depending on its "b", to a new value of "a". That fails
// 5% more often.
func (w *world) deploy() {
	w.attributes[0].Values = append(w.attributes[0].Values, fmt.Sprint(valueCount))
	var shares [valueCount]float64
	for i := range shares {
		shares[i] = 0.15 + 0.1*w.random.Float64()
	}
	for i, c := range w.cohorts {
		c.values[0], c.isNew, c.addedRate, c.surge = valueCount, true, 0.05, shares[c.values[1]]
		w.cohorts[i].surge -= c.surge
		w.cohorts = append(w.cohorts, c)
	}
}

// outage raises each cohort's rate by 4 to 6 points, depending on two of its attributes.
func (w *world) outage() {
	var added [valueCount][valueCount]float64
	for i := range valueCount * valueCount {
		added[i/valueCount][i%valueCount] = 0.04 + 0.02*w.random.Float64()
	}
	w.change(nil, func(c *cohort) { c.addedRate = added[c.values[0]][c.values[1]] })
}

func TestARiseThatAllTrafficSharesIsNotBlamed(t *testing.T) {
	for name, incident := range map[string]func(*world){"deploy": (*world).deploy, "outage": (*world).outage} {
		t.Run(name, func(t *testing.T) {
			t.Parallel()
			for seed := range uint64(40) {
				w := newWorld(seed)
				incident(w)
				if report := w.explain(t); len(report.Findings) > 0 {
					t.Errorf("seed %d: %v was blamed", seed, report.Findings[0].Filter)
				}
			}
		})
	}
}

func TestAMarkedDeployIsBlamed(t *testing.T) {
	t.Parallel()
	for seed := range uint64(20) {
		w := newWorld(seed)
		w.deploy()
		w.attributes[0].Rollout = true
		report := w.explain(t)
		if len(report.Findings) != 1 || report.Findings[0].Filter.String() != "a=6" || !report.Findings[0].New ||
			report.Explained < report.Excess*95/100 || len(report.Unranked) != 0 {
			t.Errorf("seed %d: got %+v", seed, report)
		}
	}
}

// The new value is healthy, but it has only reached a slice that breaks for another reason.
func TestACanaryIsNotBlamedForWhereItRuns(t *testing.T) {
	t.Parallel()
	broken := Slice{{"t", "2"}}
	for seed := range uint64(20) {
		w := newWorld(seed)
		w.attributes[0].Values = append(w.attributes[0].Values, fmt.Sprint(valueCount))
		w.attributes[0].Rollout = true
		for i, c := range w.cohorts {
			if c.isIn(broken) {
				w.cohorts[i].addedRate, w.cohorts[i].surge = 0.05, 0.2
				c.values[0], c.isNew, c.addedRate, c.surge = valueCount, true, 0.05, 0.8
				w.cohorts = append(w.cohorts, c)
			}
		}
		report := w.explain(t)
		if len(report.Findings) != 1 || report.Findings[0].Filter.String() != broken.String() || len(report.Unranked) != 0 {
			t.Errorf("seed %d: got %+v", seed, report)
		}
	}
}
