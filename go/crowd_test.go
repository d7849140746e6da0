package drilldown

// These tests put thousands of small causes beside a large one.

import (
	"context"
	"strconv"
	"testing"
	"time"
)

// A crowd is traffic by customer and region, which it counts without going through every customer.
type crowd struct {
	customers []regional
	total     regional
}

var regions = Attribute{Name: "region", Values: []string{"eu", "us"}}

// regional has the counts in each of the regions.
type regional [2]Counts

func sum(a, b Counts, sign int64) Counts {
	return Counts{
		Window{a.Before.Requests + sign*b.Before.Requests, a.Before.Errors + sign*b.Before.Errors},
		Window{a.During.Requests + sign*b.During.Requests, a.During.Errors + sign*b.During.Errors},
	}
}

func rising(requests, before, during int64) Counts {
	return Counts{Window{requests, before}, Window{requests, during}}
}

func (c *crowd) add(customers int, eu, us Counts) {
	for range customers {
		c.customers = append(c.customers, regional{eu, us})
		c.total = regional{sum(c.total[0], eu, 1), sum(c.total[1], us, 1)}
	}
}

func (c *crowd) Count(_ context.Context, filter Filter) (counts Counts, _ error) {
	for at, region := range regions.Values {
		customer, isHere := customerIn(filter.Slice, region)
		excluded := map[int]bool{}
		for _, slice := range filter.Excluded {
			if other, isHere := customerIn(slice, region); isHere {
				excluded[other] = true
			}
		}
		switch {
		case !isHere || excluded[everyone] || excluded[customer]:
		case customer != everyone:
			counts = sum(counts, c.customers[customer][at], 1)
		default:
			counts = sum(counts, c.total[at], 1)
			for other := range excluded {
				counts = sum(counts, c.customers[other][at], -1)
			}
		}
	}
	return counts, nil
}

const everyone = -1

// customerIn returns the customer that a slice names, and whether the slice reaches the region.
func customerIn(slice Slice, region string) (customer int, isHere bool) {
	customer, isHere = everyone, true
	for _, condition := range slice {
		if condition.Attribute == "region" {
			isHere = condition.Value == region
		} else {
			customer, _ = strconv.Atoi(condition.Value)
		}
	}
	return customer, isHere
}

func TestAShortListIsQuickBesideThousandsOfSmallCauses(t *testing.T) {
	const small = 4000
	var none Counts
	for name, add := range map[string]func(*crowd){
		"their region stands out more than they do": func(c *crowd) {
			c.add(small, none, rising(200, 0, 200))
		},
		"each has enough errors for the list": func(c *crowd) {
			c.add(small, none, rising(400, 20, 220))
		},
		"each is larger than the last": func(c *crowd) {
			c.add(1, none, rising(1e9, 1e6, 1e6))
			for n := range int64(small) {
				c.add(1, none, rising(4000+4*n+n*n/1000, 0, 4000+n))
			}
		},
		"there are very many calm customers": func(c *crowd) {
			c.add(small, none, rising(200, 0, 200))
			c.add(50_000, none, rising(1000, 1, 1))
		},
		"other traffic is too flaky to beat unmeasured": func(c *crowd) {
			c.add(small, none, rising(400, 0, 220))
			c.add(1, none, rising(1e8, 4e7, 4e7))
		},
	} {
		t.Run(name, func(t *testing.T) {
			c := &crowd{}
			c.add(1, rising(1e6, 1000, 11_000), rising(1e7, 10_000, 10_000))
			add(c)

			// Each takes under a second. A list of all the causes would take many minutes.
			ctx, cancel := context.WithTimeout(t.Context(), time.Minute)
			defer cancel()
			listed := []Attribute{regions, numbered("customer", len(c.customers))}
			report, err := Explain(ctx, c, listed, Options{Budget: 1_000_000})
			if err != nil {
				t.Fatalf("%.200v", err)
			}
			if len(report.Findings) != 5 || report.Ending != ListFull {
				t.Fatalf("got %d findings (%s)", len(report.Findings), report.Ending)
			}
			if first := report.Findings[0]; first.Filter.Slice.String() != "region=eu" || first.Excess != 10_000 {
				t.Errorf("%v comes first, with %d", first.Filter.Slice, first.Excess)
			}
		})
	}
}

// Here eu only rose twice as much as us once nearly all the small causes are out of the way. Its own
// customers are the next leads, and each has too few errors for the list.
func TestABroadCauseIsKeptWholeBesideManySmallOnes(t *testing.T) {
	for small := 1080; small <= 1880; small += 200 {
		c := &crowd{}
		c.add(500, rising(10_000, 10, 62), Counts{})
		c.add(500, rising(10_000, 10, 158), Counts{})
		c.add(1, Counts{}, rising(1e8, 100_000, 500_000))
		c.add(small, Counts{}, rising(3000, 0, 400))

		listed := []Attribute{regions, numbered("customer", len(c.customers))}
		report, err := Explain(t.Context(), c, listed, Options{Budget: 100_000})
		if err != nil {
			t.Fatal(err)
		}
		if first := report.Findings[0]; first.Filter.Slice.String() != "region=eu" || first.Excess != 100_000 {
			t.Errorf("beside %d causes, %v comes first, with %d", small, first.Filter.Slice, first.Excess)
		}
	}
}

// The customers are marked here, and stand for builds.
func TestABadBuildIsFoundAmongVeryMany(t *testing.T) {
	fresh := func(requests, errors int64) Counts { return Counts{During: Window{requests, errors}} }
	for name, test := range map[string]struct {
		builds   int
		each     Counts
		findings int
	}{
		"old ones":         {100_000, rising(10_000, 10, 10), 1},
		"healthy new ones": {100_000, fresh(1000, 1), 1},
		"failing new ones": {500, fresh(1000, 200), 5},
	} {
		t.Run(name, func(t *testing.T) {
			c := &crowd{}
			c.add(1, fresh(1e6, 1e5), fresh(1e6, 1e5))
			c.add(1, rising(1e9, 1e6, 1e6), rising(1e9, 1e6, 1e6))
			c.add(test.builds, test.each, test.each)

			builds := numbered("customer", len(c.customers))
			builds.Rollout = true
			report, err := Explain(t.Context(), c, []Attribute{regions, builds}, Options{Budget: 1_000_000})
			if err != nil {
				t.Fatalf("%.200v", err)
			}
			if len(report.Findings) != test.findings || len(report.Unranked) != 0 {
				t.Fatalf("got %d findings and %d unranked", len(report.Findings), len(report.Unranked))
			}
			first := report.Findings[0]
			if first.Filter.String() != "customer=0" || first.Excess != 198_000 || !first.FullyChecked {
				t.Errorf("%+v comes first", first)
			}
		})
	}
}
