package drilldown

import (
	"strconv"
	"strings"
	"testing"
)

// Every one of 100,000 customers is a lead here, since each has some traffic in the bad region.
func TestAnAttributeWithVeryManyValues(t *testing.T) {
	const customers = 100_000
	customer := numbered("customer", customers)
	region := Attribute{Name: "region", Values: []string{"eu", "us"}}

	source := sourceFunc(func(filter Filter) (Counts, error) {
		request, size := map[string]string{}, int64(customers)
		for _, condition := range filter.Slice {
			if condition.Attribute == "customer" {
				request["customer"], size = condition.Value, 1
			}
		}
		var counts Counts
		for name, extra := range map[string]int64{"eu": 500, "us": 0} {
			if request["region"] = name; filter.Passes(request) {
				counts.Before.Requests += 10_000 * size
				counts.During.Requests += 10_000 * size
				counts.During.Errors += extra * size
			}
		}
		return counts, nil
	})

	report, err := Explain(t.Context(), source, []Attribute{customer, region}, Options{Budget: 1_000_000})
	if err != nil {
		t.Fatal(err)
	}
	if len(report.Findings) != 1 || report.Findings[0].Filter.String() != "region=eu" ||
		report.Explained != 500*customers || report.Remaining != 0 || report.Ending != NoMoreLeads {
		t.Errorf("got %+v", report)
	}
}

func numbered(name string, values int) Attribute {
	attribute := Attribute{Name: name}
	for i := range values {
		attribute.Values = append(attribute.Values, strconv.Itoa(i))
	}
	return attribute
}

// Every other customer is a lead here, and none of them can be checked against the hosts.
func TestVeryManyLeadsThatCannotBeChecked(t *testing.T) {
	const customers = 100_000
	source := sourceFunc(func(filter Filter) (Counts, error) {
		if len(filter.Slice) == 0 {
			return Counts{Window{10_000 * customers, 0}, Window{10_000 * customers, 250 * customers}}, nil
		}
		n, err := strconv.Atoi(filter.Slice[0].Value)
		return Counts{Window{10_000, 0}, Window{10_000, int64(n % 2 * 500)}}, err
	})

	listed := []Attribute{numbered("customer", customers), numbered("host", 3*customers)}
	report, err := Explain(t.Context(), source, listed, Options{Budget: 3*customers + 1})
	if err != nil {
		t.Fatal(err)
	}
	if len(report.Findings) != 0 || len(report.Unranked) != customers/2 || report.Queries != customers+1 {
		t.Errorf("got %d findings, %d unranked and %d queries", len(report.Findings), len(report.Unranked), report.Queries)
	}
}

// A tenth of the customers rose clearly more than the others here, but not twice as much.
func TestVeryManyLeadsThatFallShort(t *testing.T) {
	const customers = 100_000
	source := sourceFunc(func(filter Filter) (Counts, error) {
		if len(filter.Slice) == 0 {
			return Counts{Window{100_000 * customers, 0}, Window{100_000 * customers, 4200 * customers}}, nil
		}
		n, err := strconv.Atoi(filter.Slice[0].Value)
		if n%10 == 0 {
			return Counts{Window{100_000, 0}, Window{100_000, 6000}}, err
		}
		return Counts{Window{100_000, 0}, Window{100_000, 4000}}, err
	})

	report, err := Explain(t.Context(), source, []Attribute{numbered("customer", customers)}, Options{Budget: 1_000_000})
	if err != nil {
		t.Fatal(err)
	}
	if len(report.Findings) != 0 || len(report.Unranked) != 0 || report.Ending != NoMoreLeads {
		t.Errorf("got %d findings and %d unranked (%s)", len(report.Findings), len(report.Unranked), report.Ending)
	}
}

// The same shift shows by customer and by region here, so each customer that rose a little more than
// the others looks guilty until the rest of the traffic has been measured.
func TestVeryManyLeadsBesideALargeShift(t *testing.T) {
	const customers = 100_000
	add := func(sum *Counts, part Counts, sign int64) {
		sum.Before.Requests += sign * part.Before.Requests
		sum.Before.Errors += sign * part.Before.Errors
		sum.During.Requests += sign * part.During.Requests
		sum.During.Errors += sign * part.During.Errors
	}
	cell := func(customer string) (map[string]string, Counts) {
		request := map[string]string{"customer": customer, "region": "us"}
		switch {
		case customer == "1":
			request["region"] = "eu"
			return request, Counts{Window{100e6, 30e6}, Window{600e6, 204e6}}
		case strings.HasSuffix(customer, "0"):
			return request, Counts{Window{100_000, 0}, Window{100_000, 6000}}
		}
		return request, Counts{Window{100_000, 0}, Window{100_000, 4000}}
	}

	listed := []Attribute{numbered("customer", customers), {Name: "region", Values: []string{"eu", "us"}}}
	totals := map[string]*Counts{"eu": {}, "us": {}}
	for _, customer := range listed[0].Values {
		request, counts := cell(customer)
		add(totals[request["region"]], counts, 1)
	}

	// A slice's conditions are sorted, so a customer comes first.
	source := sourceFunc(func(filter Filter) (sum Counts, _ error) {
		if len(filter.Slice) > 0 && filter.Slice[0].Attribute == "customer" {
			if request, counts := cell(filter.Slice[0].Value); filter.Passes(request) {
				sum = counts
			}
			return sum, nil
		}
		for region, counts := range totals {
			if filter.Passes(map[string]string{"region": region}) {
				add(&sum, *counts, 1)
			}
		}
		for _, excluded := range filter.Excluded {
			if request, counts := cell(excluded[0].Value); excluded[0].Attribute == "customer" && filter.Slice.Has(request) {
				add(&sum, counts, -1)
			}
		}
		return sum, nil
	})

	report, err := Explain(t.Context(), source, listed, Options{Budget: 1_000_000})
	if err != nil {
		t.Fatal(err)
	}
	if len(report.Findings) != 0 || report.Ending != NoMoreLeads {
		t.Errorf("got %d findings (%s)", len(report.Findings), report.Ending)
	}
}

// The findings are reviewed against all the answers, which mustn't take a pass over them for each.
func TestVeryManyFindings(t *testing.T) {
	const customers, bad = 100_000, 2000
	source := sourceFunc(func(filter Filter) (Counts, error) {
		if len(filter.Slice) == 0 {
			return Counts{Window{10_000 * customers, 0}, Window{10_000 * customers, 5000 * bad}}, nil
		}
		n, err := strconv.Atoi(filter.Slice[0].Value)
		if n < bad {
			return Counts{Window{10_000, 0}, Window{10_000, 5000}}, err
		}
		return Counts{Window{10_000, 0}, Window{10_000, 0}}, err
	})

	listed := []Attribute{numbered("customer", customers)}
	report, err := Explain(t.Context(), source, listed, Options{Budget: 1_000_000, MaxSlices: bad})
	if err != nil {
		t.Fatal(err)
	}
	if len(report.Findings) != bad || report.Remaining != 0 || report.Queries != customers+1 {
		t.Errorf("got %d findings, %d remaining and %d queries", len(report.Findings), report.Remaining, report.Queries)
	}
}

// A flaky customer that isn't listed fails over to eu. Asking about it leaves out all the others.
func TestUnlistedTrafficBesideVeryManyValues(t *testing.T) {
	const customers = 100_000
	for _, errors := range []int64{1, 11} {
		c := &crowd{}
		c.add(customers, rising(1000, 1, errors), rising(1000, 1, 1))
		c.add(1, Counts{During: Window{1e6, 3e5}}, Counts{Before: Window{1e6, 3e5}})

		listed := []Attribute{regions, numbered("customer", customers)}
		report, err := Explain(t.Context(), c, listed, Options{Budget: 1_000_000})
		if err != nil {
			t.Fatalf("%.200v", err)
		}
		if want := (errors - 1) * customers; report.Explained != want || len(report.Findings) > 1 {
			t.Errorf("%d findings explain %d, and not %d", len(report.Findings), report.Explained, want)
		}
	}
}
