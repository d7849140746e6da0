package drilldown

import (
	"strconv"
	"testing"
)

// Every one of 100,000 customers is a lead here, since each has some traffic in the bad region.
func TestAnAttributeWithVeryManyValues(t *testing.T) {
	const customers = 100_000
	customer := Attribute{Name: "customer"}
	for i := range customers {
		customer.Values = append(customer.Values, strconv.Itoa(i))
	}
	region := Attribute{"region", []string{"eu", "us"}}

	source := sourceFunc(func(filter Filter) (Counts, error) {
		request, size := map[string]string{}, int64(customers)
		for _, condition := range filter.Slice {
			if condition.Attribute == "customer" {
				request["customer"], size = condition.Value, 1
			}
		}
		var counts Counts
		for name, extra := range map[string]int64{"eu": 500, "us": 0} {
			if request["region"] = name; filter.Passes(request) {
				counts.Before.Requests += 10_000 * size
				counts.During.Requests += 10_000 * size
				counts.During.Errors += extra * size
			}
		}
		return counts, nil
	})

	report, err := Explain(t.Context(), source, []Attribute{customer, region}, Options{Budget: 1_000_000})
	if err != nil {
		t.Fatal(err)
	}
	if len(report.Findings) != 1 || report.Findings[0].Filter.String() != "region=eu" ||
		report.Explained != 500*customers || report.Remaining != 0 || report.Ending != NoMoreLeads {
		t.Errorf("got %+v", report)
	}
}
