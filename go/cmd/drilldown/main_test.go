package main

import (
	"context"
	"errors"
	"fmt"
	"os"
	"strings"
	"testing"

	"drilldown"
)

// In this incident, v2 fails 6% more often in eu and ios fails 1.5% more often everywhere. The flaky
// batch client also has three times its usual share, and a new v3 is failing.
func TestTheSampleIncident(t *testing.T) {
	input, err := os.Open("testdata/incident.csv")
	if err != nil {
		t.Fatal(err)
	}
	defer input.Close()

	var output strings.Builder
	if err := run(input, &output, drilldown.Options{}); err != nil {
		t.Fatal(err)
	}
	want := `    8398  excess errors in all traffic (2900/1000000 -> 10140/600400)
    4590  region=eu version=v2 (348/120000 -> 5004/72000)
    1980  client=ios, not (region=eu version=v2) (264/264000 -> 2112/132000)
    1828  remaining

About 1709 errors come from a shift in traffic by client.
Not ranked: version=v3 (0/0 -> 120/400): too few requests.
Queries: 80 (no more leads).
`
	if output.String() != want {
		t.Errorf("got\n%s\nwant\n%s", &output, want)
	}
}

func TestBadTablesAreRefused(t *testing.T) {
	header := "a," + strings.Join(countColumns, ",") + "\n"
	for input, want := range map[string]string{
		"":                      "the header has to end with",
		"a,b\n":                 "the header has to end with",
		"a," + header:           `two columns are called "a"`,
		header:                  "no requests before",
		header + "x,1,0,1\n":    "wrong number of fields",
		header + "x,1,0,-1,0\n": `row 1: "-1" isn't a count`,
		header + "x,1,2,1,0\n":  "impossible",
		header + "x,9223372036854775807,0,1,0\ny,1,0,1,0\n": "row 2: the total of requests_before",
	} {
		err := run(strings.NewReader(input), &strings.Builder{}, drilldown.Options{})
		if err == nil || !strings.Contains(err.Error(), want) {
			t.Errorf("for %q, got %v, want %q", input, err, want)
		}
	}
}

const calmUS = `region,client,version,requests_before,errors_before,requests_during,errors_during
%sus,web,v1,100000,100,100000,100
us,web,v2,100000,100,100000,100
us,ios,v1,100000,100,100000,100
us,ios,v2,100000,100,100000,100
`

// No combination's rate changes here, but in eu each client and each version looks worse.
var hiddenShift = fmt.Sprintf(calmUS, `eu,web,v1,100000,10000,190000,19000
eu,web,v2,100000,100,10000,10
eu,ios,v1,100000,100,10000,10
eu,ios,v2,100000,10000,190000,19000
`)

var badRegion = fmt.Sprintf(calmUS, `eu,web,v1,100000,100,100000,5100
eu,web,v2,100000,100,100000,5100
eu,ios,v1,100000,100,100000,5100
eu,ios,v2,100000,100,100000,5100
`)

// failing is a table that only gives so many answers.
type failing struct {
	*table
	answers int
}

func (f *failing) Count(ctx context.Context, filter drilldown.Filter) (drilldown.Counts, error) {
	if f.answers == 0 {
		return drilldown.Counts{}, errors.New("down")
	}
	f.answers--
	return f.table.Count(ctx, filter)
}

func TestAFindingThatIsOnlyPartlyCheckedIsMarked(t *testing.T) {
	metrics, err := readTable(strings.NewReader(hiddenShift))
	if err != nil {
		t.Fatal(err)
	}
	marked := func(budget int64, answers int) int {
		source := &failing{metrics, answers}
		report, _ := drilldown.Explain(t.Context(), source, metrics.attributes, drilldown.Options{Budget: budget})
		if text := format(report); strings.Count(text, ") [partly checked]\n") != len(report.Findings) {
			t.Errorf("with a budget of %d and %d answers, got\n%s", budget, answers, text)
		}
		return len(report.Findings)
	}

	var byBudget, byFailure int
	for n := 1; n <= 40; n++ {
		byBudget += marked(int64(n), n)
		byFailure += marked(30, n)
	}
	if byDefault := marked(0, 1000); byBudget == 0 || byFailure == 0 || byDefault != 0 {
		t.Errorf("got %d findings by budget, %d by failure and %d by default", byBudget, byFailure, byDefault)
	}
}

func TestAFullyCheckedFindingIsNotMarked(t *testing.T) {
	var output strings.Builder
	err := run(strings.NewReader(badRegion), &output, drilldown.Options{})
	want := ")\n   20000  region=eu (400/400000 -> 20400/400000)\n       0  remaining\n"
	if err != nil || !strings.Contains(output.String(), want) {
		t.Errorf("got %v and\n%s", err, &output)
	}
}
