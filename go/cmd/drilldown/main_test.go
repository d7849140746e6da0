package main

import (
	"os"
	"strings"
	"testing"

	"drilldown"
)

// In this incident, v2 fails 6% more often in eu and ios fails 1.5% more often everywhere. The flaky
// batch client also has three times its usual share, and a new v3 is failing.
func TestTheSampleIncident(t *testing.T) {
	input, err := os.Open("testdata/incident.csv")
	if err != nil {
		t.Fatal(err)
	}
	defer input.Close()

	var output strings.Builder
	if err := run(input, &output, drilldown.Options{}); err != nil {
		t.Fatal(err)
	}
	want := `    8398  excess errors in all traffic (2900/1000000 -> 10140/600400)
    4590  region=eu version=v2 (348/120000 -> 5004/72000)
    1980  client=ios, not (region=eu version=v2) (264/264000 -> 2112/132000)
    1828  remaining

About 1709 errors come from a shift in traffic by client.
Not ranked: version=v3 (0/0 -> 120/400): too few requests.
Queries: 80 (no more leads).
`
	if output.String() != want {
		t.Errorf("got\n%s\nwant\n%s", &output, want)
	}
}

func TestBadTablesAreRefused(t *testing.T) {
	header := "a," + strings.Join(countColumns, ",") + "\n"
	for input, want := range map[string]string{
		"":                      "the header has to end with",
		"a,b\n":                 "the header has to end with",
		"a," + header:           `two columns are called "a"`,
		header:                  "no requests before",
		header + "x,1,0,1\n":    "wrong number of fields",
		header + "x,1,0,-1,0\n": `row 1: "-1" isn't a count`,
		header + "x,1,2,1,0\n":  "impossible",
		header + "x,9223372036854775807,0,1,0\ny,1,0,1,0\n": "row 2: the total of requests_before",
	} {
		err := run(strings.NewReader(input), &strings.Builder{}, drilldown.Options{})
		if err == nil || !strings.Contains(err.Error(), want) {
			t.Errorf("for %q, got %v, want %q", input, err, want)
		}
	}
}
