package main

import (
	"os"
	"strings"
	"testing"

	"drilldown"
)

func TestTheRolloutFlag(t *testing.T) {
	table, err := os.ReadFile("testdata/rollout.csv")
	if err != nil {
		t.Fatal(err)
	}

	const ranked = `   20000  excess errors in all traffic (2000/2000000 -> 22000/2000000)
   20000  version=v3 (0/0 -> 20400/400000) [new, against 2000/2000000]
       0  remaining

Queries: 9 (no more leads).
`
	const noBuild = "-rollout build: the table has no such attribute\n"
	expectRuns(t, string(table), []commandRun{
		{flags: "", stdout: `   20000  excess errors in all traffic (2000/2000000 -> 22000/2000000)
   20000  remaining

Not ranked: version=v3 (0/0 -> 20400/400000): too few requests.
Queries: 5 (no more leads).
`},
		{flags: "-rollout version", stdout: ranked},
		{flags: "-rollout version -rollout region", stdout: ranked},
		{flags: "-rollout build", code: 2, stderr: noBuild},
		{flags: "-rollout build -rollout version", code: 2, stderr: noBuild},
		{flags: "-rollout version -rollout build", code: 2, stderr: noBuild},
	})
}

func TestTheBaselineComesBeforeTheOtherMark(t *testing.T) {
	finding := drilldown.Finding{New: true, Baseline: drilldown.Window{Requests: 500, Errors: 2}}
	text := format(&drilldown.Report{Findings: []drilldown.Finding{finding}})
	if !strings.Contains(text, "(0/0 -> 0/0) [new, against 2/500] [partly checked]\n") {
		t.Errorf("got\n%s", text)
	}
}

func TestAVersionWithNoOldTrafficBesideItIsListed(t *testing.T) {
	table := "region,version," + strings.Join(countColumns, ",") + `
eu,v2,1000000,1000,0,0
eu,v3,0,0,1000000,51000
us,v2,1000000,1000,1000000,1000
`
	var output strings.Builder
	err := run(strings.NewReader(table), &output, drilldown.Options{}, "version")
	want := `   50000  region=eu (1000/1000000 -> 51000/1000000)
       0  remaining

Not ranked: version=v3 (0/0 -> 51000/1000000): no old traffic beside it.
`
	if err != nil || !strings.Contains(output.String(), want) {
		t.Errorf("got %v and\n%s", err, &output)
	}
}
