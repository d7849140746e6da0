package main

import (
	"os/exec"
	"path/filepath"
	"strings"
	"testing"
)

type commandRun struct {
	flags          string
	code           int
	stdout, stderr string
}

// expectRuns goes through the built command, for its flags and its exit code.
func expectRuns(t *testing.T, table string, runs []commandRun) {
	t.Helper()
	program := filepath.Join(t.TempDir(), "drilldown")
	if output, err := exec.Command("go", "build", "-o", program).CombinedOutput(); err != nil {
		t.Fatalf("%v\n%s", err, output)
	}
	for _, want := range runs {
		var stdout, stderr strings.Builder
		command := exec.Command(program, strings.Fields(want.flags)...)
		command.Stdin, command.Stdout, command.Stderr = strings.NewReader(table), &stdout, &stderr
		err := command.Run()
		if command.ProcessState.ExitCode() != want.code || stdout.String() != want.stdout || stderr.String() != want.stderr {
			t.Errorf("with %q, got %v and\n%s%s", want.flags, err, &stdout, &stderr)
		}
	}
}

func TestTheFlagsForTheOptions(t *testing.T) {
	const table = `region,requests_before,errors_before,requests_during,errors_during
eu,1000000,1000,1000000,21000
us,1000000,1000,1000000,11000
ap,1000000,1000,1000000,1000
sa,500,0,500,500
`
	const (
		total = "   30500  excess errors in all traffic (3000/3000500 -> 33500/3000500)\n"
		eu    = "   20000  region=eu (1000/1000000 -> 21000/1000000)\n"
		us    = "   10000  region=us (1000/1000000 -> 11000/1000000)\n"
		sa    = "     500  region=sa (0/500 -> 500/500)\n"
	)
	expectRuns(t, table, []commandRun{
		{flags: "", stdout: total + eu + us + sa + `       0  remaining

Queries: 5 (no more leads).
`},
		{flags: "-max-slices 1", stdout: total + eu + `   10500  remaining

Queries: 5 (the list is full).
`},
		{flags: "-min-sample 501", stdout: total + eu + us + `     500  remaining

Not ranked: region=sa (0/500 -> 500/500): too few requests.
Queries: 5 (no more leads).
`},
		{flags: "-budget 12", stdout: total + `   30500  remaining

Too many values for the budget: region.
Queries: 1 (no more leads).
`},
		{flags: "-budget -1", code: 1, stderr: "drilldown: an option is negative in {Budget:-1 MinSample:0 MaxSlices:0 Retries:0}\n"},
		{flags: "metrics.csv", code: 2, stderr: "usage: drilldown [flags] < metrics.csv\n"},
	})
}
