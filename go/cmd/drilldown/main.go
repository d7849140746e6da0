// Command drilldown reads a table of metrics from standard input, and says where the errors come
// from.
package main

import (
	"context"
	"errors"
	"flag"
	"fmt"
	"io"
	"os"
	"strings"

	"drilldown"
)

func main() {
	var options drilldown.Options
	flag.Int64Var(&options.Budget, "budget", 0, "the most queries to make (default 1000)")
	flag.Int64Var(&options.MinSample, "min-sample", 0, "the fewest requests in each window (default 100)")
	flag.Int64Var(&options.MaxSlices, "max-slices", 0, "the most slices to list (default 5)")
	var rollouts []string
	flag.Func("rollout", "an attribute whose new values take over from old ones (may be repeated)", func(name string) error {
		rollouts = append(rollouts, name)
		return nil
	})
	flag.Parse()
	if flag.NArg() > 0 {
		fmt.Fprintln(os.Stderr, "usage: drilldown [flags] < metrics.csv")
		os.Exit(2)
	}

	if err := run(os.Stdin, os.Stdout, options, rollouts...); err != nil {
		fmt.Fprintln(os.Stderr, err)
		if errors.Is(err, errNoAttribute) {
			os.Exit(2)
		}
		os.Exit(1)
	}
}

func run(input io.Reader, output io.Writer, options drilldown.Options, rollouts ...string) error {
	metrics, err := readTable(input)
	if err != nil {
		return err
	}
	for _, name := range rollouts {
		if err := metrics.markRollout(name); err != nil {
			return err
		}
	}
	report, err := drilldown.Explain(context.Background(), metrics, metrics.attributes, options)
	if err != nil {
		return err
	}
	_, err = io.WriteString(output, format(report))
	return err
}

func format(report *drilldown.Report) string {
	var text strings.Builder
	line := func(format string, args ...any) { fmt.Fprintf(&text, format+"\n", args...) }

	line("%8d  excess errors in all traffic (%s)", report.Excess, change(report.Total))
	for _, finding := range report.Findings {
		mark := ""
		if finding.New {
			mark = fmt.Sprintf(" [new, against %d/%d]", finding.Baseline.Errors, finding.Baseline.Requests)
		}
		if !finding.FullyChecked {
			mark += " [partly checked]"
		}
		line("%8d  %v (%s)%s", finding.Excess, finding.Filter, change(finding.Counts), mark)
	}
	line("%8d  remaining", report.Remaining)
	line("")
	if shift := report.Shift; shift != nil {
		line("About %d errors come from a shift in traffic by %s.", shift.Errors, shift.Attribute)
	}
	for _, slice := range report.Unranked {
		line("Not ranked: %v (%s): %s.", slice.Filter, change(slice.Counts), slice.Reason)
	}
	if len(report.SkippedAttributes) > 0 {
		line("Too many values for the budget: %s.", strings.Join(report.SkippedAttributes, ", "))
	}
	line("Queries: %d (%s).", report.Queries, report.Ending)
	return text.String()
}

func change(counts drilldown.Counts) string {
	before, during := counts.Before, counts.During
	return fmt.Sprintf("%d/%d -> %d/%d", before.Errors, before.Requests, during.Errors, during.Requests)
}
