package main

import (
	"context"
	"encoding/csv"
	"errors"
	"fmt"
	"io"
	"math"
	"slices"
	"strconv"
	"strings"

	"drilldown"
)

var countColumns = []string{"requests_before", "errors_before", "requests_during", "errors_during"}

// table stands in for a metrics service.
type table struct {
	attributes []drilldown.Attribute
	rows       []row
}

type row struct {
	labels map[string]string
	counts [4]int64 // These are in the order of countColumns.
}

// readTable reads CSV that has a column for each attribute, followed by countColumns.
func readTable(input io.Reader) (*table, error) {
	records, err := csv.NewReader(input).ReadAll()
	if err != nil {
		return nil, err
	}
	if len(records) == 0 || !slices.Equal(records[0][max(0, len(records[0])-4):], countColumns) {
		return nil, fmt.Errorf("the header has to end with %s", strings.Join(countColumns, ","))
	}

	t := &table{}
	names := records[0][:len(records[0])-4]
	for i, name := range names {
		if slices.Contains(names[:i], name) {
			return nil, fmt.Errorf("two columns are called %q", name)
		}
		t.attributes = append(t.attributes, drilldown.Attribute{Name: name})
	}

	var totals [4]int64
	for at, record := range records[1:] {
		r := row{labels: map[string]string{}}
		for i, name := range names {
			r.labels[name] = record[i]
			// The library counts a repeated value once.
			t.attributes[i].Values = append(t.attributes[i].Values, record[i])
		}
		for i, field := range record[len(names):] {
			count, err := strconv.ParseInt(field, 10, 64)
			if err != nil || count < 0 {
				return nil, fmt.Errorf("row %d: %q isn't a count", at+1, field)
			}
			if count > math.MaxInt64-totals[i] {
				return nil, fmt.Errorf("row %d: the total of %s is too large", at+1, countColumns[i])
			}
			r.counts[i] = count
			totals[i] += count
		}
		t.rows = append(t.rows, r)
	}
	return t, nil
}

var errNoAttribute = errors.New("the table has no such attribute")

func (t *table) markRollout(name string) error {
	at := slices.IndexFunc(t.attributes, func(a drilldown.Attribute) bool { return a.Name == name })
	if at < 0 {
		return fmt.Errorf("-rollout %s: %w", name, errNoAttribute)
	}
	t.attributes[at].Rollout = true
	return nil
}

func (t *table) Count(_ context.Context, filter drilldown.Filter) (drilldown.Counts, error) {
	var sum drilldown.Counts
	for _, r := range t.rows {
		if filter.Passes(r.labels) {
			sum.Before.Requests += r.counts[0]
			sum.Before.Errors += r.counts[1]
			sum.During.Requests += r.counts[2]
			sum.During.Errors += r.counts[3]
		}
	}
	return sum, nil
}
