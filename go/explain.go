package drilldown

// #cgo LDFLAGS: ${SRCDIR}/lib/libdrilldown.a -lm
// #include <stdlib.h>
// #include "lib/drilldown.h"
import "C"

import (
	"cmp"
	"context"
	_ "embed"
	"fmt"
	"runtime"
	"runtime/cgo"
	"unsafe"
)

// Go's build cache doesn't look at an archive in LDFLAGS, so this makes it notice a new one.
//
//go:embed lib/libdrilldown.a
var _ string

// Explain looks for the slices that explain a rise in errors. List the most useful attributes
// first, since the later ones aren't searched for leads if the budget is short.
//
// It asks the source one question at a time, on the calling goroutine. A question that fails is
// asked again at once, up to options.Retries more times, while the budget lasts and ctx is live. If
// its last try fails or ctx ends after the first answer, it returns the report so far along with
// the error. Any number of goroutines may call it at once.
func Explain(ctx context.Context, source Source, attributes []Attribute, options Options) (*Report, error) {
	if min(options.Budget, options.MinSample, options.MaxSlices, options.Retries) < 0 {
		return nil, fmt.Errorf("drilldown: an option is negative in %+v", options)
	}

	// The reason that a call stopped belongs to its thread.
	runtime.LockOSThread()
	defer runtime.UnlockOSThread()

	// All that the library allocates is in this heap, and is freed with it.
	heap := (*C.drilldown_Heap)(C.calloc(1, C.sizeof_drilldown_Heap))
	defer C.free(unsafe.Pointer(heap))
	defer C.drilldown_free_heap(heap)

	var pinner runtime.Pinner
	defer pinner.Unpin()

	call := &call{ctx: ctx, source: source}
	handle := cgo.NewHandle(call)
	defer handle.Delete()

	limits := C.drilldown_Options{
		budget:     C.int64_t(cmp.Or(options.Budget, C.drilldown_default_budget)),
		min_sample: C.int64_t(cmp.Or(options.MinSample, C.drilldown_default_min_sample)),
		max_slices: C.int64_t(cmp.Or(options.MaxSlices, C.drilldown_default_max_slices)),
		retries:    C.int64_t(options.Retries),
	}
	var result C.drilldown_ReportOrProblem
	status := C.drilldown_try_explain(heap, C.uint64_t(handle), lend(&pinner, attributes), &limits, &result)
	if call.panicked != nil {
		panic(call.panicked)
	}
	if status != C.drilldown_RETURNED {
		return nil, fmt.Errorf("drilldown: %s", C.GoString(C.drilldown_stopped()))
	}

	payload := unsafe.Pointer(&result.anon0)
	if result.kind == C.drilldown_ReportOrProblem_ok {
		return goReport((*C.drilldown_Report)(payload)), call.err
	}
	switch *(*C.drilldown_Problem)(payload) {
	case C.drilldown_Problem_source_failed:
		return nil, call.err
	case C.drilldown_Problem_inconsistent_total:
		return nil, ErrInconsistentTotal
	case C.drilldown_Problem_no_baseline:
		return nil, ErrNoBaseline
	}
	panic("drilldown: the library returned a problem that this package doesn't know")
}

// call is the state of one Explain, which the library's queries find by its handle.
type call struct {
	ctx      context.Context
	source   Source
	err      error // Why the latest query has no answer, if it has none.
	panicked any
}

func (c *call) fail(question Filter, err error) {
	c.err = fmt.Errorf("drilldown: counting %v: %w", question, err)
}

//export drilldownCount
func drilldownCount(handle C.uint64_t, filter *C.drilldown_Filter) (answer C.drilldown_CountsOrNone) {
	call := cgo.Handle(handle).Value().(*call)

	// A panic mustn't unwind through the library, so Explain raises it again afterward.
	defer func() { call.panicked = recover() }()

	question := goFilter(*filter)
	counts, err := call.source.Count(call.ctx, question)
	if err != nil {
		call.fail(question, err)
		return C.drilldown_CountsOrNone{is_some: false}
	}
	call.err = nil
	value := C.drilldown_Counts{before: cWindow(counts.Before), during: cWindow(counts.During)}
	return C.drilldown_CountsOrNone{is_some: true, value: value}
}

// It's the caller's context that decides, and not the error, which may be the source's own timeout.
//
//export drilldownMaySend
func drilldownMaySend(handle C.uint64_t, filter *C.drilldown_Filter) (may C.bool) {
	call := cgo.Handle(handle).Value().(*call)
	if call.panicked != nil {
		return false
	}
	defer func() { call.panicked = recover() }()

	// If this would have been a retry, the error stays that of the last try.
	err := call.ctx.Err()
	if err != nil && call.err == nil {
		call.fail(goFilter(*filter), err)
	}
	return err == nil
}

// lend lets the library read the attributes in place, until they're unpinned.
func lend(pinner *runtime.Pinner, attributes []Attribute) C.drilldown_AttributeSlice {
	text := func(s string) C.drilldown_Text {
		if s == "" {
			return C.drilldown_Text{}
		}
		data := unsafe.StringData(s)
		pinner.Pin(data)
		return C.drilldown_Text{data: (*C.char)(unsafe.Pointer(data)), size: C.size_t(len(s))}
	}
	lent := make([]C.drilldown_Attribute, len(attributes))
	for i, attribute := range attributes {
		values := make([]C.drilldown_Text, len(attribute.Values))
		for j, value := range attribute.Values {
			values[j] = text(value)
		}
		list := C.drilldown_TextList{data: pinned(pinner, values), size: C.size_t(len(values))}
		lent[i] = C.drilldown_Attribute{name: text(attribute.Name), values: list, is_rollout: C.bool(attribute.Rollout)}
	}
	return C.drilldown_AttributeSlice{data: pinned(pinner, lent), size: C.size_t(len(lent))}
}

func pinned[T any](pinner *runtime.Pinner, items []T) *T {
	if len(items) == 0 {
		return nil
	}
	pinner.Pin(&items[0])
	return &items[0]
}

func cWindow(w Window) C.drilldown_Window {
	return C.drilldown_Window{requests: C.int64_t(w.Requests), errors: C.int64_t(w.Errors)}
}

// The functions below copy the library's values, so that none of its memory is kept.

var reasons = map[C.drilldown_Reason]Reason{
	C.drilldown_Reason_too_small:      TooSmall,
	C.drilldown_Reason_inconsistent:   Inconsistent,
	C.drilldown_Reason_traffic_shift:  TrafficShift,
	C.drilldown_Reason_unchecked:      Unchecked,
	C.drilldown_Reason_no_old_traffic: NoOldTraffic,
}

var endings = map[C.drilldown_Ending]Ending{
	C.drilldown_Ending_no_more_leads: NoMoreLeads,
	C.drilldown_Ending_list_full:     ListFull,
	C.drilldown_Ending_out_of_budget: OutOfBudget,
	C.drilldown_Ending_source_failed: SourceFailed,
}

func goReport(r *C.drilldown_Report) *Report {
	report := &Report{
		Total:             goCounts(r.total),
		Excess:            int64(r.excess),
		Findings:          goList(r.findings.data, r.findings.size, goFinding),
		Explained:         int64(r.explained),
		Remaining:         int64(r.remaining),
		Rest:              goCounts(r.rest),
		Unranked:          goList(r.unranked.data, r.unranked.size, goUnranked),
		SkippedAttributes: goList(r.skipped_attributes.data, r.skipped_attributes.size, goText),
		Queries:           int64(r.queries),
		Ending:            endings[r.ending],
		Retried:           int64(r.retried),
	}
	if r.shift.is_some {
		report.Shift = &Shift{goText(r.shift.value.attribute), int64(r.shift.value.errors)}
	}
	return report
}

func goFinding(f C.drilldown_Finding) Finding {
	return Finding{
		Filter:       goFilter(f.filter),
		Counts:       goCounts(f.counts),
		Excess:       int64(f.excess),
		FullyChecked: bool(f.is_fully_checked),
		New:          bool(f.is_new),
		Baseline:     goWindow(f.baseline),
	}
}

func goUnranked(u C.drilldown_Unranked) Unranked {
	return Unranked{goFilter(u.filter), goCounts(u.counts), reasons[u.reason]}
}

func goFilter(f C.drilldown_Filter) Filter {
	return Filter{goSlice(f.slice), goList(f.excluded.data, f.excluded.size, goSlice)}
}

func goSlice(s C.drilldown_Slice) Slice {
	return goList(s.conditions.data, s.conditions.size, func(c C.drilldown_Condition) Condition {
		return Condition{goText(c.attribute), goText(c.value)}
	})
}

func goCounts(c C.drilldown_Counts) Counts {
	return Counts{Before: goWindow(c.before), During: goWindow(c.during)}
}

func goWindow(w C.drilldown_Window) Window {
	return Window{Requests: int64(w.requests), Errors: int64(w.errors)}
}

func goText(t C.drilldown_Text) string {
	return string(unsafe.Slice((*byte)(unsafe.Pointer(t.data)), t.size))
}

func goList[From, To any](data *From, size C.size_t, convert func(From) To) []To {
	var list []To
	for _, item := range unsafe.Slice(data, size) {
		list = append(list, convert(item))
	}
	return list
}
