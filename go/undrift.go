// Package undrift removes clock drift and sudden steps from one-way delay measurements.
package undrift

// #cgo LDFLAGS: ${SRCDIR}/lib/libundrift.a
// #include <stdlib.h>
// #include "lib/undrift.h"
//
// static int64_t lost(void) { return undrift_lost; }
// static double drift_ppm(int64_t drift) { return (double)drift / undrift_unit_drift * 1e6; }
//
// // Go sees a union as bytes. Reading each member by name lets the C compiler check its type.
// static undrift_Report report_of(const undrift_ReportOrProblem *result) { return result->ok; }
// static undrift_Problem problem_of(const undrift_ReportOrProblem *result) { return result->failed; }
// static undrift_Continuation continuation_of(const undrift_ContinuationOrProblem *result) { return result->ok; }
// static undrift_Problem next_problem_of(const undrift_ContinuationOrProblem *result) { return result->failed; }
// static int64_t mirror_of(const undrift_Cause *cause) { return cause->clock_reset; }
import "C"

import (
	"bytes"
	_ "embed"
	"errors"
	"fmt"
	"math"
	"runtime"
	"time"
	"unsafe"
)

// Go's build cache doesn't look at an archive in LDFLAGS. Embedding it makes a new one count.
//
//go:embed lib/libundrift.a
var _ string

// Lost is the receive time of a probe that never arrived, before and after correction.
const Lost int64 = math.MinInt64

// cgo can't make a Go constant from the library's marker, so a program refuses to start if they differ.
func init() {
	if int64(C.lost()) != Lost {
		panic("undrift: Lost isn't the library's marker")
	}
}

var (
	// ErrSizesDiffer means that a direction's Sent and Received have different lengths.
	ErrSizesDiffer = errors.New("undrift: send and receive times differ in number")
	// ErrOverflow means that a result, or a difference between two times, doesn't fit in 64 bits.
	ErrOverflow = errors.New("undrift: arithmetic overflow")
	// ErrDamagedHistory means that the history given to CorrectNext was cut short or damaged.
	ErrDamagedHistory = errors.New("undrift: history is cut short or damaged")
	// ErrStopped means that an option is out of range, a Received overlaps another slice, or the
	// library couldn't go on. The error that wraps it says which.
	ErrStopped = errors.New("undrift: call stopped")
)

// Probes holds one direction's times in nanoseconds, in the order that the probes were sent.
type Probes struct {
	Sent     []int64 // By the sender's clock. A lost probe's is ignored.
	Received []int64 // By the receiver's clock, or Lost. Correct overwrites these.
}

// Options are best made by changing the result of DefaultOptions.
type Options struct {
	// MinStep is the smallest sudden change in the lowest delay that counts as a step.
	MinStep time.Duration
	// MatchTolerance is how far apart the sizes of a clock reset's two shifts can be.
	MatchTolerance time.Duration
	// MaxRoundTrip is how much sooner a clock reset can show in one direction than in the other.
	MaxRoundTrip time.Duration
	// Window is how many probes, at least 8, must arrive at a steady level for it to be a floor.
	Window int
	// MaxDriftPPM is the fastest that the clocks can drift apart, from 0 to 1,000,000.
	MaxDriftPPM int
}

// DefaultOptions suits hosts that keep time by NTP.
func DefaultOptions() Options {
	options := C.undrift_default_options()
	return Options{
		MinStep:        time.Duration(options.min_step),
		MatchTolerance: time.Duration(options.match_tolerance),
		MaxRoundTrip:   time.Duration(options.max_round_trip),
		Window:         int(options.window),
		MaxDriftPPM:    int(options.max_drift_ppm),
	}
}

// A Cause says why a segment begins.
type Cause string

const (
	Start       Cause = "start"        // It's the direction's first.
	DriftChange Cause = "drift change" // The floor bent, or moved by less than a step.
	RouteChange Cause = "route change" // The floor stepped, and the other direction's didn't mirror it.
	ClockReset  Cause = "clock reset"  // Both floors stepped at once, by opposite amounts.
	ClockJump   Cause = "clock jump"   // A step too large for a route, whose two shifts don't match.
	Continued   Cause = "continued"    // It's first in a batch of a series, and carries on the floor before it.
)

var causes = [...]Cause{
	C.undrift_Cause_start:        Start,
	C.undrift_Cause_drift_change: DriftChange,
	C.undrift_Cause_route_change: RouteChange,
	C.undrift_Cause_clock_reset:  ClockReset,
	C.undrift_Cause_clock_jump:   ClockJump,
	C.undrift_Cause_continued:    Continued,
}

// A Segment is a run of probes that lie above one line.
type Segment struct {
	From, To int           // It covers Sent[From:To].
	Time     int64         // The send time of its first probe that arrived.
	Floor    time.Duration // The delay at Time with no queueing, including the clocks' offset.
	DriftPPM float64       // How fast the floor rises, in microseconds per second.
	Cause    Cause
	Shift    time.Duration // How far the floor jumped from the previous segment's.
	Mirror   int           // For a ClockReset, the index of the other direction's segment. Otherwise -1.
}

// A Report lists each direction's segments in order. There are none if no probe arrived.
type Report struct {
	Forward, Backward []Segment
}

// Correct replaces each receive time with the nanoseconds that the probe spent queueing.
// If it returns an error, no slice has changed. Calls on separate slices may run at the same time.
func Correct(forward, backward Probes, options Options) (Report, error) {
	var report Report
	err := withHeap(func(heap *C.undrift_Heap) error {
		settings := options.settings()
		var result C.undrift_ReportOrProblem
		status := C.undrift_try_correct(heap,
			readable(forward.Sent), writable(forward.Received),
			readable(backward.Sent), writable(backward.Received),
			&settings, &result)
		if status != C.undrift_RETURNED {
			return stopped()
		}
		if result.kind == C.undrift_ReportOrProblem_failed {
			return problems[C.problem_of(&result)]
		}
		report = copied(C.report_of(&result))
		return nil
	})
	return report, err
}

// CorrectNext is Correct for the next batch in a series. Pass it the history that the last batch
// returned, or nil for the first. It returns the next history, which can be stored and used after a
// restart. It never alters the one that it's given, and returns that one with any error.
//
// A batch may begin with up to 12 windows of the series' last probes, with the times that they were
// first given. They get the same delays again.
func CorrectNext(forward, backward Probes, history []byte, options Options) (Report, []byte, error) {
	var report Report
	err := withHeap(func(heap *C.undrift_Heap) error {
		settings := options.settings()
		saved := C.undrift_Bytes{data: (*C.uint8_t)(unsafe.SliceData(history)), size: C.size_t(len(history))}
		var result C.undrift_ContinuationOrProblem
		status := C.undrift_try_correct_next(heap,
			readable(forward.Sent), writable(forward.Received),
			readable(backward.Sent), writable(backward.Received),
			saved, &settings, &result)
		if status != C.undrift_RETURNED {
			return stopped()
		}
		if result.kind == C.undrift_ContinuationOrProblem_failed {
			return problems[C.next_problem_of(&result)]
		}
		next := C.continuation_of(&result)
		report = copied(next.report)
		history = bytes.Clone(unsafe.Slice((*byte)(next.history.data), next.history.size))
		return nil
	})
	return report, history, err
}

// withHeap makes a call with a heap of its own, which is freed afterward.
func withHeap(call func(*C.undrift_Heap) error) error {
	// The reason that a call stopped is kept for each thread.
	runtime.LockOSThread()
	defer runtime.UnlockOSThread()

	// The library keeps pointers to its heap, so that can't be in Go's memory.
	heap := (*C.undrift_Heap)(C.calloc(1, C.sizeof_undrift_Heap))
	if heap == nil {
		return fmt.Errorf("%w: out of memory", ErrStopped)
	}
	defer C.free(unsafe.Pointer(heap))
	defer C.undrift_free_heap(heap)
	return call(heap)
}

func stopped() error {
	return fmt.Errorf("%w: %s", ErrStopped, C.GoString(C.undrift_stopped()))
}

func (options Options) settings() C.undrift_Options {
	return C.undrift_Options{
		min_step:        C.int64_t(options.MinStep),
		match_tolerance: C.int64_t(options.MatchTolerance),
		max_round_trip:  C.int64_t(options.MaxRoundTrip),
		window:          C.int64_t(options.Window),
		max_drift_ppm:   C.int64_t(options.MaxDriftPPM),
	}
}

var problems = [...]error{
	C.undrift_Problem_sizes_differ:    ErrSizesDiffer,
	C.undrift_Problem_overflow:        ErrOverflow,
	C.undrift_Problem_damaged_history: ErrDamagedHistory,
}

func readable(times []int64) C.undrift_IntSlice {
	return C.undrift_IntSlice{data: (*C.int64_t)(unsafe.SliceData(times)), size: C.size_t(len(times))}
}

func writable(times []int64) C.undrift_MutableIntSlice {
	return C.undrift_MutableIntSlice(readable(times))
}

func copied(report C.undrift_Report) Report {
	return Report{segments(report.forward), segments(report.backward)}
}

// segments copies a list out of the library's heap.
func segments(list C.undrift_SegmentList) []Segment {
	var copies []Segment
	for _, segment := range unsafe.Slice(list.data, list.size) {
		mirror := -1
		if segment.cause.kind == C.undrift_Cause_clock_reset {
			mirror = int(C.mirror_of(&segment.cause))
		}
		copies = append(copies, Segment{
			From:     int(segment.from),
			To:       int(segment.to),
			Time:     int64(segment.floor.time),
			Floor:    time.Duration(segment.floor.delay),
			DriftPPM: float64(C.drift_ppm(segment.floor.drift)),
			Cause:    causes[segment.cause.kind],
			Shift:    time.Duration(segment.shift),
			Mirror:   mirror,
		})
	}
	return copies
}
