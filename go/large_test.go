package undrift

import (
	"math/rand"
	"slices"
	"testing"
	"time"
)

const million = 1_000_000

func timed(t *testing.T, forward, backward Probes) Report {
	start := time.Now()
	report, err := Correct(forward, backward, DefaultOptions())
	if err != nil {
		t.Fatal(err)
	}
	t.Logf("%d and %d segments in %v", len(report.Forward), len(report.Backward), time.Since(start))
	return report
}

func TestADayWithOneReset(t *testing.T) {
	forward, wantForward := probes(million, stepped(outbound, 400_000, time.Second))
	backward, wantBackward := probes(million, stepped(inbound, 400_020, -time.Second))
	report := timed(t, forward, backward)
	if len(report.Forward) != 2 || report.Forward[1].Cause != ClockReset {
		t.Errorf("got %+v", report.Forward)
	}
	if !slices.Equal(forward.Received, wantForward) || !slices.Equal(backward.Received, wantBackward) {
		t.Error("the queueing is wrong")
	}
}

// Half of the steps match in size, and none in time, which is the worst case for pairing them.
func TestADayOfFlappingRoutes(t *testing.T) {
	flapping := func(phase int) func(int) time.Duration {
		return func(i int) time.Duration { return time.Duration(10+(i+phase)/200%2*5) * time.Millisecond }
	}
	forward, _ := probes(million, flapping(0))
	backward, _ := probes(million, flapping(100))
	report := timed(t, forward, backward)
	if len(report.Forward) != million/200 {
		t.Fatalf("got %d segments", len(report.Forward))
	}
	if slices.ContainsFunc(report.Forward[1:], func(s Segment) bool { return s.Cause != RouteChange }) {
		t.Error("a step isn't a route change")
	}
}

func TestAMillionRandomTimes(t *testing.T) {
	random := rand.New(rand.NewSource(1))
	times := func() []int64 {
		values := make([]int64, million)
		for i := range values {
			values[i] = random.Int63n(epoch)
		}
		return values
	}
	forward := Probes{times(), times()}
	timed(t, forward, Probes{times(), times()})
	if slices.Min(forward.Received) != 0 {
		t.Error("the least queueing isn't 0")
	}
}
