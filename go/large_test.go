package undrift

import (
	"math/rand"
	"slices"
	"testing"
	"time"
)

const million = 1_000_000

func timed(t *testing.T, forward, backward Probes) Report {
	start := time.Now()
	report, err := Correct(forward, backward, DefaultOptions())
	if err != nil {
		t.Fatal(err)
	}
	t.Logf("%d and %d segments in %v", len(report.Forward), len(report.Backward), time.Since(start))
	return report
}

func TestADayWithOneReset(t *testing.T) {
	forward, wantForward := probes(million, stepped(outbound, 400_000, time.Second))
	backward, wantBackward := probes(million, stepped(inbound, 400_020, -time.Second))
	report := timed(t, forward, backward)
	if len(report.Forward) != 2 || report.Forward[1].Cause != ClockReset {
		t.Errorf("got %+v", report.Forward)
	}
	if !slices.Equal(forward.Received, wantForward) || !slices.Equal(backward.Received, wantBackward) {
		t.Error("the queueing is wrong")
	}
}

// Half of the steps match in size, and none in time, which is the worst case for pairing them.
func TestADayOfFlappingRoutes(t *testing.T) {
	flapping := func(phase int) func(int) time.Duration {
		return func(i int) time.Duration { return time.Duration(10+(i+phase)/200%2*5) * time.Millisecond }
	}
	forward, _ := probes(million, flapping(0))
	backward, _ := probes(million, flapping(100))
	report := timed(t, forward, backward)
	if len(report.Forward) != million/200 {
		t.Fatalf("got %d segments", len(report.Forward))
	}
	if slices.ContainsFunc(report.Forward[1:], func(s Segment) bool { return s.Cause != RouteChange }) {
		t.Error("a step isn't a route change")
	}
}

func TestAMillionRandomTimes(t *testing.T) {
	t.Parallel()
	random := rand.New(rand.NewSource(1))
	times := func() []int64 {
		values := make([]int64, million)
		for i := range values {
			values[i] = random.Int63n(epoch)
		}
		return values
	}
	forward := Probes{times(), times()}
	timed(t, forward, Probes{times(), times()})
	if slices.Min(forward.Received) != 0 {
		t.Error("the least queueing isn't 0")
	}
}

// Every 2000 probes have a slew and its return, a queue that builds and drains, and a reset that
// congestion hides one way.
func TestADayOfSlewsQueuesAndHiddenResets(t *testing.T) {
	const period, µs = 2000, int64(time.Microsecond)
	peak := func(i, at, half int64) int64 { return max(0, half-max(i-at, at-i)) }
	forward := Probes{make([]int64, million), make([]int64, million)}
	backward := Probes{make([]int64, million), make([]int64, million)}
	want := make([]int64, million)
	for i := range int64(million) {
		at := i % period
		clock := peak(at, 200, 20)*500*µs + (i+500)/period%2*4000*µs
		want[i] = peak(at, 700, 200) * 100 * µs
		if 1300 <= at && at < 1700 {
			want[i] = (5 + i*i%37) * 1000 * µs
		}
		sent := epoch + i*int64(time.Second)
		forward.Sent[i], forward.Received[i] = sent, sent+10_000*µs+clock+want[i]
		backward.Sent[i], backward.Received[i] = sent, sent+10_000*µs-clock
	}

	report := timed(t, forward, backward)
	for i, delay := range forward.Received {
		if max(delay-want[i], want[i]-delay, backward.Received[i]) > 1000*µs {
			t.Fatalf("probe %d waited %d and %d, not %d and 0", i, delay, backward.Received[i], want[i])
		}
	}
	if slices.ContainsFunc(append(report.Forward, report.Backward...), func(s Segment) bool { return s.Cause == RouteChange }) {
		t.Error("there's a route change")
	}
}

// A path is quiet, or only one probe in a few is on its floor, so that no window shows it by itself.
func TestTheWindowHardlyChangesTheTime(t *testing.T) {
	took := func(window, period int) time.Duration {
		jittered := func(floor func(int) time.Duration) func(int) time.Duration {
			return func(i int) time.Duration { return floor(i) + time.Duration(i%period)*2*time.Millisecond }
		}
		forward, _ := probes(million/4, jittered(stepped(outbound, 100_000, 8*time.Millisecond)))
		backward, _ := probes(million/4, jittered(stepped(inbound, 100_020, -8*time.Millisecond)))
		options := DefaultOptions()
		options.Window = window
		start := time.Now()
		report, err := Correct(forward, backward, options)
		if err != nil || len(report.Forward) != 2 || report.Forward[1].Cause != ClockReset {
			t.Fatalf("got %+v, %v", report, err)
		}
		return time.Since(start)
	}
	for _, period := range []int{1, 2, 3} {
		usual := took(32, period)
		for _, window := range []int{2000, 20_000} {
			if long := took(window, period); long > 10*usual+time.Second {
				t.Errorf("with period %d, window %d took %v, and not about %v", period, window, long, usual)
			}
		}
	}
}

// The forward link is congested for all but the first 1000 probes, and the clock steps every 2000.
func TestADayOfStepsThatCongestionHides(t *testing.T) {
	const ms = int64(time.Millisecond)
	forward := Probes{make([]int64, million), make([]int64, million)}
	backward := Probes{make([]int64, million), make([]int64, million)}
	want := make([]int64, million)
	for i := range int64(million) {
		if i >= 1000 {
			want[i] = (5 + i*i%67) * ms
		}
		sent, clock := epoch+i*int64(time.Second), i/2000%2*128*ms
		forward.Sent[i], forward.Received[i] = sent, sent+10*ms+clock+want[i]
		backward.Sent[i], backward.Received[i] = sent, sent+10*ms-clock
	}

	report := timed(t, forward, backward)
	if len(report.Forward) != million/2000 || len(report.Backward) != million/2000 {
		t.Error("a step is missing, or is listed twice")
	}
	for i, delay := range forward.Received {
		if max(delay-want[i], want[i]-delay, backward.Received[i]) > 6*ms {
			t.Fatalf("probe %d waited %d and %d, not %d and 0", i, delay, backward.Received[i], want[i])
		}
	}
}

// The forward queue is busy all day, and the clock steps every 100,000 probes.
func TestADayOfOneBusyDirection(t *testing.T) {
	t.Parallel()
	const µs = int64(time.Microsecond)
	for name, queue := range map[string]func(int64) int64{
		"it empties every minute": func(i int64) int64 { return i % 60 * 500 * µs },
		"it moves very slowly":    func(i int64) int64 { return max(i%100_000-50_000, 50_000-i%100_000) * 2 * µs },
		"it's noisy too":          func(i int64) int64 { return i%670*50*µs + i*i%67*100*µs },
	} {
		forward := Probes{make([]int64, million), make([]int64, million)}
		backward := Probes{make([]int64, million), make([]int64, million)}
		for i := range int64(million) {
			sent, clock := epoch+i*int64(time.Second), i/100_000%2*900_000*µs
			forward.Sent[i], forward.Received[i] = sent, sent+10_000*µs+clock+queue(i)
			backward.Sent[i], backward.Received[i] = sent, sent+10_000*µs-clock
		}

		report := timed(t, forward, backward)
		if len(report.Forward) != 10 || len(report.Backward) != 10 {
			t.Errorf("%s: a step is missing, or is false", name)
		}
		for i, delay := range forward.Received {
			if delay != queue(int64(i)) || backward.Received[i] != 0 {
				t.Fatalf("%s: probe %d waited %d and %d", name, i, delay, backward.Received[i])
			}
		}
	}
}

// timedNext gives the probes as a short batch and then a long one, whose report it returns.
func timedNext(t *testing.T, forward, backward Probes) Report {
	const first = 100
	_, history, err := CorrectNext(Probes{forward.Sent[:first], forward.Received[:first]},
		Probes{backward.Sent[:first], backward.Received[:first]}, nil, DefaultOptions())
	if err != nil {
		t.Fatal(err)
	}
	start := time.Now()
	report, history, err := CorrectNext(Probes{forward.Sent[first:], forward.Received[first:]},
		Probes{backward.Sent[first:], backward.Received[first:]}, history, DefaultOptions())
	if err != nil || len(history) > 100_000 {
		t.Fatalf("got a history of %d bytes, and %v", len(history), err)
	}
	t.Logf("%d and %d segments in %v, with a history of %d bytes",
		len(report.Forward), len(report.Backward), time.Since(start), len(history))
	return report
}

// The forward queue never empties after probe 300, and the clock steps every 100,000 probes.
func TestALongBatchUnderACarriedQueue(t *testing.T) {
	queue := func(i int) time.Duration { return standing(min(i, 3000+i%30)) }
	forward, backward := batch(0, million, queue)
	for i := range million {
		// The drift is taken out, so that each direction's probe i is still sent at one moment.
		clock := int64(i/100_000%2)*int64(128*time.Millisecond) - int64(i)*35_000
		forward.Received[i] += clock
		backward.Received[i] -= clock
	}
	report := timedNext(t, forward, backward)
	if len(report.Forward) != 10 || len(report.Backward) != 10 || report.Forward[9].Cause != ClockReset {
		t.Error("a step is missing, or is false")
	}
	for i, delay := range forward.Received {
		if (time.Duration(delay)-queue(i)).Abs() > 10*time.Microsecond || backward.Received[i] > 10_000 {
			t.Fatalf("probe %d waited %d and %d", i, delay, backward.Received[i])
		}
	}
}

func TestALongBatchOfFlappingRoutesInASeries(t *testing.T) {
	flapping := func(phase int) func(int) time.Duration {
		return func(i int) time.Duration { return time.Duration(10+(i+phase)/200%2*5) * time.Millisecond }
	}
	forward, want := probes(million, flapping(0))
	backward, _ := probes(million, flapping(100))
	report := timedNext(t, forward, backward)
	if len(report.Forward) != million/200 || !slices.Equal(forward.Received, want) {
		t.Errorf("got %d segments", len(report.Forward))
	}
}

func TestRandomTimesInASeries(t *testing.T) { randomTimesInASeries(t, million/5) }

// This one is too long for the gate, so only slow/random.sh runs it.
func TestAMillionRandomTimesInASeries(t *testing.T) { randomTimesInASeries(t, million) }

// The first few hundred are ordinary, so that the floors are known and the series goes on.
func randomTimesInASeries(t *testing.T, count int) {
	t.Parallel()
	random := rand.New(rand.NewSource(1))
	forward, backward := batch(0, count, standing)
	for _, times := range [][]int64{forward.Sent, forward.Received, backward.Sent, backward.Received} {
		for i := 300; i < count; i++ {
			times[i] = random.Int63n(epoch)
		}
	}
	timedNext(t, forward, backward)
	if slices.Min(forward.Received) != 0 {
		t.Error("the least queueing isn't 0")
	}
}

// The window is so long that the history keeps 600,000 probes each way, and all of them are repeated.
func TestALongOverlap(t *testing.T) {
	const kept = 600_000
	options := DefaultOptions()
	options.Window = kept / 12
	queue := func(i int) time.Duration { return time.Duration(i%7/6) * time.Millisecond }
	first, backward := batch(0, kept, queue)
	_, history, err := CorrectNext(first, backward, nil, options)
	if err != nil {
		t.Fatal(err)
	}
	forward, backward := batch(0, million, queue)
	start := time.Now()
	report, _, err := CorrectNext(forward, backward, history, options)
	if err != nil || report.Forward[0].Cause != Continued || !slices.Equal(forward.Received[:kept], first.Received) {
		t.Fatalf("got %d segments, and %v", len(report.Forward), err)
	}
	t.Logf("%d and %d segments in %v", len(report.Forward), len(report.Backward), time.Since(start))
}
