package undrift

import (
	"errors"
	"math"
	"slices"
	"sync"
	"testing"
	"time"
)

const epoch = 1_800_000_000 * int64(time.Second)

// probes makes ten probes a second, and returns them with the queueing that Correct should find.
// floor gives each one's delay with no queueing.
func probes(count int, floor func(i int) time.Duration) (Probes, []int64) {
	p := Probes{make([]int64, count), make([]int64, count)}
	queueing := make([]int64, count)
	for i := range count {
		if i%3 == 1 {
			queueing[i] = int64(i) * 7919 % 3_000_000
		}
		p.Sent[i] = epoch + int64(i)*int64(100*time.Millisecond)
		p.Received[i] = p.Sent[i] + int64(floor(i)) + queueing[i]
		if i%50 == 7 {
			p.Received[i], queueing[i] = Lost, Lost
		}
	}
	return p, queueing
}

// These floors are for a 6 ms path to a clock that's 2 s ahead, and gains 20 ppm.
func outbound(i int) time.Duration { return 6*time.Millisecond + 2*time.Second + time.Duration(i)*2000 }
func inbound(i int) time.Duration  { return 12*time.Millisecond - outbound(i) }

func TestDriftIsRemovedInPlace(t *testing.T) {
	forward, wantForward := probes(500, outbound)
	backward, wantBackward := probes(300, inbound)
	sent := slices.Clone(forward.Sent)
	report, err := Correct(forward, backward, DefaultOptions())
	if err != nil {
		t.Fatal(err)
	}
	if !slices.Equal(forward.Received, wantForward) || !slices.Equal(backward.Received, wantBackward) {
		t.Errorf("queueing is %v and %v", forward.Received, backward.Received)
	}
	if !slices.Equal(forward.Sent, sent) {
		t.Error("send times changed")
	}
	got := report.Backward[0]
	if got.From != 0 || got.To != 300 || got.Time != epoch || got.Floor != inbound(0) ||
		math.Abs(got.DriftPPM+20) > 1e-9 {
		t.Errorf("backward segment is %+v", got)
	}
}

// stepped adds a shift to a floor, from one probe on.
func stepped(floor func(int) time.Duration, at int, shift time.Duration) func(int) time.Duration {
	return func(i int) time.Duration {
		if i < at {
			return floor(i)
		}
		return floor(i) + shift
	}
}

func TestARouteChange(t *testing.T) {
	forward, want := probes(600, stepped(outbound, 300, -4*time.Millisecond))
	report, err := Correct(forward, Probes{}, DefaultOptions())
	if err != nil || len(report.Forward) != 2 || !slices.Equal(forward.Received, want) {
		t.Fatalf("got %+v, %v", report, err)
	}
	got := report.Forward[1]
	if got.From != 300 || got.Cause != RouteChange || got.Shift != -4*time.Millisecond {
		t.Errorf("second segment is %+v", got)
	}
}

func TestAClockResetNeedsMatchingShifts(t *testing.T) {
	const ms = time.Millisecond
	for tolerance, want := range map[time.Duration]Cause{ms: ClockReset, ms - 1: ClockJump} {
		forward, _ := probes(600, stepped(stepped(outbound, 150, 3*ms), 300, 20*ms))
		// The far clock is 2 s ahead, so at that moment it's sending its probe number 320.
		backward, _ := probes(600, stepped(inbound, 320, -21*ms))
		options := DefaultOptions()
		options.MatchTolerance = tolerance
		report, err := Correct(forward, backward, options)
		if err != nil || len(report.Forward) != 3 || len(report.Backward) != 2 {
			t.Fatalf("got %+v, %v", report, err)
		}
		ours, theirs := report.Forward[2], report.Backward[1]
		mirrors := map[Cause][2]int{ClockReset: {1, 2}, ClockJump: {-1, -1}}[want]
		if ours.Cause != want || theirs.Cause != want || [2]int{ours.Mirror, theirs.Mirror} != mirrors {
			t.Errorf("with a tolerance of %v, got %+v and %+v", tolerance, ours, theirs)
		}
	}
}

func TestOptionsCanHideAStep(t *testing.T) {
	coarse, slow := DefaultOptions(), DefaultOptions()
	coarse.MinStep, slow.Window = 10*time.Millisecond, 400
	for _, options := range []Options{coarse, slow} {
		forward, _ := probes(600, stepped(outbound, 300, 4*time.Millisecond))
		report, err := Correct(forward, Probes{}, options)
		if err != nil || len(report.Forward) != 1 {
			t.Errorf("with %+v, got %+v, %v", options, report, err)
		}
	}
}

func TestNoProbes(t *testing.T) {
	report, err := Correct(Probes{}, Probes{[]int64{1}, []int64{Lost}}, DefaultOptions())
	if err != nil || report.Forward != nil || report.Backward != nil {
		t.Errorf("got %+v, %v", report, err)
	}
}

func TestAnErrorChangesNothing(t *testing.T) {
	cases := []struct {
		name  string
		spoil func(forward, backward *Probes, options *Options)
		want  error
	}{
		{"overflow", func(_, b *Probes, _ *Options) { b.Sent[99] = math.MinInt64 }, ErrOverflow},
		{"sizes", func(_, b *Probes, _ *Options) { b.Sent = b.Sent[1:] }, ErrSizesDiffer},
		{"drift", func(_, _ *Probes, o *Options) { o.MaxDriftPPM = -1 }, ErrStopped},
		{"round trip", func(_, _ *Probes, o *Options) { o.MaxRoundTrip = -1 }, ErrStopped},
		{"window", func(_, _ *Probes, o *Options) { o.Window = 7 }, ErrStopped},
		{"overlap", func(f, b *Probes, _ *Options) { b.Sent = f.Received }, ErrStopped},
	}
	for _, c := range cases {
		t.Run(c.name, func(t *testing.T) {
			forward, _ := probes(100, outbound)
			backward, _ := probes(100, inbound)
			options := DefaultOptions()
			c.spoil(&forward, &backward, &options)
			all := func() []int64 {
				return slices.Concat(forward.Sent, forward.Received, backward.Sent, backward.Received)
			}
			before := all()
			if _, err := Correct(forward, backward, options); !errors.Is(err, c.want) {
				t.Errorf("got %v, want %v", err, c.want)
			}
			if !slices.Equal(all(), before) {
				t.Error("a slice changed")
			}
		})
	}
}

func TestCallsAtTheSameTime(t *testing.T) {
	var callers sync.WaitGroup
	for caller := range 16 {
		callers.Add(1)
		go func() {
			defer callers.Done()
			for range 20 {
				forward, want := probes(1000+caller, outbound)
				options := DefaultOptions()
				var wantErr error
				if caller%4 == 0 { // One caller's stop mustn't disturb the others.
					options.MaxDriftPPM, want, wantErr = -1, slices.Clone(forward.Received), ErrStopped
				}
				_, err := Correct(forward, Probes{}, options)
				if !errors.Is(err, wantErr) || !slices.Equal(forward.Received, want) {
					t.Errorf("caller %d got a wrong answer, with error %v", caller, err)
				}
			}
		}()
	}
	callers.Wait()
}
