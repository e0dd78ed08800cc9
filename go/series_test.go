package undrift

import (
	"bytes"
	"errors"
	"math"
	"os"
	"os/exec"
	"path/filepath"
	"reflect"
	"slices"
	"sync"
	"testing"
	"time"
)

// standing is a queue that builds from probe 300, and doesn't empty until 3300.
func standing(i int) time.Duration {
	switch {
	case i < 300 || i >= 3300:
		return 0
	case i < 330:
		return time.Duration(i-300) * time.Millisecond / 2
	}
	return time.Duration(30+i%30) * time.Millisecond / 2
}

// batch makes a probe each second, each way, for clocks that drift by 35 ppm.
func batch(from, to int, queue func(int) time.Duration) (forward, backward Probes) {
	for i := from; i < to; i++ {
		sent, clock := time.Duration(i)*time.Second, time.Duration(i)*35*time.Microsecond
		forward.Sent = append(forward.Sent, int64(sent))
		forward.Received = append(forward.Received, int64(sent+10*time.Millisecond+clock+queue(i)))
		backward.Sent = append(backward.Sent, int64(sent))
		backward.Received = append(backward.Received, int64(sent+10*time.Millisecond-clock))
	}
	return forward, backward
}

func TestAnEmptyHistoryGivesCorrectsAnswer(t *testing.T) {
	forward, backward := batch(0, 700, standing)
	wantForward, wantBackward := batch(0, 700, standing)
	want, _ := Correct(wantForward, wantBackward, DefaultOptions())
	report, history, err := CorrectNext(forward, backward, nil, DefaultOptions())
	if err != nil || len(history) == 0 || !reflect.DeepEqual(report, want) ||
		!slices.Equal(forward.Received, wantForward.Received) || !slices.Equal(backward.Received, wantBackward.Received) {
		t.Errorf("got %+v, %v", report, err)
	}
}

func TestAnErrorChangesNeitherTheBatchNorItsHistory(t *testing.T) {
	forward, backward := batch(0, 60, standing)
	_, good, _ := CorrectNext(forward, backward, nil, DefaultOptions())
	cases := []struct {
		name  string
		spoil func(backward *Probes, history *[]byte, options *Options)
		want  error
	}{
		{"cut short", func(_ *Probes, h *[]byte, _ *Options) { *h = (*h)[:len(*h)-1] }, ErrDamagedHistory},
		{"changed", func(_ *Probes, h *[]byte, _ *Options) { (*h)[99]++ }, ErrDamagedHistory},
		{"overflow", func(b *Probes, _ *[]byte, _ *Options) { b.Sent[59] = math.MinInt64 }, ErrOverflow},
		{"sizes", func(b *Probes, _ *[]byte, _ *Options) { b.Sent = b.Sent[1:] }, ErrSizesDiffer},
		{"window", func(_ *Probes, _ *[]byte, o *Options) { o.Window = 7 }, ErrStopped},
		{"overlap", func(b *Probes, _ *[]byte, _ *Options) { b.Sent = b.Received }, ErrStopped},
	}
	for _, c := range cases {
		t.Run(c.name, func(t *testing.T) {
			forward, backward := batch(60, 120, standing)
			history, options := slices.Clone(good), DefaultOptions()
			c.spoil(&backward, &history, &options)
			all := func() []int64 {
				return slices.Concat(forward.Sent, forward.Received, backward.Sent, backward.Received)
			}
			before, given := all(), slices.Clone(history)
			_, next, err := CorrectNext(forward, backward, history, options)
			if !errors.Is(err, c.want) {
				t.Errorf("got %v, want %v", err, c.want)
			}
			if !slices.Equal(all(), before) || !slices.Equal(history, given) || !slices.Equal(next, given) {
				t.Error("a slice changed")
			}
		})
	}
}

// follow gives these probes of a series in batches of 60, and checks that the standing queue is kept.
func follow(t *testing.T, from, to int, history []byte) []byte {
	for at := from; at < to; at += 60 {
		forward, backward := batch(at, at+60, standing)
		report, next, err := CorrectNext(forward, backward, history, DefaultOptions())
		want := Continued
		if at == 0 {
			want = Start
		}
		if err != nil || len(report.Forward) != 1 || len(report.Backward) != 1 ||
			report.Forward[0].Cause != want || report.Backward[0].Cause != want {
			t.Errorf("from probe %d, got %+v, %v", at, report, err)
		}
		for i, delay := range forward.Received {
			if (time.Duration(delay)-standing(at+i)).Abs() > 10*time.Microsecond || backward.Received[i] > 10_000 {
				t.Errorf("probe %d waited %d and %d", at+i, delay, backward.Received[i])
				return nil
			}
		}
		history = next
	}
	return history
}

func TestBatchesMayOverlap(t *testing.T) {
	history := follow(t, 0, 60, nil)
	var earlier []int64
	for at := 60; at < 1200; at += 60 {
		forward, backward := batch(at-10, at+60, standing)
		report, next, err := CorrectNext(forward, backward, history, DefaultOptions())
		if err != nil || report.Forward[0].Cause != Continued || report.Forward[0].Time != forward.Sent[0] {
			t.Fatalf("from probe %d, got %+v, %v", at, report, err)
		}
		for i, delay := range forward.Received {
			if (time.Duration(delay)-standing(at-10+i)).Abs() > 10*time.Microsecond || backward.Received[i] > 10_000 {
				t.Fatalf("probe %d waited %d and %d", at-10+i, delay, backward.Received[i])
			}
		}
		if !slices.Equal(forward.Received[:len(earlier)], earlier) {
			t.Fatalf("from probe %d, a repeat's delay was revised", at)
		}
		history, earlier = next, forward.Received[60:]
	}
}

// This test runs itself again, as the second process.
func TestAnotherProcessGoesOnFromAStoredHistory(t *testing.T) {
	const variable = "UNDRIFT_TEST_HISTORY"
	if path := os.Getenv(variable); path != "" {
		history, err := os.ReadFile(path)
		if err != nil {
			t.Fatal(err)
		}
		follow(t, 1800, 3600, history)
		return
	}

	path := filepath.Join(t.TempDir(), "history")
	if err := os.WriteFile(path, follow(t, 0, 1800, nil), 0o600); err != nil {
		t.Fatal(err)
	}
	second := exec.Command(os.Args[0], "-test.v", "-test.run=^"+t.Name()+"$")
	second.Env = append(os.Environ(), variable+"="+path)
	if output, err := second.CombinedOutput(); err != nil || !bytes.Contains(output, []byte("--- PASS")) {
		t.Errorf("%v: %s", err, output)
	}
}

func TestCallsAtTheSameTimeCanShareAHistory(t *testing.T) {
	history := follow(t, 0, 660, nil)
	given := slices.Clone(history)
	var callers sync.WaitGroup
	for range 8 {
		callers.Add(1)
		go func() {
			defer callers.Done()
			follow(t, 660, 1800, history)
		}()
	}
	callers.Wait()
	if !slices.Equal(history, given) {
		t.Error("the history changed")
	}
}
