package undrift

import (
	_ "embed"
	"encoding/json"
	"slices"
	"testing"
	"time"
)

//go:embed lib/undrift.json
var description []byte

// A new case would have no Go value, and a new option would be passed as 0. Both would compile.
func TestTheLibraryHasNothingThatGoLeavesOut(t *testing.T) {
	type named struct{ Name string }
	var library struct {
		Types []struct {
			Name           string
			Members, Cases []named
		}
	}
	if err := json.Unmarshal(description, &library); err != nil {
		t.Fatal(err)
	}
	got := map[string][]string{}
	for _, each := range library.Types {
		parts := each.Cases
		if parts == nil {
			parts = each.Members
		}
		for _, part := range parts {
			got[each.Name] = append(got[each.Name], part.Name)
		}
	}

	for name, want := range map[string][]string{
		"Cause":        {"start", "drift_change", "route_change", "clock_reset", "clock_jump", "continued"},
		"Problem":      {"sizes_differ", "overflow", "damaged_history"},
		"Continuation": {"report", "history"},
		"Options":      {"min_step", "match_tolerance", "max_round_trip", "window", "max_drift_ppm"},
		"Report":       {"forward", "backward"},
		"Segment":      {"from", "to", "floor", "cause", "shift"},
		"Line":         {"time", "delay", "drift"},
	} {
		if !slices.Equal(got[name], want) {
			t.Errorf("the library's %s has %v, and undrift.go knows %v", name, got[name], want)
		}
	}
}

func TestTheDefaultsAreThoseInTheReadme(t *testing.T) {
	want := Options{time.Millisecond, time.Millisecond / 2, time.Second, 32, 1000}
	if got := DefaultOptions(); got != want {
		t.Errorf("got %+v", got)
	}
}

func TestOnlyLostMarksALostProbe(t *testing.T) {
	for _, received := range []int64{Lost, Lost + 1, -1, 0} {
		forward := Probes{[]int64{received}, []int64{received}}
		report, err := Correct(forward, Probes{}, DefaultOptions())
		isLost := received == Lost
		if err != nil || (forward.Received[0] == Lost) != isLost || (report.Forward == nil) != isLost {
			t.Errorf("%d became %d, with %+v, %v", received, forward.Received[0], report, err)
		}
	}
}

func TestEveryCauseAndFieldReachesGo(t *testing.T) {
	const ms = time.Millisecond
	level := func(int) time.Duration { return 6 * ms }
	forward, _ := probes(1200, stepped(stepped(stepped(level, 300, 4*ms/5), 600, 3*ms), 900, 20*ms))
	backward, _ := probes(1200, stepped(level, 900, -20*ms))
	report, err := Correct(forward, backward, DefaultOptions())
	sent := forward.Sent
	wantForward := []Segment{
		{0, 300, sent[0], 6 * ms, 0, Start, 0, -1},
		{300, 600, sent[300], 6*ms + 4*ms/5, 0, DriftChange, 4 * ms / 5, -1},
		{600, 900, sent[600], 9*ms + 4*ms/5, 0, RouteChange, 3 * ms, -1},
		{900, 1200, sent[900], 29*ms + 4*ms/5, 0, ClockReset, 20 * ms, 1},
	}
	wantBackward := []Segment{
		{0, 900, sent[0], 6 * ms, 0, Start, 0, -1},
		{900, 1200, sent[900], -14 * ms, 0, ClockReset, -20 * ms, 3},
	}
	if err != nil || !slices.Equal(report.Forward, wantForward) || !slices.Equal(report.Backward, wantBackward) {
		t.Errorf("got %+v, %v", report, err)
	}
}

func TestAClockJumpNamesNoMirror(t *testing.T) {
	const ms = time.Millisecond
	level := func(int) time.Duration { return 10 * ms }
	forward, _ := probes(600, stepped(level, 300, 103*ms))
	backward, _ := probes(600, stepped(level, 300, -100*ms))
	report, err := Correct(forward, backward, DefaultOptions())
	if err != nil {
		t.Fatal(err)
	}
	want := []Segment{
		{300, 600, forward.Sent[300], 113 * ms, 0, "clock jump", 103 * ms, -1},
		{300, 600, forward.Sent[300], -90 * ms, 0, ClockJump, -100 * ms, -1},
	}
	if !slices.Equal(slices.Concat(report.Forward[1:], report.Backward[1:]), want) {
		t.Errorf("got %+v", report)
	}
}
