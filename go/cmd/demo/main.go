// Command demo stands in for a measurement daemon. It makes up an hour of probes between two
// campuses, corrects them, and prints what the library found beside what really happened.
package main

import (
	"fmt"
	"log"
	"math/rand"
	"slices"
	"time"

	"undrift"
)

var start = time.Date(2027, 1, 8, 9, 0, 0, 0, time.UTC)

func nearClock(elapsed time.Duration) int64 { return start.Add(elapsed).UnixNano() }

// The far clock starts 80 ms ahead, gains 35 ppm, and is set back by 120 ms after 20 minutes.
func farClock(elapsed time.Duration) int64 {
	ahead := 80*time.Millisecond + elapsed*35/1_000_000
	if elapsed >= 20*time.Minute {
		ahead -= 120 * time.Millisecond
	}
	return nearClock(elapsed + ahead)
}

// The route out gets 3 ms longer after 45 minutes.
func routeOut(elapsed time.Duration) time.Duration {
	if elapsed >= 45*time.Minute {
		return 12 * time.Millisecond
	}
	return 9 * time.Millisecond
}

func routeBack(time.Duration) time.Duration { return 9 * time.Millisecond }

// measure sends a probe each second, and returns the true queueing too. One probe in 100 is lost,
// and the path is congested from minute 30 to minute 35.
func measure(random *rand.Rand, sender, receiver func(time.Duration) int64,
	route func(time.Duration) time.Duration) (probes undrift.Probes, truth []int64) {
	for now := time.Duration(0); now < time.Hour; now += time.Second {
		mean := 60 * time.Microsecond
		if now >= 30*time.Minute && now < 35*time.Minute {
			mean = 8 * time.Millisecond
		}
		queueing := time.Duration(random.ExpFloat64() * float64(mean))
		received := receiver(now + route(now) + queueing)
		if random.Intn(100) == 0 {
			received, queueing = undrift.Lost, 0
		}
		probes.Sent = append(probes.Sent, sender(now))
		probes.Received = append(probes.Received, received)
		truth = append(truth, int64(queueing))
	}
	return probes, truth
}

func show(name string, segments []undrift.Segment, queueing, truth []int64) {
	fmt.Printf("%s: longest wait %v (truly %v)\n", name,
		time.Duration(slices.Max(queueing)).Round(time.Microsecond),
		time.Duration(slices.Max(truth)).Round(time.Microsecond))
	for _, segment := range segments {
		fmt.Printf("  from probe %4d  %-12s  shift %+7.1f ms  drift %+.1f ppm\n",
			segment.From, segment.Cause, segment.Shift.Seconds()*1000, segment.DriftPPM)
	}
}

func main() {
	random := rand.New(rand.NewSource(1))
	forward, forwardTruth := measure(random, nearClock, farClock, routeOut)
	backward, backwardTruth := measure(random, farClock, nearClock, routeBack)

	report, err := undrift.Correct(forward, backward, undrift.DefaultOptions())
	if err != nil {
		log.Fatal(err)
	}
	show("forward", report.Forward, forward.Received, forwardTruth)
	show("backward", report.Backward, backward.Received, backwardTruth)
}
