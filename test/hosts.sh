#!/bin/sh
# Builds the library for C, and runs the Go package's tests against it.
set -eu

stet build --lib c undrift.stet -o go/lib
cd go
go vet ./...

# slow/random.sh runs the one that is skipped.
go test -count=1 -skip TestAMillionRandomTimesInASeries ./...
