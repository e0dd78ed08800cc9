#!/bin/sh
# Runs the Go test that's too long for test/hosts.sh. Run it from the project's top.
# README.md says when.
set -eu

stet build --lib c undrift.stet -o go/lib
cd go
go test -count=1 -run TestAMillionRandomTimesInASeries .
