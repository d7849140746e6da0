#!/bin/sh
# Builds the library for Go, and runs the Go tests. It runs in the package's folder.
set -eu

stet build drilldown.stet --lib c -o go/lib
cd go
go vet ./...
go test -count=1 ./...
