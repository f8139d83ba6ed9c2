#!/bin/sh
# Runs the Go module's own tests.
set -e
export GOCACHE="$PWD/go-cache" GOTOOLCHAIN=local
cd "$(dirname "$0")/.."
go test ./legacy
