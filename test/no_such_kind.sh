#!/bin/sh
# `Kind.of` gives none for a number that isn't a kind. A program that passes that on without looking
# at it has to be refused before it can run.
set -eu
mkdir -p tmp/no_such_kind
program=tmp/no_such_kind/main.stet

# Checks a program that makes the call $1, in which `kind` is $2.
check() {
  cat > $program <<END
import polite { Kind, Regulator }
import polite/kernel

fn main() {
  var regulator = Regulator.new(Clock.monotonic())
  kind = $2
  $1
  regulator.suspend(Clock.monotonic())
}
END
  stet check $program 2>&1
}

# The same call has to be accepted with a kind that was found, or any slip here would pass.
expect_refusal() {
  output=$(check "$1" 'Kind.of(2) else return') || { echo "$1 refuses a kind: $output"; exit 1; }
  if output=$(check "$1" 'Kind.of(7)'); then echo "$1 accepts \"no such kind\""; exit 1; fi
  echo "$output" | grep -q 'main.stet:7:.*type-mismatch' || { echo "$1: $output"; exit 1; }
}

# These are all the ways to give the package a kind.
expect_refusal '_ = regulator.report(1, Clock.monotonic(), kind)'
expect_refusal '_ = regulator.baseline(kind)'
expect_refusal '_ = kernel.Phase { units: 1, kind }'
expect_refusal 'regulator.relearn(kind)'
