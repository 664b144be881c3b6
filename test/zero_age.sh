#!/bin/sh
# No reports could keep up with an age of zero, so a program that asks for one doesn't compile.
set -eu
mkdir -p tmp
trap 'rm -f tmp/zero_age.stet' EXIT

check_age() {
  cat > tmp/zero_age.stet <<END
import rollout { Policy }

pub const policy = Policy { max_report_age: $1 }
END
  stet check tmp/zero_age.stet 2>&1
}

check_age 1us
check_age 0s | grep 'error: literal-range'
