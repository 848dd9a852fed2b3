#!/bin/sh
# Publishes a copy of the package. Each of its claims has to be proved for any importer, or programs
# that trust it can assume none of them. Run this from the project's top.

set -eu
work=$(mktemp -d)
trap 'rm -rf "$work"' EXIT

# Publishing writes package.proved beside the source.
cp -R . "$work/package"
cd "$work/package"

# It passes even if it leaves the proofs to the importers, so its words have to be read.
if ! stet publish ../published neighbors 1.0.0 > ../log 2>&1 ||
  ! grep -q 'Programs that trust neighbors will assume its claims' ../log ||
  grep -q 'error\|warning' ../log; then
  cat ../log
  exit 1
fi
