#!/bin/sh
# Ships all of test/callers.sh's programs, and not just the first. Run this from the project's top.

exec test/callers.sh all
