#!/bin/sh
# Ships the README's first example. The others take over a minute, so they're in slow/callers.sh.

. test/shipping.sh
ship_example 1
exit $status
