#!/bin/sh
# The designs are worked out in floats, and ordinary tests run as native code. So this checks their
# fingerprints again in JavaScript, which is what a player runs. It takes about a minute.
cd "$(dirname "$0")/.." || exit 1
exec stet test --js site/src/designs/design.tests --only "first published"
