#!/bin/sh
# Tests that 200 million triangles pass under an open rail within 10 MB, as 50 million do in
# test/hosts.sh. Run it in the package's folder, after that has built the test.
set -eu

dist/memory_test 5000
