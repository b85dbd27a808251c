#!/bin/sh
# Writes package.counts, which tells importers' builds which of the package's branches are usual.
# Run it from the project's top after changing the busiest code. Work that these loads leave out
# can get slower, so between them they call every function.
set -e
stet build bench/load/main.stet --profile --for-package -- \
  sh -c 'for load in editor places scheduler window unusual; do tmp/main $load; done'
