#!/bin/sh
set -eu
"$PROGRAM" --help | grep -q usage
