#!/bin/bash
# Runs stress/burst_memory.stet under a real memory limit.
set -e
work=$(mktemp -d)
trap 'rm -rf "$work"' EXIT
stet build stress/burst_memory.stet -o "$work/burst_memory"
cd "$work"

STET_MEMORY=100M ./burst_memory
