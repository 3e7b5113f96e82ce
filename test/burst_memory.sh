#!/bin/bash
# Runs stress/burst_memory.stet under a real memory limit.
source test/common.bash
build_stress burst_memory

STET_MEMORY=100M ./burst_memory
