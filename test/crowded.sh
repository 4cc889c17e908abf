#!/bin/sh
# Runs the built worker with a backlog that is slow to plan.
exec python3 "$(dirname "$0")/load.py" 10000 crowded
