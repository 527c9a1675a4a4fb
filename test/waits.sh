#!/bin/sh
# Runs bench/waits, which has networks of up to three million nodes, through an optimized build.
set -e
folder=$(mktemp -d)
trap 'rm -rf "$folder"' EXIT
stet build bench/waits/main.stet -o "$folder/waits"
"$folder/waits" > "$folder/answers"
diff - "$folder/answers" <<'END'
grid of 1500: finished, median [1112227], total 42762922928
grid of 1800: finished, median [1593864], total 73743766927
in proportion: true
sparse after the diameter: finished, diameter 12, rim of 2 nodes that add up to 1860229
sparse after all goals: finished, diameter 12, rim of 2 nodes that add up to 1860229
social after the diameter: finished, diameter 9, rim of 70 nodes that add up to 24066312
hub: finished, median [0], total 20195287
ferries: finished, median [124244], total 1603527035
END
