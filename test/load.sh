#!/bin/sh
# Runs bench/load, which has networks of up to a million nodes, through an optimized build. The
# expected answers are from the plain version that the package had before it was tuned, and those
# for the top 100 are from a separate program that searched from every node. Another searched from
# the ten named nodes.
set -e
folder=$(mktemp -d)
trap 'rm -rf "$folder"' EXIT
stet build bench/load/main.stet -o "$folder/load"
cat > "$folder/expected" <<'END'
large_streets: 9735 pieces, 988230 nodes in the largest, diameters 166398, radii 115939, centers 5357409972, rims 5538694152
large_streets ten nodes: eccentricities 501329, totals 235515991708
large_social: 1 pieces, 1000000 nodes in the largest, diameters 13, radii 7, centers 123634976, rims 1274371
large_social ten nodes: eccentricities 93, totals 58258143
streets: 1000 pieces, 98766 nodes in the largest, diameters 33729, radii 21011, centers 55308848, rims 57342472, least totals 590094808, medians 55482312
streets top 100: nodes 65190032, ranks 6486, totals 59310379036
social: 1 pieces, 100000 nodes in the largest, diameters 11, radii 6, centers 1738473, rims 62158, least totals 288228, medians 35035
social top 100: nodes 5212164, ranks 5050, totals 35596194
weighted_social: 1 pieces, 20000 nodes in the largest, diameters 456, radii 234, centers 18542, rims 9727, least totals 1318824, medians 13629
weighted_social top 100: nodes 972375, ranks 5046, totals 137680616
tree: 1 pieces, 50000 nodes in the largest, diameters 2467, radii 1275, centers 20733, rims 79221, least totals 26701897, medians 42430
tree top 100: nodes 2290766, ranks 5049, totals 2884043560
END

# How many cores there are mustn't change an answer, or how many searches it took.
for cores in 1 4; do
  STET_CORES=$cores "$folder/load" > "$folder/answers" 2> "$folder/times"
  diff "$folder/expected" "$folder/answers"
  sed 's/.*, //' "$folder/times" > "$folder/searches$cores"
done
diff "$folder/searches1" "$folder/searches4"
