#!/bin/sh
# Runs the benchmarks at full size. Their checksums are those that the package gave before it was
# tuned, when it kept its cells in a Map and its lines in an AVL tree.
set -e
stet build bench/session.stet -o tmp/session
stet build bench/shapes.stet -o tmp/shapes
{ tmp/session; tmp/session top; tmp/shapes; } > tmp/answers.txt
diff - tmp/answers.txt <<END
1712469 cells, checksum -2436480058604728224
1621047 cells, checksum 3569014331431122383
tiny: checksum 15001100000
diagonal: 88866 cells, checksum -2691911746812460165
wide: 372543 cells, checksum -517646357656050699
tall: 37416 cells, checksum -4946045540794940512
scattered: 96818 cells, checksum 9192168054594383567
vast: 193611 cells, checksum 411358317911344725
tracked: 0 cells, checksum 3289357093395377814
END
