#!/bin/sh
# Adds the library to another project, as README.md says to, and runs the example there.
set -eu
library=$(cd "$(dirname "$0")/.." && pwd)

mkdir caller
cd caller
stet new . tool empty
stet add "$library" parish/resettlement
sed 's|^import resettlement|import parish/resettlement|' "$library/examples/library.stet" > src/main.stet
stet run > ../out

diff - ../out <<END
Heritage fund: top-up 0.00, repayment 1000.00
Town: top-up 8000.00, repayment 0.00
Owner's gap: 1500.00
END
