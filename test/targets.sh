#!/bin/sh
# A search that fits on a native stack may not fit on Wasm's or JavaScript's.
status=0
for target in --wasm --js; do
  stet test tests/deep.tests "$target" || status=1
done

exit $status
