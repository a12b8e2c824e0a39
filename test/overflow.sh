#!/bin/sh
# Checks that the proofs refuse arithmetic that may overflow, by planting some in a copy of the
# package. It's quick once `stet prove` has been run, as it reuses those proofs.
set -e
. test/support/scratch.sh

cp -R ./*.stet proofs "$scratch"
cd "$scratch"
sed '/^  if limit < 0 { fail :negative_limit }/a\
  _ = limit * limit
' "$package/sheet.stet" > sheet.stet
cat >> sheet.stet <<'END'

pub fn Sheet.area(self) -> Int { @count(:rows) * @count(:columns) }
END

status=0
stet prove --thorough > verdict.txt 2>&1 || status=$?
cat verdict.txt
[ $status = 3 ] || fail "The copy should compile, and not be ready to release."
grep -F 'unproved: `@count(:rows) * @count(:columns)` may overflow' verdict.txt
grep -F 'unproved: `limit * limit` may overflow' verdict.txt

# The proofs would skip the guards of a call that takes a function, unless proved.stet makes it.
for call in $(awk '/^[a-z]/ { head = $0 } /: .*fn\(/ { print head }' sheet.stet | call_names); do
  grep -q "\.$call[(<]" proved.stet || fail "proved.stet should call \`$call\`."
done
