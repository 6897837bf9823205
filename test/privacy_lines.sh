#!/bin/sh
# Fails if an export has no line in src/privacy.stet, which would leave it out of the proofs.
cd "$(dirname "$0")/.." || exit

# These are about accounts or read no saved rows. The two_worlds tests cover them.
only_tested="account.join account.sign_in account.change_password calendar.zone_names
  people.list people.invite people.withdraw people.set_role people.set_disabled
  reset.send_link reset.set_password"

status=0
for file in src/*.stet; do
  # A part's exports go by its module's name.
  module=$(sed -n 's/^part of //p' "$file")
  for name in $(sed -En 's/^export (query|mutation) ([a-z_0-9]+).*/\2/p' "$file"); do
    call="${module:-$(basename "$file" .stet)}.$name"
    echo "$only_tested" | grep -qwF "$call" && continue
    grep -qF "=> $call(@user, " src/privacy.stet && continue
    echo "$call has no line in src/privacy.stet"
    status=1
  done
done

exit $status
