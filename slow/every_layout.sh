#!/bin/sh
# Tries the upgrade from the first five layouts too. Run it from the package's folder.
# It takes minutes, since stet searches for a proof about Ledger before it takes the user's word.
exec test/earlier_layouts.sh all
