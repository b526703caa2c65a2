#!/bin/sh
# Whichever layout of a stock a user recorded, today's code builds at once or by README.md's steps.
#
# A user's project doesn't get saved/, so what was vouched for here is asked of them again. Each
# layout is tried in a copy of the package that has none of the later records.
. test/helpers.sh

recorded=
stuck=
for record in saved/*.saved; do
  recorded="$recorded $record"
  case $record in
    saved/000[1-5]-*)  # Requests couldn't wait yet. These are left to slow/every_layout.sh.
      [ "${1:-}" = all ] || continue
      added="PositiveUnits=Shortfall Ledger:same"
      ;;
    saved/0010-*) continue ;;  # No release had this one.
    *) added= ;;
  esac

  copy=$(mktemp -d "$work/copy.XXXXXX")
  mkdir "$copy/saved"
  cp -R ./*.stet parts stock "$copy"
  cp saved/reorder.steps $recorded "$copy/saved"
  (
    cd "$copy"
    stet check reorder.stet || accept_as_readme_says reorder.Stock:same "$added"
  ) || stuck="$stuck $record"
done

[ -z "$stuck" ] || fail "README.md doesn't get a user going from:$stuck"
