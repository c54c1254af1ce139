#!/bin/sh
# The worst day that a player can arrange: a nearly full tower of 80 floors, with one small car.
set -eu

# Tries each offer on each floor up to $1. Most of these are refused, which does no harm.
sign_all() {
  for offer in 1 2 3 4 5 6 7; do
    for floor in $(seq "$1"); do echo "sign $offer $floor"; done
  done
}

{
  echo 'local G-4'
  for _ in $(seq 400); do sign_all 4; echo next; done

  echo 'build 76'
  echo 'remove B'
  for bottom in 5 14 23 32 41 49 57 65 73; do echo "express G,$bottom-$((bottom + 7))"; done
  echo 'serve B G,5-13'
  echo 'serve C G,14-22'
  echo 'serve D G,23-31'
  echo 'serve E G,32-40'
  for _ in $(seq 25); do sign_all 80; echo next; done

  sign_all 80
  echo 'remove B,C,D,E,F,G,H,I,J'
  echo 'serve A G-80'
  echo next
} > moves

"$PROGRAM" --seed 1 --years 1000 < moves > out
sed -n '/^ANNUAL STATEMENT, YEAR 426$/,$p' out > last
grep -q '^ *A  local  G-80 ' last
test "$(grep -c DISGUSTED last)" -ge 40
