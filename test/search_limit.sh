#!/bin/sh
# A search for loops that can't finish in time gives up, and prints no rates.
set -eu

# Every pair of 20 currencies is at par with no spread, and one more quote is off by exactly the
# tolerance. So countless loops tie with the tolerance, and no bound can rule them out.
letters='A B C D E F G H I J K L M N O P Q R S T'
{
  printf 'From x Thu Jan  7 12:00:00 2027\nFrom: ann@x\nContent-Type: text/csv\n\n'
  echo 'pair,bid,ask,time'
  echo 'XXA/XXB,1.001,1.001,2027-01-07T09:00:00Z'
  for a in $letters; do
    for b in $letters; do
      [ "$a" = "$b" ] || echo "XX$a/XX$b,1,1,2027-01-07T09:00:00Z"
    done
  done
} > mailbox

code=0
"$PROGRAM" mailbox XXC/XXD --search-limit 500ms > out 2> err || code=$?
[ "$code" = 2 ]
[ ! -s out ]
grep -qF 'no rates: the search for loops took over 500ms' err

# The advice in that message works.
"$PROGRAM" mailbox XXC/XXD --tolerance-bp 10.1 > out
grep -qF 'XXC/XXD bid 1.0000000000 ask 1.0000000000' out
