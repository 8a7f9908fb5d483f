#!/bin/sh
# Tests that a long search for cells to hide holds up neither the deadline nor another year. The
# simulated clock can't show that, since it stands still while the program computes.
set -eu
. "$(dirname "$0")/common.sh"

# 2025 has two tables of 200 by 100 that only share their grand total, which Giant dominates. Its
# margin takes thousands of rounds to reach. 2026 is tiny, and takes two.
awk 'BEGIN {
  print "company,year,a,b,c,d,value"
  print "Giant,2025,0,0,0,0,60000000"
  print "Acme,2026,0,0,0,0,100"
  for (firm = 0; firm < 2; firm++) {
    print firm ",2026,1,0,0,0,500"
    for (a = 0; a < 200; a++) for (b = 0; b < 100; b++)
      print firm ",2025," a "," b "," (a + b) % 200 "," (7 * a + 8 * b + firm) % 100 ",500"
  }
}' > trades.csv

make_solver slow 'sleep 1; exec "$PROGRAM" solve'
timeout 30 "$PROGRAM" release trades.csv --each year --table a,b --table c,d --out out \
  --margin 80 --solver ./slow --jobs 16 --deadline 10s > report || echo "exit code $?" >> report

diff - report << END
withheld 2025+a+b.csv: the deadline came before its checks had passed
withheld 2025+c+d.csv: the deadline came before its checks had passed
released 2026+a+b.csv: 6 cells, 2 sensitive, 2 more hidden
released 2026+c+d.csv: 4 cells, 0 sensitive, 0 more hidden
exit code 1
END

# Against insiders, 2025's first checks need no solver. But each of its 40,000 companies shares a
# cell with just one other, and has to be checked by itself, which takes minutes.
awk 'BEGIN {
  print "company,year,a,b,c,d,value"
  print "Acme,2026,0,0,0,0,100"
  for (firm = 0; firm < 3; firm++) print firm ",2026,1,0,0,0,500"
  for (firm = 0; firm < 2; firm++) for (a = 0; a < 200; a++) for (b = 0; b < 100; b++)
    print firm "-" a "-" b ",2025," a "," b "," (a + b) % 200 "," (7 * a + 8 * b + firm) % 100 ",500"
}' > rivals.csv

timeout 30 "$PROGRAM" release rivals.csv --each year --table a,b --table c,d --out rivals \
  --insiders --solver ./slow --deadline 12s > report || echo "exit code $?" >> report

diff - report << END
withheld 2025+a+b.csv: the deadline came before its checks had passed
withheld 2025+c+d.csv: the deadline came before its checks had passed
released 2026+a+b.csv: 6 cells, 2 sensitive, 2 more hidden, 0 more against insiders
released 2026+c+d.csv: 4 cells, 0 sensitive, 0 more hidden, 0 more against insiders
exit code 1
END
