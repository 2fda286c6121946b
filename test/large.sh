#!/bin/sh
# Runs the built program, $PROGRAM, on a large class and on long chains of parts.
set -eu

expect_count() {
  count=$(grep -c -- "$2" out) || true
  [ "$count" = "$1" ] || { echo "expected $1 lines like '$2', but got $count"; exit 1; }
}

# 20,000 candidates each have a different radius, and only the fifth has the true one.
cat > circle <<'END'
part radius = 10 / 2
  exact
  marks 1
part area = pi * radius^2
  uses radius
  to 1 dp
  marks 2
END
awk 'BEGIN {
  print "name,radius,area"
  for (r = 1; r <= 20000; r++) printf "c%d,%d,%.4f\n", r, r, atan2(0, -1) * r * r
}' > class
"$PROGRAM" mark circle class > out
expect_count 1 '^c5: 3 of 3$'
expect_count 19999 ': 2 of 3$'

# Each of 20,000 parts adds one to the last, and the candidate starts from the wrong value.
awk 'BEGIN {
  print "part p1 = 1\nexact\nmarks 1"
  for (n = 2; n <= 20000; n++) printf "part p%d = p%d + 1\nuses p%d\nexact\nmarks 1\n", n, n - 1, n - 1
}' > chain
awk 'BEGIN {
  printf "name"; for (n = 1; n <= 20000; n++) printf ",p%d", n
  printf "\nAnn"; for (n = 1; n <= 20000; n++) printf ",%d", n + 7
  print ""
}' > paper
"$PROGRAM" mark chain paper > out
expect_count 1 '^Ann: 19999 of 20000$'

# The same chain is refused once its ends are joined.
sed '1s/= 1/= p20000/' chain > ring
code=0
"$PROGRAM" mark ring paper > out 2> err || code=$?
[ "$code" = 1 ] || { echo "expected exit code 1, but got $code"; exit 1; }
[ ! -s out ]
grep -q '^ring:1: circular dependency: p1 -> p20000 -> p19999' err

# With tolerances this loose, each part can stand for one more value than the last, so the choices
# reach the limit again and again. The last answer is wrong, so they're all tried.
awk 'BEGIN {
  print "part p1 = 1\nexact\nmarks 1"
  for (n = 2; n <= 5000; n++) printf "part p%d = p%d + 1\nuses p%d\nwithin 500\nmarks 1\n", n, n - 1, n - 1
}' > loose
awk 'BEGIN {
  printf "name"; for (n = 1; n <= 5000; n++) printf ",p%d", n
  printf "\nAnn"; for (n = 1; n < 5000; n++) printf ",%d.%04d", n + 1000, n
  print ",0"
}' > paper
"$PROGRAM" mark loose paper > out
expect_count 1 '^Ann: 4998 of 5000$'

# A sum of 100 rounded parts has 2^100 choices, so it's only tried in two ways.
awk 'BEGIN {
  print "part a = 2\nexact\nmarks 1"
  for (n = 1; n <= 100; n++) printf "part p%d = a / 3\nuses a\nto 1 dp\nmarks 1\n", n
  printf "part sum = 0"; for (n = 1; n <= 100; n++) printf " + p%d", n
  for (n = 1; n <= 100; n++) printf "\nuses p%d", n
  print "\nto 1 dp\nmarks 1"
}' > wide
awk 'BEGIN {
  for (n = 1; n <= 100; n++) { names = names ",p" n; cells = cells ",1.3" }
  print "name,a" names ",sum\nRetyped,4" cells ",130\nKept,4" cells ",133.3\nWrong,4" cells ",140"
}' > class
"$PROGRAM" mark wide class > out
expect_count 2 ': 101 of 102$'
expect_count 1 '^Wrong: 100 of 102$'

# That sum's spread is 5, as each of its 100 parts adds 0.05.
awk 'BEGIN {
  for (n = 1; n <= 100; n++) { names = names ",p" n; cells = cells ",0.7" }
  print "name,a" names ",sum\nClose,2" cells ",75\nFar,2" cells ",75.1"
}' > class
"$PROGRAM" mark wide class > out
expect_count 1 '^Close: 101 of 102, with 1 mark flagged for review$'
expect_count 1 '^Far: 101 of 102$'

# After a wrong start, each of 20,000 parts only just misses what the one before gives.
sed 's/^exact$/within 0.05/; s/+ 1$/* -1/' chain > flips
awk 'BEGIN {
  printf "name"; for (n = 1; n <= 20000; n++) printf ",p%d", n
  printf "\nAnn"; for (n = 1; n <= 20000; n++) printf (n % 2 ? ",5.0" : ",-5.1")
  print ""
}' > paper
"$PROGRAM" mark flips paper > out
expect_count 1 '^Ann: 0 of 20000, with 19,999 marks flagged for review$'

# 20,000 candidates each have a different side. They round its root, and go on from the calculator.
cat > triangle <<'END'
part a = 3
  exact
  marks 1
part h = sqrt(a^2 + 16)
  uses a
  exact
  marks 2
part cost = 120 * h
  uses h
  exact
  marks 2
END
awk 'BEGIN {
  print "name,a,h,cost"
  for (a = 1; a <= 20000; a++) { h = sqrt(a * a + 16); printf "c%d,%d,%.2f,%.0f\n", a, a, h, 120 * h }
}' > class
"$PROGRAM" mark triangle class > out
expect_count 1 '^c3: 5 of 5$'
expect_count 19999 ': 4 of 5$'

# Gives 1 mark to every flagged or wrong part, and leaves the results in `out`.
decide_all() {
  "$PROGRAM" review "$1" "$2" --wrong > blank
  sed '2,$s/$/1/' blank > filled
  "$PROGRAM" review "$1" "$2" --decisions filled > out
  cmp filled out
  "$PROGRAM" results "$1" "$2" --decisions filled > out
}

# All but one of that class have a decision, first with their own names and then with the same one.
decide_all triangle class
expect_count 20000 '^c[0-9]*,1,2,2,5$'
sed 's/^c[0-9]*,/Sam,/' class > namesakes
decide_all triangle namesakes
expect_count 20000 '^Sam,1,2,2,5$'
"$PROGRAM" mark triangle namesakes --decisions filled > out
expect_count 20000 '^Sam: 5 of 5$'

# One candidate has 20,000 decisions.
decide_all flips paper
expect_count 1 '^Ann,[1,]*,20000$'

# 20,000 candidates skip the last part, and get a total with no review.
sed '2,$s/[^,]*$/NR/' class > skipped
"$PROGRAM" results triangle skipped > out
expect_count 1 '^c3,1,2,0,3$'
expect_count 19999 '^c[0-9]*,0,2,0,2$'

# One candidate skips all 20,000 parts, and each can still be decided.
sed '2s/,[^,]*/,NR/g' paper > skipped
"$PROGRAM" mark flips skipped > out
expect_count 1 '^Ann: 0 of 20000$'
decide_all flips skipped
expect_count 1 '^Ann,[1,]*,20000$'

# Below 20,000 empty rows, 20,000 candidates each follow through to the edge of a percentage.
cat > edge <<'END'
part f = 0.5
  exact
  marks 1
part acc = f * sin(radians(30)) / 3
  uses f
  within 1%
  marks 1
END
awk 'BEGIN {
  for (n = 1; n <= 20000; n++) print ",,"
  print "name,f,acc"
  for (f = 1; f <= 20000; f++) printf "c%d,%d,%de-3\n", f, f, 165 * f
}' > class
"$PROGRAM" mark edge class > out
expect_count 20000 ': 1 of 2$'
