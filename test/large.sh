#!/bin/sh
# Runs the built program, $PROGRAM, for an author more prolific than any real one: 6,000 stories in
# 1,000 collections of three editions each, and 500 novels in two volumes.
set -eu

awk '
  # Triples each letter, so that no title is a misspelling of another.
  function name(n,    text, i, c) {
    for (i = 0; i < 3; i++) { c = substr("bcdfghjklm", n % 10 + 1, 1); text = text c c c; n = int(n / 10) }
    return text
  }
  BEGIN {
    split("Gollancz Penguin Faber", publishers, " ")
    for (book = 0; book < 1000; book++) {
      for (story = 0; story < 6; story++) print "work: Story " book "." story > "books"
      for (p = 1; p <= 3; p++) {
        print "edition: Tales of " name(book) " | " 1950 + p " | " publishers[p] > "books"
        for (story = 0; story < 3 + p; story++) print "contains: Story " book "." story > "books"
        print "stock: 1" > "books"
      }
      if (book % 3 == 0) print "tales of " name(book) > "shelf"
      if (book % 3 == 1) print "Tales of " name(book) ", Fabre pbk" > "shelf"
    }
    for (novel = 0; novel < 500; novel++) {
      print "work: Road " novel > "books"
      for (part = 1; part <= 2; part++) {
        print "edition: Road to " name(novel) ", Volume " part " | 1960 | Pan" > "books"
        print "contains: Road " novel " [part " part " of 2]\nstock: 1" > "books"
      }
      print "Road to " name(novel) " vol I" > "shelf"
    }
  }'

# 334 collections give 4 stories for certain and perhaps 2 more, and 333 give all 6.
"$PROGRAM" books shelf > few
grep -qxF 'Of 6,500 works: 3,334 owned, 668 might be owned, 2,498 lacking.' few
grep -qxF '  This fills 30 of 2,498 gaps.' few

# It takes the other 333 collections and the 500 second volumes to fill every gap.
"$PROGRAM" books shelf --books 5000 > all
grep -qxF '  This fills 2,498 of 2,498 gaps.' all
[ "$(grep -c '^  [0-9]*\. ' all)" = 833 ]

# Those 334 collections each have two works at stake, and either one tells the editions apart.
"$PROGRAM" books shelf --checks 300 > asked
[ "$(grep -c '^      look for Story [0-9]*\.4 (2 works at stake)$' asked)" = 300 ]
grep -q '^  Also worth checking: lines 601, 603, .*, 667\.$' asked

# She finds the last story in each of them, and then lists every story in one anthology.
awk '{ print } /^tales/ { print "has: Story " 3 * found++ ".5" }' shelf > answered
echo 'Best Ghost Stories' >> answered
sed -n 's/^work:/has:/p' books >> answered
"$PROGRAM" books answered --checks 5000 > settled
grep -qxF 'Of 6,500 works: 6,000 owned, 500 might be owned, 0 lacking.' settled
[ "$(grep -c '^      is Tales of .* | 1953 | Faber$' settled)" = 334 ]
[ "$(tail -n 1 settled)" = '  (none)' ]

# She remarks on every book, and the bookseller has a thousand other remarks to ignore as well.
sed 's/$/, tatty (spine cracked)/' shelf > remarked
"$PROGRAM" books remarked --ignore "$(seq -f 'lot %g,' 1000) spine cracked, tatty" > struck
[ "$(grep -cxF '      ignored: spine cracked, tatty' struck)" = 1167 ]
sed -e '/^      ignored: /d' -e 's/, tatty (spine cracked)$//' struck | diff few -

# A count after each novel's volume stays a count, so no novel is completed.
sed 's/vol I$/vol II, 1 signed/' shelf > counted
"$PROGRAM" books counted --ignore signed > doubted
grep -qxF 'Of 6,500 works: 3,334 owned, 668 might be owned, 2,498 lacking.' doubted
[ "$(grep -c "Volume 2 | 1960 | Pan (doesn't fit: 1)$" doubted)" = 500 ]
