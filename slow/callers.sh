#!/bin/sh
# Ships the programs that test/callers.sh doesn't: the README's later examples, each call alone, and
# all the calls together. Run this from the project's top.

. test/shipping.sh

for nth in $(seq 2 "$(grep -c '^```stet$' "$package/README.md")"); do
  ship_example "$nth"
done

# Which claims a caller proves depends on the code that it reaches, so a program with fewer calls
# can fail where one with more passes. Each of these is shipped alone, and then all together.
cat > calls <<'END'
Point(1, 2) => (1, 2)
Setting(6, 4) => 3/2
Setting(6, 4) == Setting(3, 2) => true
Setting(3, 2).is_wider_than(gabriel) => true
Setting(3, 2).approximate() => 1.5
Skeleton([Point(0, 0)]).points.size => 1
Skeleton([Point(0, 0), Point(10, 0)]).links(gabriel).size => 1
skeleton.neighbors(Setting(2, 1)) => [[2], [2], [0, 1]]
skeleton.neighbors_of(0, gabriel) => [1, 2]
skeleton.explain(0, 1, Setting(3, 2)) is :blocked(_) => true
skeleton.add(Point(5, 20)).index => 3
skeleton.move(2, Point(5, 4)).size => 1
skeleton.move_all([Move { index: 2, point: Point(5, 7) }]).size => 1
skeleton.remove(0).changes.size => 2
skeleton.try_add(Point(5, 20)).index => 3
skeleton.try_move(2, Point(5, 4)).size => 1
skeleton.try_remove(0).changes.size => 2
END

# Takes a title, and ships a program that makes the calls in `chosen`.
ship_calls() {
  awk -F ' => ' '{ print $2 }' chosen > expected
  awk -F ' => ' '
    BEGIN {
      print "import geo/neighbors { Move, Point, Setting, Skeleton, gabriel }"
    }
    {
      print "fn call_" NR "() {"
      if (/^skeleton/) print "  var skeleton = Skeleton([Point(0, 0), Point(10, 0), Point(5, 6)])"
      print "  answer = " $1 "\n  Console.print(\"{answer}\")\n}"
    }
    END {
      print "fn main() {"
      for (n = 1; n <= NR; n++) print "  call_" n "()"
      print "}"
    }
  ' chosen > blank/src/main.stet

  # This drops the imports and the `var` that these calls don't need.
  (cd blank && stet check --fix) > log 2>&1 || { cat log; exit 1; }
  cp blank/src/main.stet main.stet
  ship "$1"
}

while read -r call; do
  echo "$call" > chosen
  ship_calls "$call" < /dev/null
done < calls

cp calls chosen
ship_calls "all the calls together"

for name in $(sed -n 's/^pub fn Skeleton\.\([a-z_]*\)(.*self.*/\1/p' "$package"/*.stet); do
  grep -q "\.$name(" calls || { echo "FAILED: no program here calls $name"; status=1; }
done

exit $status
