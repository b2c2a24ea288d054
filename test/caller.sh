#!/bin/sh
# Adds the library to a new project, as a station's programmer would, and runs the README's examples.
set -eu

project=$(cd "$(dirname "$0")/.." && pwd)
scratch=$(mktemp -d)
trap 'rm -rf "$scratch"' EXIT

# Prints the README's first or second block of Stet.
readme_example() {
  awk -v wanted="$1" '/^```/ { inside = /stet/ && ++count == wanted; next } inside' "$project/README.md"
}

stet new "$scratch/caller" tool empty
cd "$scratch/caller"
stet add "$project" station/breaks
{
  echo 'import io'
  readme_example 1
  echo 'fn main() { Console.print(owed_advertisers(io.read("evening.json")).join(", ")) }'
} > src/main.stet

cp "$project/examples/evening.json" .
stet needs --fix
owed=$(stet run)
[ "$owed" = "Joe's Diner" ] || { echo "expected Joe's Diner to be owed, but got: $owed"; exit 1; }

# Harbor Bank now airs a second early. The example lists it too, and a caller can see when it aired.
sed 's/"from": "18:00", "to": "19:00"/"from": "18:14:01", "to": "19:00"/' \
  "$project/examples/evening.json" > evening.json
owed=$(stet run)
[ "$owed" = "Harbor Bank, Joe's Diner" ] || { echo "expected two to be owed, but got: $owed"; exit 1; }

cat > src/main.stet <<'END'
import io
import station/breaks { Evening, Length, Overrun, Time, recount }

fn main() {
  evening = Evening.from_json(io.read("evening.json"))
  result = recount(evening, Overrun { segment: "news-2", extra: Length { seconds: 225 } })
  for at, outcome in result.outcomes {
    :owed(:aired_outside_window(airing)) = outcome else continue
    Console.print("{evening.commercials[at].id} at {Time { seconds: airing.span.start }}")
  }
}
END
aired=$(stet run)
[ "$aired" = "C1 at 18:14:00" ] || { echo "expected C1 to have aired, but got: $aired"; exit 1; }

# A caller with two overruns gets the changes as data, and the report that the command prints.
{
  echo 'import io'
  readme_example 2 | sed 's/recount_night }/Length, recount_night, report_night }/'
  cat <<'END'
fn main() {
  evening = Evening.from_json(io.read("evening.json"))
  overruns = [
    Overrun { segment: "drama", extra: Length { seconds: 6571 } },
    Overrun { segment: "news-2", extra: Length { seconds: 225 } },
  ]
  Console.print(newly_owed(evening, overruns).join(", "))
  Console.print(report_night(evening, recount_night(evening, overruns)))
}
END
} > src/main.stet
night=$(stet run)
expected=$(echo "Mattress Barn"; "$PROGRAM" evening.json news-2 3:45 drama 1:49:31)
[ "$night" = "$expected" ] || { echo "expected $expected, but got: $night"; exit 1; }

# A caller gives 44:00 a limit of its own, which keeps State Fair off the air a day late but not on time.
cat > src/main.stet <<'END'
import io
import station/breaks { ClockHour, Evening, Length, Overrun, recount }

fn main() {
  var evening = Evening.from_json(io.read("evening.json"))
  evening.commercials[5].window.to.seconds = 45 * 3600
  evening.limits.hours[ClockHour { hour: 44 }] = Length { seconds: 0 }
  for seconds in [0, 24 * 3600] {
    result = recount(evening, Overrun { segment: "drama", extra: Length { seconds } })
    Console.print(if result.outcomes[5] is :owed(reason) { "{reason}" } else { "airs" })
  }
}
END
fair=$(stet run | paste -sd ' ')
[ "$fair" = "airs over_hour_limit(44)" ] || { echo "expected 44:00 to be full, but got: $fair"; exit 1; }

# The names that the library keeps only for its callers still work.
cat > src/main.stet <<'END'
import io
import station/breaks { ClockHour, Evening, HourOfDay, Lineup, Plan }

fn main() {
  hour = HourOfDay.of(99) else panic("the clock runs to 99")
  lineup = Lineup(Plan(Evening.from_json(io.read("evening.json"))))
  prove lineup.booking(-1) is none
  Console.print("{ClockHour { hour }} {lineup.bookings.size}")
}
END
kept=$(stet run)
[ "$kept" = "99:00 6" ] || { echo "expected 99:00 and 6 bookings, but got: $kept"; exit 1; }
