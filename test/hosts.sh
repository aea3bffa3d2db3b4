#!/bin/sh
# Builds the library for C, and tests it through the callers in hosts/c. It runs in the package's folder.
set -eu

out=$(mktemp -d)
trap '[ $? -eq 0 ] || echo "failed: $check_name${example:+ ($example)}" >&2; rm -rf "$out"' EXIT

# Begins a check, whose name is printed if anything in it fails. A loop sets `example` to say where it is.
check() { check_name=$1 example=; }
fail() { printf '%s\n' "$1" >&2; exit 1; }

# The small caller's commands.
listing() { "$out/listing" "$@"; }
list_sample() { listing 72 24; }
list_columns() {
  listing 80 20 --totalled 12 Limit --totalled 12 Drawn --totalled 10 Overdue --not-totalled 6 "Cover %"
}

# Runs a command on $out/input, and keeps its pages, its errors and its exit status.
run() {
  status=0
  "$@" < "$out/input" > "$out/pages" 2> "$out/errors" || status=$?
}

# Takes a printf format for the input, and a command.
run_on() {
  printf "$1" > "$out/input"
  shift
  run "$@"
}

# These look at the last run.
count_lines() { grep -c "$@" "$out/pages" || true; }
count_words() { grep -oF -e "$1" "$out/pages" | wc -l; }
count_bytes() { tr -cd "$1" < "$out/pages" | wc -c; }
figures_after() { awk -v label="$1" 'index($0, label) == 1 { print $NF }' "$out/pages" | paste -s -d ' ' -; }
rows_by_page() { awk -v RS='\f' '{ print gsub(/  1\.00\n/, "") }' "$out/pages" | paste -s -d ' ' -; }
outcome() { cat "$out/pages" "$out/errors"; echo "exit $status"; }

# Takes what's being compared, what it is, and what it should be.
expect() { [ "$2" = "$3" ] || fail "$1: expected '$3', but got '$2'"; }
expect_success() { [ "$status" -eq 0 ] || fail "it exited with $status: $(cat "$out/errors")"; }
expect_pages() { expect_success; diff "$1" "$out/pages"; }

# Takes a page's number and a range of its lines, as sed does. Standard input has what they should be.
expect_lines() {
  awk -v RS='\f' -v page="$1" 'NR == page { printf "%s", $0 }' "$out/pages" | sed -n "$2p" > "$out/lines"
  diff - "$out/lines"
}

expect_total() {
  expect_success
  grep -qx "Report total \.* $1" "$out/pages" || fail "the report's total isn't $1"
}

expect_country_totals() {
  expect_success
  expect "the countries' totals" "$(figures_after "Country total")" "$1"
}

# Takes the exit status and the message. There may be pages, but none has the report's total.
expect_stop() {
  expect "the exit status" "$status" "$1"
  grep -qF "$2" "$out/errors" || fail "expected the error '$2', but got '$(cat "$out/errors")'"
  expect "report totals" "$(count_lines "Report total")" 0
}

# The same, before any page is printed.
expect_refusal() {
  expect_stop "$@"
  [ ! -s "$out/pages" ] || fail "it printed a page"
}

# Takes a count and some text.
repeat() { for _ in $(seq "$1"); do printf '%s' "$2"; done; }

pumps='Chile\tPower\tAcme\tPumps\t100'
pipes='Chile\tPower\tAcme\tPipes\t250'
bom='\357\273\277'

check "the library and its callers build"
stet build --lib c paginator.stet -o "$out"
for name in listing tests; do
  cc -O2 -Wall -Wextra -I"$out" "hosts/c/$name.c" "$out/libpaginator.a" -pthread -o "$out/$name"
done

check "the tests of memory in hosts/c/tests.c pass"
"$out/tests"

# ---- Pages ----

check "each sample prints its saved pages"
for example in sample columns; do
  cp "hosts/c/$example.tsv" "$out/input"
  run "list_$example"
  expect_pages "hosts/c/$example.txt"
done

check "empty input is a report with no rows"
run_on "" list_sample
expect_total 0.00

check "a name may wrap only where it's continued"
buyer="Empresa Nacional de Ferrocarriles del Estado y Puertos"
run_on "$(repeat 16 "Chile\tPower\t$buyer\tPumps\t100\n")" list_sample
expect_total 16.00
expect "rows on each page" "$(rows_by_page)" "14 2"
expect_lines 1 7,8 <<END
    Buyer: $buyer
      Pumps                                                         1.00
END
expect_lines 2 4,12 <<END
Brought forward .................................................. 14.00
Country: Chile (continued)
  Sector: Power (continued)
    Buyer: Empresa Nacional de Ferrocarriles del Estado y Puertos
    (continued)
      Pumps                                                         1.00
      Pumps                                                         1.00
    Buyer total: Empresa Nacional de
    Ferrocarriles del Estado y Puertos ........................... 16.00
END

check "a mark of two digits leaves its footnote less width"
{
  for number in $(seq 8); do printf "$pumps\tNote $number.\n"; done
  printf "Chile\tPower\tAcme\tPipes\t100\t$(repeat 62 a) paid.\t$(repeat 62 b) paid.\n"
} > "$out/input"
run list_sample
expect_total 9.00
expect "rows on each page" "$(rows_by_page)" "7 2"
expect_lines 2 9 <<END
      Pipes [9] [10]                                                1.00
END
expect_lines 2 '20,$' <<END
--------
[8] Note 8.
[9] $(repeat 62 a) paid.
[10] $(repeat 62 b)
     paid.
END

check "a figure stays whole where a footnote runs on"
run_on "$pumps\t$(repeat 676 x)-1,250.00\n" list_sample
expect_success
expect "rows on each page" "$(rows_by_page)" "1 0"
expect_lines 1 '13,$' <<END
Report total ...................................................... 1.00
--------
[1] $(repeat 68 x)
$(yes "    $(repeat 68 x)" | head -n 8)
    $(repeat 64 x)
END
expect_lines 2 '4,$' <<END
$(yes "" | head -n 19; echo "-------- [1] continued")
    -1,250.00
END

# Many of these rows repeat an older footnote, but none repeats one of the row before. The checksum is of
# what was printed before footnotes could be shared.
check "sharing changes no byte of a report that shares nothing"
awk 'BEGIN {
  for (row = 0; row < 5000; row++) {
    printf "%d\t%d\t%d\tPumps and valves %d\t%d", row / 400, row / 50, row / 6, row, row
    for (note = 0; note < row * row % 7; note++) {
      printf "\tNote %d %d", row % 2, note
      for (word = 0; word < (row + note) % 23 * (row % 9); word++) printf " late"
    }
    print ""
  }
}' > "$out/input"
run listing 60 24
expect_success
expect "the checksum" "$(cksum < "$out/pages")" "2729517132 5223471"

# ---- Refusals ----

two_columns="80 60 --totalled 6 A --totalled 6 B"

check "bad arguments are refused with the usage"
for example in "80 65536" "80 60 --totalled 6" "80 60 --totalled A 6" "$two_columns --summed 6 C"; do
  run_on "" listing $example
  expect_refusal 2 "usage"
done

check "a bad layout is refused with its reason"
run_on "" listing 55 60
expect_refusal 2 "at least 56 columns"
run_on "" listing 80 14
expect_refusal 2 "at least 15 lines"
run_on "" listing 80 60 --totalled 65542 A
expect_refusal 2 "4 to 26 wide"
run_on "" listing 80 60 --not-totalled 6 A
expect_refusal 2 "one has to be totalled"
run_on "" listing 72 24 --totalled 12 "$(printf 'C\364te')"
expect_refusal 2 "a title isn't UTF-8"

check "a bad row is refused with its number and its reason"
run_on 'a\tb\tc\td\t1\na\tb\n' listing 80 60
expect_refusal 1 "row 2: it has fewer than five fields"
run_on 'a\tb\tc\td\t1.50\n' listing 80 60
expect_refusal 1 "row 1: its amount isn't a whole number"
run_on 'a\tb\tc\td\t\n' listing 80 60
expect_refusal 1 "row 1: its amount isn't a whole number"
run_on 'C\364te\tb\tc\td\t1\n' listing 80 60
expect_refusal 1 "row 1: its text isn't UTF-8"
run_on "$pumps\n\n" list_sample
expect_refusal 1 "row 2: it has fewer than five fields"
run_on 'Chile\tPower\tAcme\tPu\0mps\t100\n' list_sample
expect_refusal 1 "row 1: it has a zero byte"
run_on "Chile\tPower\t$(repeat 100 "Acme ")\tPumps\t100\n" list_sample
expect_refusal 1 "row 1: its headings leave no room"

check "when columns are set, a refusal names any that's at fault"
run_on 'a\tb\tc\td\t1\n' listing $two_columns
expect_refusal 1 "row 1: it doesn't have a field for each column"
run_on 'a\tb\tc\td\t1\tLate.\n' listing $two_columns
expect_refusal 1 "64 bits (column 2, B)"
run_on 'a\tb\tc\td\t\t-10000\n' listing $two_columns
expect_refusal 1 "row 1: its amount is too wide (column 2, B)"
run_on 'a\tb\tc\td\t99999\t\na\tb\tc\td\t1\t\n' listing $two_columns
expect_refusal 1 "row 2: it would make a total too large (column 1, A)"

check "a page that was finished before a bad row is still printed"
run_on "$(repeat 20 "$pumps\n")Chile\tPower\tAcme\tPumps\t2.50\n" list_sample
expect_stop 1 "row 21: its amount isn't a whole number"
expect "lines" "$(count_bytes '\n')" 24
expect "rows on each page" "$(rows_by_page)" 16
expect "what's carried forward" "$(figures_after "Carried forward")" 16.00

check "output that can't be written is an error"
list_to_full_device() { list_sample > /dev/full; }
run_on "$pumps\n" list_to_full_device
expect_stop 1 "can't write the pages"

check "input that can't be read is an error"
list_from_folder() { list_sample < "$out"; }
run list_from_folder
expect_refusal 1 "can't read the rows"

# ---- The ends of lines ----

check "the last line needs its line feed"
run_on "$pumps\n${pipes%0}" list_sample
expect_refusal 1 "row 2: it has no line feed"
run_on "$pumps\n$pipes\n" list_sample
expect_total 3.50

check "wherever a file is cut, it has only whole rows and gets their total, or is refused"
for name in sample columns; do
  row=1 size=0
  for byte in $(od -An -v -tx1 "hosts/c/$name.tsv"); do
    size=$((size + 1))
    example="$size bytes of $name.tsv"
    head -c $size "hosts/c/$name.tsv" > "$out/input"
    run "list_$name"
    if [ "$byte" = 0a ]; then
      expect_success
      cents=$(awk '/^Report total/ { gsub(/[,.]/, "", $4); print $4 }' "$out/pages")
      expect "the total in cents" "$cents" $(($(cut -f 5 "$out/input" | paste -s -d + -)))
      row=$((row + 1))
    else
      expect_stop 1 "row $row: it has no line feed"
    fi
  done
done

check "a line may end with a carriage return only if a line feed follows"
for example in "$pumps\t\r$pipes\t\r\n" "$pumps\t\r$pipes\t\r" "$pumps\t\r\r\n"; do
  run_on "$example" list_sample
  expect_refusal 1 "row 1: it has a carriage return"
done
example="CR LF"
run_on "$pumps\t\r\n$pipes\t\r\n" list_sample
expect_total 3.50

# Both commands can read this file.
check "a carriage return changes nothing just before a line feed, and anywhere else its row is refused"
rows=hosts/c/columns.tsv
for name in sample columns; do
  "list_$name" < $rows > "$out/expected"
  row=1 size=0
  for byte in $(od -An -v -tx1 $rows) end; do
    example="list_$name, after $size bytes, where the input ends"
    { head -c $size $rows; printf '\r'; } > "$out/input"
    run "list_$name"
    expect_stop 1 "row $row: it has a carriage return"

    example="list_$name, after $size bytes"
    size=$((size + 1))
    tail -c +$size $rows >> "$out/input"
    run "list_$name"
    if [ "$byte" = 0a ]; then
      expect_pages "$out/expected"
      row=$((row + 1))
    else
      expect_stop 1 "row $row: it has a carriage return"
    fi
  done
done

# ---- Byte order marks ----

check "a byte order mark is skipped at the start of the input"
run_on "$bom$pumps\n$pipes\n" list_sample
expect_country_totals "3.50"
run_on "$bom" list_sample
expect_total 0.00

check "a byte order mark at the start changes nothing, whatever lines follow it, good or bad"
for name in sample columns; do
  for first in "" "$pumps" "$pumps\t1\t1\t1" '\tb\tc\td\t1\t1\t1\t1' '\377' '\0'; do
    for ending in "" '\n' '\r\n' '\r'; do
      for rest in /dev/null "hosts/c/$name.tsv"; do
        example="list_$name, on '$first$ending' and then $rest"
        { printf "$first$ending"; cat $rest; } > "$out/input"
        run "list_$name"
        outcome > "$out/expected"
        { printf "$bom$first$ending"; cat $rest; } > "$out/input"
        run "list_$name"
        outcome | diff "$out/expected" -
      done
    done
  done
done

check "a later byte order mark is text, and so is a letter that begins with two of its bytes"
run_on "$pumps\n$bom$pipes\n" list_sample
expect_country_totals "1.00 2.50"
run_on "$bom$bom$pumps\n$bom$pipes\n" list_sample
expect_country_totals "3.50"
run_on "\357\273\274$pumps\n\357\273\274$pipes\n" list_sample
expect_country_totals "3.50"
run_on "$bom$pumps\n$bom" list_sample
expect_refusal 1 "row 2: it has no line feed"
run_on '\357\273' list_sample
expect_refusal 1 "row 1: it has no line feed"

# ---- The largest inputs ----

smallest_paper="56 16"
largest_paper="65535 65535"

check "each of the most columns that paper takes has three subtotals and the report's total"
most=10917
yes "$(printf 'a\tb\tc\td'; yes "$(printf '\t1')" | head -n $most | tr -d '\n')" | head -n 9 > "$out/input"
run listing 65535 30 $(yes -- "--totalled 4 A" | head -n $most)
expect_success
expect "totals" "$(count_words ' 0.09')" $((4 * most))

check "a description and a footnote of a million words each are printed in full"
words() { yes "$1" | head -n 1000000 | tr '\n' ' '; }
{ printf 'a\tb\tc\t'; words @; printf '\t1\t'; words '#'; echo; } > "$out/input"
for example in "$smallest_paper" "$largest_paper"; do
  run listing $example
  expect_success
  expect "the description's words" "$(count_bytes '@')" 1000000
  expect "the footnote's words" "$(count_bytes '#')" 1000000
  expect "lines" "$(count_bytes '\n')" $((($(count_bytes '\f') + 1) * ${example#* }))
done

check "none of 100,000 figures in one word is divided"
{ printf 'a\tb\tc\t'; yes '金额为-1,250.00' | head -n 100000 | tr -d '\n'; printf '\t1\n'; } > "$out/input"
for example in "$smallest_paper" "$largest_paper"; do
  run listing $example
  expect_success
  expect "whole figures" "$(count_words '-1,250.00')" 100000
done

check "a million rows share a footnote, and every page has it once"
yes "$(printf 'a\tb\tc\td\t1\tLate.')" | head -n 1000000 > "$out/input"
run listing 80 60
expect_success
expect "marks" "$(count_lines -F ' d [1] ')" 1000000
expect "footnotes" "$(count_lines -xF '[1] Late.')" "$(count_lines 'Page [0-9]*$')"

check "two rows share 200,000 footnotes, which they give in opposite orders"
for order in "1 200000" "200000 -1 1"; do
  printf 'a\tb\tc\td\t1\t'
  seq $order | paste -s -
done > "$out/input"
run listing 80 65535
expect_success
expect "footnotes" "$(awk '$0 == "[" $2 "] " $2' "$out/pages" | wc -l)" 400000
