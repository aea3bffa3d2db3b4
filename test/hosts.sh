#!/bin/sh
# Builds the library for C, and tests it through the callers in hosts/c. It runs in the package's folder.
set -eu

out=$(mktemp -d)
trap 'rm -rf "$out"' EXIT

stet build --lib c paginator.stet -o "$out"
for name in listing tests; do
  cc -O2 -Wall -Wextra -I"$out" "hosts/c/$name.c" "$out/libpaginator.a" -pthread -o "$out/$name"
done

# Each of the two samples has its own command.
list_sample() { "$out/listing" 72 24; }
list_columns() {
  "$out/listing" 80 20 --totalled 12 Limit --totalled 12 Drawn --totalled 10 Overdue --not-totalled 6 "Cover %"
}

"$out/tests"
list_sample < hosts/c/sample.tsv > "$out/pages"
diff hosts/c/sample.txt "$out/pages"

list_columns < hosts/c/columns.tsv > "$out/pages"
diff hosts/c/columns.txt "$out/pages"

# Takes the exit status, the message, a printf format for the input, and the listing's arguments.
expect_refusal() {
  wanted=$1 message=$2 input=$3
  shift 3
  status=0
  printf "$input" | "$out/listing" "$@" > "$out/pages" 2> "$out/errors" || status=$?
  test "$status" -eq "$wanted"
  grep -qF "$message" "$out/errors"
  test ! -s "$out/pages"
}

expect_refusal 2 "usage" "" 80 65536
expect_refusal 2 "at least 56 columns" "" 55 60
expect_refusal 2 "at least 15 lines" "" 80 14
expect_refusal 1 "row 2: it has fewer than five fields" 'a\tb\tc\td\t1\na\tb\n' 80 60
expect_refusal 1 "row 1: its amount isn't a whole number" 'a\tb\tc\td\t1.50\n' 80 60
expect_refusal 1 "row 1: its text isn't UTF-8" 'C\364te\tb\tc\td\t1\n' 80 60
expect_refusal 1 "row 1: its amount isn't a whole number" 'a\tb\tc\td\t\n' 80 60

two="80 60 --totalled 6 A --totalled 6 B"
expect_refusal 2 "usage" "" 80 60 --totalled 6
expect_refusal 2 "usage" "" 80 60 --totalled A 6
expect_refusal 2 "usage" "" $two --summed 6 C
expect_refusal 2 "4 to 26 wide" "" 80 60 --totalled 65542 A
expect_refusal 2 "one has to be totalled" "" 80 60 --not-totalled 6 A
expect_refusal 1 "row 1: it doesn't have a field for each column" 'a\tb\tc\td\t1\n' $two
expect_refusal 1 "64 bits (column 2, B)" 'a\tb\tc\td\t1\tLate.\n' $two
expect_refusal 1 "row 1: its amount is too wide (column 2, B)" 'a\tb\tc\td\t\t-10000\n' $two
expect_refusal 1 "row 2: it would make a total too large (column 1, A)" 'a\tb\tc\td\t99999\t\na\tb\tc\td\t1\t\n' $two

# Takes the report's total, and a printf format for the input.
expect_total() {
  printf "$2" | "$out/listing" 72 24 > "$out/pages"
  grep -qx "Report total \.* $1" "$out/pages"
}

pumps='Chile\tPower\tAcme\tPumps\t100'
pipes='Chile\tPower\tAcme\tPipes\t250'

expect_refusal 1 "row 2: it has no line feed" "$pumps\n${pipes%0}" 72 24
expect_total 3.50 "$pumps\n$pipes\n"
expect_total 0.00 ""

expect_refusal 1 "row 1: it has a carriage return" "$pumps\t\r$pipes\t\r\n" 72 24
expect_refusal 1 "row 1: it has a carriage return" "$pumps\t\r$pipes\t\r" 72 24
expect_total 3.50 "$pumps\t\r\n$pipes\t\r\n"

# Takes a printf format for the input, and prints its countries' totals.
country_totals() { printf "$1" | list_sample | awk '/^Country total/ { print $NF }' | paste -s -d ' ' -; }

bom='\357\273\277'
test "$(country_totals "$bom$pumps\n$pipes\n")" = "3.50"
test "$(country_totals "$pumps\n$bom$pipes\n")" = "1.00 2.50"
expect_total 0.00 "$bom"

# Runs a sample's command on $out/input. Takes the sample's name, and the message that it has to stop with.
expect_no_total() {
  status=0
  "list_$1" < "$out/input" > "$out/pages" 2> "$out/errors" || status=$?
  test "$status" -eq 1
  grep -qF "$2" "$out/errors"
  test "$(grep -c "Report total" "$out/pages")" -eq 0
}

# Wherever a file is cut, it either has only whole rows and gets their total, or is refused.
for name in sample columns; do
  row=1 size=0
  for byte in $(od -An -v -tx1 "hosts/c/$name.tsv"); do
    size=$((size + 1))
    head -c $size "hosts/c/$name.tsv" > "$out/input"
    if [ "$byte" = 0a ]; then
      "list_$name" < "$out/input" > "$out/pages"
      cents=$(awk '/^Report total/ { gsub(/[,.]/, "", $4); print $4 }' "$out/pages")
      test "$cents" -eq $(($(cut -f 5 "$out/input" | paste -s -d + -)))
      row=$((row + 1))
    else
      expect_no_total $name "row $row: it has no line feed"
    fi
  done
done

# A carriage return changes nothing just before a line feed. Anywhere else its row is refused for it,
# even if the input also ends there. Both commands can read this file.
rows=hosts/c/columns.tsv
for name in sample columns; do
  "list_$name" < $rows > "$out/expected"
  row=1 size=0
  for byte in $(od -An -v -tx1 $rows) end; do
    { head -c $size $rows; printf '\r'; } > "$out/input"
    expect_no_total $name "row $row: it has a carriage return"
    size=$((size + 1))
    tail -c +$size $rows >> "$out/input"
    if [ "$byte" = 0a ]; then
      "list_$name" < "$out/input" > "$out/pages"
      cmp "$out/expected" "$out/pages"
      row=$((row + 1))
    else
      expect_no_total $name "row $row: it has a carriage return"
    fi
  done
done

expect_refusal 1 "row 1: it has a carriage return" "$pumps\t\r\r\n" 72 24

# Prints all that comes of $out/input: the pages, any error, and the exit status.
outcome() { "list_$1" < "$out/input" 2>&1 || echo "exit $?"; }

# A byte order mark at the start changes nothing, whatever lines follow it, good or bad.
for name in sample columns; do
  for first in "" "$pumps" "$pumps\t1\t1\t1" '\tb\tc\td\t1\t1\t1\t1' '\377' '\0'; do
    for ending in "" '\n' '\r\n' '\r'; do
      for rest in /dev/null "hosts/c/$name.tsv"; do
        { printf "$first$ending"; cat $rest; } > "$out/unmarked"
        cp "$out/unmarked" "$out/input"
        outcome $name > "$out/expected"
        { printf $bom; cat "$out/unmarked"; } > "$out/input"
        outcome $name | cmp "$out/expected" -
      done
    done
  done
done

# A second mark is text, and so is a letter that begins with two of its bytes.
test "$(country_totals "$bom$bom$pumps\n$bom$pipes\n")" = "3.50"
test "$(country_totals "\357\273\274$pumps\n\357\273\274$pipes\n")" = "3.50"
expect_refusal 1 "row 2: it has no line feed" "$bom$pumps\n$bom" 72 24
expect_refusal 1 "row 1: it has no line feed" '\357\273' 72 24

# As many columns as the widest paper takes. Each has 0.09 in three subtotals and the report's total.
most=10917
yes "$(printf 'a\tb\tc\td'; yes "$(printf '\t1')" | head -n $most | tr -d '\n')" | head -n 9 \
  | "$out/listing" 65535 30 $(yes -- "--totalled 4 A" | head -n $most) > "$out/pages"
test "$(grep -oF ' 0.09' "$out/pages" | wc -l)" -eq $((4 * most))

# A description and a footnote of a million words each, on the smallest and the largest paper.
words() { yes "$1" | head -n 1000000 | tr '\n' ' '; }
{ printf 'a\tb\tc\t'; words @; printf '\t1\t'; words '#'; echo; } > "$out/huge.tsv"
for size in "56 16" "65535 65535"; do
  "$out/listing" $size < "$out/huge.tsv" > "$out/pages"
  test "$(tr -cd '@' < "$out/pages" | wc -c)" -eq 1000000
  test "$(tr -cd '#' < "$out/pages" | wc -c)" -eq 1000000
  pages=$(($(tr -cd '\f' < "$out/pages" | wc -c) + 1))
  test "$(wc -l < "$out/pages")" -eq $((pages * ${size#* }))
done

# One word has 100,000 figures, and none is divided.
{ printf 'a\tb\tc\t'; yes '金额为-1,250.00' | head -n 100000 | tr -d '\n'; printf '\t1\n'; } > "$out/input"
for size in "56 16" "65535 65535"; do
  "$out/listing" $size < "$out/input" > "$out/pages"
  test "$(grep -oF -e '-1,250.00' "$out/pages" | wc -l)" -eq 100000
done

# No row here repeats a footnote of the row before, though many repeat an older one. The checksum is of
# what was printed before footnotes could be shared.
awk 'BEGIN {
  for (row = 0; row < 5000; row++) {
    printf "%d\t%d\t%d\tPumps and valves %d\t%d", row / 400, row / 50, row / 6, row, row
    for (note = 0; note < row * row % 7; note++) {
      printf "\tNote %d %d", row % 2, note
      for (word = 0; word < (row + note) % 23 * (row % 9); word++) printf " late"
    }
    print ""
  }
}' > "$out/unshared.tsv"
test "$("$out/listing" 60 24 < "$out/unshared.tsv" | cksum)" = "2729517132 5223471"

# A million rows share a footnote, and every page has it once.
yes "$(printf 'a\tb\tc\td\t1\tLate.')" | head -n 1000000 | "$out/listing" 80 60 > "$out/pages"
test "$(grep -cF ' d [1] ' "$out/pages")" -eq 1000000
test "$(grep -cxF '[1] Late.' "$out/pages")" -eq "$(grep -c 'Page [0-9]*$' "$out/pages")"

# Two rows share 200,000 footnotes, which they give in opposite orders.
for order in "1 200000" "200000 -1 1"; do
  printf 'a\tb\tc\td\t1\t'
  seq $order | paste -s -
done | "$out/listing" 80 65535 > "$out/pages"
test "$(awk '$0 == "[" $2 "] " $2' "$out/pages" | wc -l)" -eq 400000
