#!/bin/sh
# Builds the demo, and runs it on its sample, on a long list and on very long names.
set -e

mkdir -p tmp
stet build demo/main.stet -o tmp/demo

tmp/demo < demo/suppliers.txt | diff test/demo.expected -

seq 20000 | sed 's/.*/The Smith \& Sons & Co., Ltd.\nSmith and Sons & Company Limited/' > tmp/list.txt
test "$(tmp/demo < tmp/list.txt | grep -c ': both have the strict key ')" = 20000

# Work that grew with the square of a name's length would run out of time here.
for piece in 'J. ' '& Co. ' 'Bros. ' 'é' "l'" 'al-'; do
  yes "$piece" | head -n 300000 | tr -d '\n' > tmp/name.txt
  timeout 60 tmp/demo < tmp/name.txt > tmp/filed.txt
  test "$(wc -l < tmp/filed.txt)" -eq 2  # A heading and its member.
done

# So would a search for the name before nothing but legal endings, which has to leave its A in place.
for start in 'A ' '!!! ' "$(yes '! ' | head -n 300000 | tr -d '\n')"; do
  { printf '%s' "$start"; yes 'Co. ' | head -n 300000 | tr -d '\n'; echo 'Ltd.'; } > tmp/name.txt
  timeout 60 tmp/demo < tmp/name.txt > tmp/filed.txt
  { cat tmp/name.txt; printf '  line 1, strict: '; cat tmp/name.txt; } | cmp - tmp/filed.txt
done

# And so would a search for a last article, among the commas or brackets of one long word.
for piece in 'x,' '(x)'; do
  name=$(yes "$piece" | head -n 300000 | tr -d '\n')
  printf '%s\n' "$name" "The $name" "$name,The" "$name(The)" > tmp/name.txt
  timeout 60 tmp/demo < tmp/name.txt > tmp/filed.txt
  test "$(grep -c ': both have the strict key ' tmp/filed.txt)" = 3
done
