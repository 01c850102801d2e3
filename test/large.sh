#!/bin/sh
# Catalogs 300,000 entries with 10,000 references. Each shape takes seconds, and work that grew with
# the square of a group or a chain would run out of time.
set -e

mkdir -p tmp
stet build bench/main.stet -o tmp/bench

gives() {
  timeout 60 tmp/bench "$1" > tmp/counts.txt
  echo "$2" | diff - tmp/counts.txt
}

catalogs() {
  gives "$1" "$2 groups, 300000 members, $3 see lines, $4 references in the first reason"
}

catalogs pairs 290000 10000 1
catalogs one_name 1 0 0
catalogs spacings 1 299999 10000
catalogs chain 1 10000 10000
catalogs ladder 5000 5000 2500
catalogs long_heading 1 10000 10000
gives circle '10000 references in a circle'
gives fork '10000 references to two final names'
