#!/bin/sh
# Builds the library for C++, and runs the C++ side's tests. It runs in the package's folder.
set -eu

stet build --lib c tablesniff.stet -o dist/c
cc -O2 -c dist/c/tablesniff_try.c -o dist/tablesniff_try.o

# Usage: build NAME [FLAGS]
build() {
  name=$1
  shift
  c++ -std=c++17 -O2 -Wall -Wextra -Werror -Idist/c "$@" "hosts/cpp/$name.cpp" \
    dist/tablesniff_try.o dist/c/libtablesniff.a -pthread -o "dist/$name"
}

build reader_test
dist/reader_test

build import_table
python3 hosts/cpp/import_table_test.py dist/import_table

python3 hosts/cpp/readme_test.py

build memory_test
dist/memory_test

build load_test
timeout 120 dist/load_test
