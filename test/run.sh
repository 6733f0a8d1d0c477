#!/bin/sh
set -e
# Runs the built program, $PROGRAM, on real files. It starts in an empty folder.

mkdir -p stored/snippets stored/articles
echo 'Hello, {{who}}!' > stored/snippets/hello.md
echo '{{> hello who="Ann"}}' > stored/articles/a.md
"$PROGRAM" expand stored full
echo 'Hello, Ann!' | diff - full/a.md
