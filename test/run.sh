#!/bin/sh
set -e
# Runs the built program, $PROGRAM, on real files. It starts in an empty folder.

mkdir -p stored/snippets stored/articles
echo 'Hello, {{who}}!' > stored/snippets/hello.md
echo '{{> hello who="Ann"}}' > stored/articles/a.md
"$PROGRAM" expand stored full
echo 'Hello, Ann!' | diff - full/a.md

# The README's example, with a link that mustn't be followed.
cp -R "$(dirname "$0")/../example" help
ln -s ../full/a.md help/linked.md
"$PROGRAM" extract help library
grep -qxF '{{> sign-work-account product="Acme Mail" menu="Folders"}}' library/articles/mail.md
grep -qF '⟦30 → 60⟧' library/report.md
grep -qF "⟦can → can't⟧" library/report.md
grep -qxF -- '- linked.md' library/report.md

rm help/linked.md
"$PROGRAM" expand library restored
diff -r help restored

# An article that's a link isn't expanded, and the user is told.
ln -s mail.md library/articles/linked.md
"$PROGRAM" expand library again | grep -qxF 'Left out articles/linked.md.'

# A second batch, with a link and a folder in the library that aren't copied.
mkdir more library/images
touch library/images/logo.png
sed 's/Acme Mail/Kit/g' help/mail.md > more/kit.md
"$PROGRAM" add library more combined
grep -qxF '{{> sign-work-account product="Kit" menu="Folders"}}' combined/articles/kit.md
grep -qxF -- '- library/articles/linked.md' combined/report.md
grep -qxF -- '- library/images/logo.png' combined/report.md
"$PROGRAM" expand combined all
cp more/kit.md help
diff -r help all
