#!/bin/sh
# Sits whole exams with the built program, $PROGRAM.
set -e

expect_text() {
  tr -s ' \n' ' ' < out | grep -qF -- "$1" || { echo "expected '$1' in:"; tail out; exit 1; }
}

# The example in README.md.
printf '%s\n' 'four legs and a back' no 'unless it is alive' | "$PROGRAM" chair > out
expect_text 'Is a horse a chair?'
expect_text '* A horse is not a chair.'

# A student who calls everything a sandwich wears him out.
{ echo 'edible or inedible'; yes | head -n 100; } > in
"$PROGRAM" < in > out
expect_text 'I have nothing left.'
expect_text 'passed, with 24 bullets bitten.'

# A very deep definition, a very long one, and then a very long exam.
{
  yes '(' | head -n 100000 | tr -d '\n'
  echo
  yes 'bread and' | head -n 100000 | tr '\n' ' '
  echo hot
  yes filling | head -n 2000
} > in
"$PROGRAM" < in > out
expect_text 'nested too deeply'
expect_text 'After 2001 attempts'

# A very long opening list.
{ yes 'meat, or' | head -n 100000 | tr '\n' ' '; echo 'cheese in a bun'; } > in
"$PROGRAM" < in > out
expect_text 'or has cheese) and has a bun.'

# Clauses that would nest ever deeper.
{ echo bread; yes "$(printf 'and hot\nor sweet')" | head -n 2000; } > in
"$PROGRAM" < in > out
expect_text 'nested too deeply'
expect_text 'After 1051 attempts'

# A very long plain list, and very many short ones.
{
  printf 'either hot or no '
  yes 'meat,' | head -n 100000 | tr '\n' ' '
  echo 'or cheese in a bun'
  yes 'bread that has meat or cheese,' | head -n 50000 | tr '\n' ' '
  echo sweet
} > in
"$PROGRAM" < in > out
expect_text 'or has cheese)) and has a bun.'
expect_text 'and has bread and (has meat or has cheese) and is sweet.'

# Hints and drops for a very long definition, and a drop that names far too much.
{
  yes 'bread and (meat or cheese or not (hot and sweet)) and' | head -n 25000 | tr '\n' ' '
  printf '%s\n' 'edible unless wrapped' hint 'drop hot' hint 'drop bread' hint
  printf 'drop '
  yes 'meat or' | head -n 100000 | tr '\n' ' '
  echo cheese
} > in
"$PROGRAM" < in > out
expect_text 'Name one feature to drop.'
expect_text 'After 3 attempts'
expect_text 'The student took 3 hints.'

# A hint after each of very many definitions.
yes "$(printf 'edible and bread and a filling and two slices\nhint')" | head -n 4000 > in
"$PROGRAM" < in > out
expect_text 'The student took 2000 hints.'

# Amendments to a very long definition are undone, and so are very many short ones.
{
  yes 'bread and' | head -n 100000 | tr '\n' ' '
  printf '%s\n' hot 'unless sweet' 'drop hot'
  yes filling | head -n 2000
  yes undo | head -n 2003
} > in
"$PROGRAM" < in > out
[ "$(grep -c 'Undone' out)" = 2002 ]
[ "$(grep -c '^STUDENT' out)" = 1 ]
expect_text 'There is nothing to undo.'
expect_text 'and has bread and is hot. Result: adjourned.'

# A very long reason, and very long lists with a comma before an "or".
{
  printf "It isn't a sandwich - "
  yes 'no bread and' | head -n 100000 | tr '\n' ' '
  printf 'hot\nbread with no '
  yes 'meat, or' | head -n 100000 | tr '\n' ' '
  printf 'cheese but not sweet\nbread without meat, '
  yes 'hot' | head -n 100000 | tr '\n' ' '
  echo 'cheese, or a sweet filling'
} > in
"$PROGRAM" < in > out
expect_text 'One thing at a time'
expect_text 'or has meat or has cheese) and is not sweet.'
expect_text '(it has meat or (is hot and has cheese) or (is sweet and has a filling)).'
expect_text 'After 2 attempts'

# A ruling stops each of very many undos.
{ yes filling | head -n 2000; echo no; yes undo | head -n 2000; } > in
"$PROGRAM" < in > out
[ "$(grep -c 'You have ruled since your last amendment' out)" = 2000 ]
