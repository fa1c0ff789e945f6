#!/bin/sh
# `must be proved` covers only its own file and what that imports, and package.stet can't have it.
# So each file that a proof starts from needs the line, or its claims could be left to tests.
missing=$(grep -L '^must be proved$' ./*.stet | grep -vx ./package.stet)

if [ -n "$missing" ]; then
  echo "There's no \`must be proved\` in: $missing"
  exit 1
fi
