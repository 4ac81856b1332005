# Notes

## Open questions about the spec
- **What is an exception?** Both readings are supported. `exceptions:` lists words that don't sound
  as they're spelled, such as "was", which only a sight lesson can unlock. `divide:` lists words
  that the usual rule would divide wrongly, such as "mishap".
- **Does the author's division also win over a sight lesson?** Yes, since the spec says "always". A
  word that the author has divided needs just what its pieces need, until the division is removed.
- **What if two listed groups share a letter,** as `oo` and `or` do in "door"? Only one can have it,
  and the word doesn't need the other. Needing both would keep "quit" from passing until `ui`.
- **Where does a split pattern apply?** Spelling can't tell "lately" from "planet". Both are taken
  to have `a-e`, since a word that's wrongly marked is seen and mended, and one that wrongly passes
  reaches a child.
- **What is the newest pattern,** if a lesson teaches several or none? It's each pattern of the last
  lesson so far that teaches any.

## Rules that must always hold
1. Every word that a child couldn't read yet is marked, and no other word is.
2. A word with a listed letter group in it doesn't pass just because its single letters have been
   taught.
3. My own division of a word always wins.
4. The story's level is exactly the latest lesson that any of its words needs.
5. A suggested word is one that I can use: it won't be marked.
6. My story is never lost or changed behind my back, and nor are someone else's changes to its file.
