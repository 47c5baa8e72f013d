# Notes

## Open questions about the spec
- **What counts as an occurrence?** The spec says "a search for each term", so a term matches
  wherever its bytes appear, even inside a word. Case, accents and Unicode normalization all count:
  "Mana" doesn't find "mana". Whole words only, or folded case, would be a new option.
- **What is a position?** A scan gives the start of each occurrence both as a line and a column,
  for people, and as a byte offset, for programs.
- **How huge is huge?** The spec gives no size. The aim is a million terms, with memory bounded by
  a page cache and not by the glossary.

## Rules that must always hold
1. A scan finds exactly the occurrences that a search for each term would, overlaps included.
2. Every fallback link points to the longest valid ending, after any edit or recovery.
3. Removing a term frees only nodes that no other term needs, and it frees all of those.
4. An edit is saved whole or not at all, and one that was reported as saved, or that a reader has
   seen, survives a crash or a power cut.
5. Commands that run at the same time act as if one ran after the other.
6. A damaged page is reported, and is never used for an answer.
