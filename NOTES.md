# Notes

## Open questions
None.

## Rules that must always hold
1. A function matches wherever its bytes are in the image, whatever the linker filled in. Only bytes
   that are marked for patching are ignored, so one other byte that differs is no match.
2. A function is evidence only if each of its calls leads to the function that it names, and the
   same is true of that one. In an image of at most 65,536 bytes, a `rel16` call that the linker
   filled in correctly leads to its function, however far apart the two are.
3. Chance is never evidence. A function with fewer unpatched bytes than `--min-bytes` only counts as
   a counterpart, in the exact range of a long one in its own library, so it never puts a library on
   the list. A look-alike never counts, and never changes which releases fit. Any other match with
   broken calls is a conflict, unless it lies within matches whose calls hold.
4. A function that several releases share never counts as evidence for just one of them, and
   releases that the surviving functions can't tell apart are all listed. Code that another library
   shares never identifies a release, even if that library bundles it.
5. No library that's asked about drops out silently. A release that has evidence is only ruled out
   in favor of a listed release of the same library that explains every byte of it, and a list or a
   check warns of a library that's only ruled out.
6. Bad input stops the run, and never gives a shorter answer or reads as "not in this product". That
   covers a damaged candidate, an empty image, a candidate in place of the image, and a library
   after `--only` that no candidate has.
7. A library, release or function is reported by its whole name, as its file gives it.
8. The list has exactly the listed releases of the report with the same options, and their verdicts.
9. A check never passes while any candidate's evidence has a byte that no declared release explains.
10. What's declared never changes a verdict. Declaring one of two releases that can't be told apart
    neither confirms it nor hides the other.
11. `--only` limits what's shown, and never changes a verdict or a row of evidence, since every
    candidate is still read and searched for. Each of that library's candidates is in the report
    exactly once. Another library's release gets no section or CSV row, and is only named after
    "also in".
12. Following the blamed calls always ends at one that goes astray.

## Other rules
- A function is shared if another release's function is found in the same place, whatever its name.
- Where a call leads can tell two releases apart, even if all their functions' bytes are shared.
- A combination of shared functions identifies a release if it rules out the others that have them.
  If each is also in a release that stays listed, it doesn't, even if no other has them all.
- A match with broken calls has no row if it lies within a match whose calls hold, or several that
  overlap, whether or not it's a look-alike. Its release is named after "also in" instead. If it
  lies across two that only touch, or reaches past them, it keeps its row and isn't named there.
- A function needn't be aligned. It may be in the image more than once, and a call may lead to any
  copy.
- A candidate file has no checksum, so "damaged" means cut short or not in the format.
- Two files that name the same library and release are refused, even if they're identical.
- White space, in a candidate or a filed list, is a space, tab, CR, LF or form feed. So a no-break
  space and a `#` after it stay in a name. A candidate's line that has nothing else, or only a
  comment, may have any kind of white space.
- Findings go from surest to least sure, and then by library and release, compared as plain text.
- A filed list's headings are trimmed like any field, and then have to be in lower case. Blank rows
  are skipped before the header too, however many fields they have.
- A space before a field's opening quote or after its closing one isn't CSV, and is refused. So is
  a CR with no LF, unless it's inside quotes.
- A row that has the wrong number of fields or an empty name is blamed on the line where it starts.
  A filed list with no header at all is blamed on line 1.
- A declared release that's doubtful still explains its evidence.
- If an option is given twice, the last one counts. An earlier `--only` needn't name a candidate's
  library.
