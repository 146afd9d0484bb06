# Notes

## Open questions
None.

## Rules that must always hold
1. Only bytes that are marked for patching are ignored. One other byte that differs is no match.
2. A function that's in the image is found, wherever the linker put it and whatever it filled in.
3. A function is evidence only if each of its calls leads to the function that it names, and the
   same is true of that one.
4. A function that several releases share never counts as evidence for just one of them. A
   function under `--min-bytes` shares only the exact range of a long one in its own library.
   Code that another library shares never identifies a release, even if that library bundles it.
5. Releases that the surviving functions can't tell apart are all listed. Under `--only`, those of
   other libraries are just named after "also in".
6. No library that's asked about drops out of the list: a release that has evidence is only ruled
   out in favor of a listed release of the same library that explains every byte of it.
7. A damaged candidate file stops the run. It never gives a shorter list.
8. A look-alike never changes which releases fit, and never counts as evidence.
9. A match with broken calls that isn't a look-alike is a conflict, unless it lies within matches
   whose calls hold.
10. A function with fewer unpatched bytes than `--min-bytes` is never evidence by itself. It only
    counts as a counterpart, so it never puts a library on the list.
11. An empty image, or a candidate given in place of the image, never produces a report or a list.
12. In an image of at most 65,536 bytes, a `rel16` call that the linker filled in correctly leads to
    its function, however far apart the two are.
13. A library, release or function is reported by its whole name, as its file gives it.
14. The list has exactly the listed releases of the report with the same options, and their verdicts.
15. A check never passes while any candidate's evidence has a byte that no declared release explains.
16. What's declared never changes a verdict. Declaring one of two releases that can't be told apart
    neither confirms it nor hides the other.
17. With `--only`, every candidate of that library appears in the report exactly once: in a section's
    heading, or with a line under one of the last three headings.
18. With `--only`, no other library's release gets a section or a CSV row of its own.
19. `--only` never changes a verdict or a row of evidence. Every candidate is still read and searched
    for, so code that another library shares never passes for this one's own.
20. A library that no candidate has is refused. It never reads as "not in this product".
21. A list or a check never silently omits a ruled-out library that's asked about.
22. Following the blamed calls always ends at one that goes astray.

## Other rules
- A function is shared if another release's function is found in the same place, whatever its name.
- Matches that overlap count as one shared piece of evidence, so a function that's found inside a
  longer one doesn't tell their releases apart.
- A function that another library has too doesn't choose between the releases of this one, unless
  each of the other libraries' releases that has it bundles the release that wins.
- Where a call leads can tell two releases apart, even if all their functions' bytes are shared.
- A combination of shared functions identifies a release if it rules out the others that have them.
  If each is also in a release that stays listed, it doesn't, even if no other has them all.
- A match with broken calls has no row if it lies within matches whose calls hold, whether or not
  it's a look-alike. Its release is still named after "also in", since it has those bytes.
- "Within matches" means within one, or within several that overlap. A broken match that lies across
  two that only touch, or that reaches past them, keeps its row and isn't named after "also in".
- A release with a conflict is only ruled out by one that has the same conflict.
- A short function whose calls don't hold is never a counterpart, a conflict or a look-alike.
- The call that's "first in the candidate" is the one whose line comes first, whatever its offset.
- A function may be in the image more than once, and a call may lead to any copy.
- A candidate file has no checksum, so "damaged" means cut short or not in the format.
- Only ASCII white space separates words, so a no-break space and a `#` after it stay in a name. A
  line that has nothing else, or only a comment, may have any white space.
- Functions needn't be aligned.
- Findings go from surest to least sure, and then by library and release, compared as plain text.
- Two files that name the same library and release are refused, even if they're identical.
- In a filed list, white space is what separates words in a candidate: a space, tab, CR, LF or form
  feed. Headings are trimmed like any field, and then have to be in lower case.
- Blank rows of a filed list are skipped before the header too, however many fields they have.
- A space before a field's opening quote or after its closing one isn't CSV, and is refused. So is
  a CR with no LF, unless it's inside quotes.
- A row that has the wrong number of fields or an empty name is blamed on the line where it starts.
  A filed list with no header at all is blamed on line 1.
- A declared release that's doubtful still explains its evidence. One that's ruled out explains none.
- If `--declared` or `--only` is given twice, the last one counts, as with the other options. An
  earlier `--only` needn't name a candidate's library.
- Warnings are written before the CSV, so they appear even if it can't be written.
