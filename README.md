# libid

libid is a command that finds out which releases of which libraries are inside a finished program.
It's for a medical software vendor's regulatory team, who have to file a list of the outside code in
each program that they ship, even when an old build has lost its names and notes.

You give it the program's binary, called the *image*, and a *candidate* file for each library
release that might be in it. It searches the image for each candidate's functions, ignores the
addresses that the linker filled in, and checks that the functions' calls lead to one another. It
then reports the releases that fit, with the byte ranges that show it. It can also print them as
CSV, or check a list that has already been filed.

Before you file anything, read the
[limits that can cause a wrong filing](#limits-that-can-cause-a-wrong-filing). The page ends with
[what's proved, and what's only tested](#whats-proved-and-whats-only-tested).

## Running it
From the top of this project, build the command, and run it on the sample image and candidates:

    stet build -o tmp/libid
    tmp/libid examples/pump.bin examples/*.lobj

```text
Searched 160 bytes, loaded at 0x0, for 5 releases. Ranges are offsets in the image.

ringlog 2.0: identified
  0x0060..0x0083  log_put  only in this release

zpack 1.1 or 1.2: ambiguous (the surviving functions don't single out one release)
  0x0010..0x003c  pack      only in these releases
  0x0040..0x0060  checksum  also in zpack 1.0

Ruled out
  zpack 1.0: zpack 1.1 explains the same bytes, and also pack at 0x0010..0x003c

Not found
  ringlog 3.0
```

The image has ringlog 2.0, and either zpack 1.1 or 1.2. Those two differ only in `unpack`, which the
linker left out, so both are listed. A range stops just before its second offset.

| Option | Meaning |
|-|-|
| `--base ADDRESS` | The address at which the image's first byte is loaded, 0 by default. Only absolute calls need it. |
| `--min-bytes N` | Only functions of at least N bytes are searched for, not counting those that the linker fills in. It's 32 by default. See "Short functions". |
| `--list` | Prints the listed releases as CSV, in place of the report. See "The list". |
| `--declared FILE` | Checks a filed list against the image, and implies `--list`. See "Checking a filed list". |
| `--only LIBRARY` | Shows just that library's releases, in the report or the list. See "One library alone". |

The exit code is 0 if a release fits, 1 if none does, 2 for a bad argument or file, and 3 if the
report couldn't be written. With `--declared`, 0 and 1 say whether the check passes.

The image comes first, and is read as one flat run of bytes. It's refused if it's empty, or if it
begins as a candidate does, with `lobj 1` as its first line after any byte-order mark, blank lines
and comments. The file's name doesn't matter.

## Words that this page uses
- A candidate marks the bytes that the linker fills in as *patched*. A function *matches* wherever
  the image has all of its other, *unpatched* bytes.
- A function is *short* if it has fewer unpatched bytes than `--min-bytes`, and otherwise *long*.
  Only long functions are searched for.
- A function's calls *hold* if each leads to the function that it names, and the same is true of
  that one. A long function's match is *broken* if they don't. A call goes *astray* if it leads
  outside the image or to other code.
- A *counterpart* is a short function whose calls hold, and which matches exactly where another
  release of its library has a long one (see "Short functions").
- A function *survives* if it matches, its calls hold, and it's either long or a counterpart. A
  release's *evidence* is its surviving functions. Those that overlap are one *piece* of evidence,
  which their releases share.
- A *look-alike* is a broken match that's taken for unrelated code, which has the function's bytes
  by chance (see "Look-alikes"). Any other broken match is a *conflict*, unless it lies within a
  piece of evidence.
- A release of another library *bundles* a release if its evidence has every byte of that one's, as
  an SDK does that contains the library.

## Reading the report
Every candidate appears once, with one of these verdicts. A release is *listed* if it has one of the
first four, and it *fits* if it has one of the first three.

| Verdict | Meaning |
|-|-|
| identified | It has evidence that no other listed release has. |
| ambiguous | The library is there, but other releases of it share this one's evidence. |
| possible | Other libraries have all of its evidence too, so it may not be there at all. |
| doubtful | It has a conflict. Look at the CONFLICT lines: it may be a modified or unknown release, a wrong `--base`, or still unrelated code. |
| Ruled out | Another release of the library explains every byte that it does, and more (see "How one release rules out another"). Or its only matches are broken, and none is a conflict. |
| Not found | None of the functions that were searched for is in the image. |
| Not searched for | All of its functions are short, and none is a counterpart. |

Under a listed release, the row of a surviving function says "also in" if a release outside that
section has a match within the same piece of evidence, even in just a part of it. Otherwise it says
"only in".

## Limits that can cause a wrong filing
### A library can be missed, and a check can pass without it
- **It has no candidate.** The report can only choose among the candidates, so give it every release
  that you have. If a library is neither declared nor given as a candidate, a check passes with it
  in the image.
- **The image is compressed or hex text.** It isn't decoded, so turn it into the plain binary first.
- **Only its short functions were linked.** A lower `--min-bytes` finds more, and lets in more
  chance matches. The report may say "Not searched for", but a list just leaves the release out,
  even with `--only`.
- **`--base` is wrong, or its code was modified.** If all of its matches are then look-alikes, it's
  ruled out. A list or a check warns of that on standard error, and a check can still pass, so read
  the warnings.

### The wrong release can be listed, and a true filing disputed
- **Every function in a candidate counts as the library's own.** The bytes don't say who wrote them,
  and a compiler puts the same code in any program that needs it, such as that of `std::vector<int>`
  or a fragment that cleans up after an exception. If a candidate has such code, your program's own
  copy of it can identify a library that isn't there at all. It can also identify a release that you
  didn't ship, and rule out the one that you did, so that a check confirms the wrong release and
  disputes the right one. So leave templates, inline and other weak functions, and the compiler's
  fragments (such as `.cold`) out of a candidate. Write calls to them as `patch`, and not as `call`.
- **Any linked library can be a bundle that gets a true filing disputed.** It needn't be an SDK, or
  really contain the other library. Say that the program has zpack 1.0, and that some other linked
  library, which is a candidate too, has all of the code that zpack 1.1 matches. If 1.1 explains
  every byte of 1.0's evidence, and more, then 1.1 is listed as `possible` and 1.0 is ruled out. A
  check disputes the filed 1.0, although it was shipped. If 1.0 has evidence that 1.1 lacks, it
  stays listed.
- **A second release of a library can be hidden by the first.** Both are listed if each has evidence
  that the other lacks. But where one explains everything that the other does, and more, the other
  is ruled out, although it may be there as a second copy that's stripped to their shared functions.
  Even a doubtful release can rule out another.
- **A partial bundle can leave several releases listed.** If another library's release has the
  evidence that would choose between them, and isn't a whole bundle, then that evidence doesn't
  choose. A check can then pass with the wrong one declared.
- **A short function hardly ever counts as shared.** So a release can be identified by a function
  that's short in another library, or that's short and a few bytes smaller in another release.

### A modified library can pass as the original
- **The bytes can't always tell a stranger from a modified library.** A modified release can fit, or
  be ruled out, when its only broken matches are look-alikes. It also fits if no match calls the
  changed function, which then looks like one that the linker left out.
- **Calls between libraries aren't checked,** since the library that's called may not be a
  candidate.

### A reason may not show the real fault
- **The blamed call that's printed may be only the first step towards the one that goes astray.** A
  line that says "whose own calls don't fit" names a call that is itself correct. The next step
  is on the row of the function that it leads to. But that function has no row if it's short or lies
  within a piece of evidence, and a release that's ruled out has just one line, as does a warning.
  The call that goes astray may then not be printed anywhere, and you have to follow the calls from
  that offset yourself.

## The list
`--list` prints the listed releases as CSV:

    tmp/libid examples/pump.bin examples/*.lobj --list

```text
library,release,verdict,finding,bytes
ringlog,2.0,identified,1,35
zpack,1.1,ambiguous,2,76
zpack,1.2,ambiguous,2,76
```

There's a row for each listed release, in the report's order. The header is always printed, and the
exit codes are the report's.

- `finding` numbers the report's sections, from 1. Releases that share a section share a number.
- `bytes` counts the image's bytes in the release's evidence, each once. That's its surviving
  functions, with their patched bytes and any counterparts, but no look-alike, conflict or function
  that's "too short to count".

A library that has a ruled-out release and no listed one may still be there, if `--base` is wrong
or the code was modified. So a list or a check warns of it on standard error, declared or not:

```text
libid: warning: not listed: ringlog 2.0: put at 0x0000..0x0022 matches, but its call to lock leads to other code at 0x0054 (is --base right?)
```

There's one line for each such library that's asked about, in the report's order, and it ends with
the library's first line under "Ruled out". The match may be there by chance, so a warning changes
neither the CSV nor the exit code, even if it can't be written. Warnings are written before the CSV,
so they appear even if that can't be written. The report itself has no warnings.

CSV lines end in LF. A field is quoted only if it holds a comma, a quote or a line break. Names are
printed unchanged, so import them into a spreadsheet as text: it may otherwise save the release
`1.10` as `1.1`, or run a name that begins with `=`.

## One library alone
`--only` answers a question about one library, such as the subject of a security advisory:

    tmp/libid examples/pump.bin examples/*.lobj --only zpack

```text
Searched 160 bytes, loaded at 0x0, for 3 releases of zpack. Ranges are offsets in the image.

zpack 1.1 or 1.2: ambiguous (the surviving functions don't single out one release)
  0x0010..0x003c  pack      only in these releases
  0x0040..0x0060  checksum  also in zpack 1.0

Ruled out
  zpack 1.0: zpack 1.1 explains the same bytes, and also pack at 0x0010..0x003c
```

Give all of your candidates, as usual. They're all still searched for, so the verdicts and rows are
those of the whole report, and "also in" may name another library that has the same code. With
`--list`, there are rows for just that library, and `finding` numbers its sections from 1.

The exit code is 0 if a release of that library fits. Otherwise it's 1, and the report says
"No release of zpack fits." Read on before you answer that the library is absent, since a release
may be doubtful or not searched for.

The name is compared exactly, including case. A library that no candidate has is refused, with exit
code 2 and no report or list. So is `--only` together with `--declared`.

## Checking a filed list
`--declared` compares a filed list with the image. Here, examples/filed.csv declares zpack 1.2 and
ringlog 3.0:

    tmp/libid examples/pump.bin examples/*.lobj --declared examples/filed.csv

```text
library,release,verdict,finding,bytes,check,unexplained
ringlog,2.0,identified,1,35,undeclared,0x0060..0x0083
zpack,1.1,ambiguous,2,76,covered,
zpack,1.2,ambiguous,2,76,consistent,
ringlog,3.0,not found,,,disputed,
```

This check fails, because the image has ringlog 2.0 and not 3.0. One that passes can still be wrong
(see "Limits that can cause a wrong filing").

The listed releases come first, with the verdicts that they have without `--declared`. Then comes
each other declared release, by library and then release, as `ruled out`, `not found`,
`not searched for` or `no candidate`. A byte is *explained* if it's in the evidence of a release, of
any library, that's both declared and listed.

| `check` | When | Passes |
|-|-|-|
| `confirmed` | Declared, and identified. | yes |
| `consistent` | Declared, and ambiguous or possible. | yes |
| `disputed` | Declared, and doubtful, ruled out or not found. | no |
| `unchecked` | Declared, and not searched for or without a candidate. | no |
| `covered` | Not declared, not doubtful, and every byte of its evidence is explained. | yes |
| `undeclared` | Any other listed release. | no |

For an undeclared release, `unexplained` is the first unbroken run of its evidence that isn't
explained, if there's one. A run continues across functions that touch. The exit code is 0 if every
row passes or there are none, and otherwise 1.

FILE is UTF-8 CSV (RFC 4180), from a spreadsheet or an earlier `--list`, with LF or CRLF and perhaps
a byte-order mark. Its header has the columns `library` and `release` in any position, and others
are ignored. ASCII white space at the ends of a value is ignored, and rows with nothing else are
skipped. Names are then compared exactly, including case. A release that's declared twice counts
once, and a header alone declares that there's no outside code.

FILE is refused, with exit code 2 and no list, if it can't be read, isn't such CSV, lacks or repeats
either column, or has a row with the wrong number of fields or an empty library or release.

## The rules in detail
### How one release rules out another
A release rules out another of its library if it has all of that one's evidence bytes, all of its
conflicts, and a further piece of evidence that no other library has. The winner's bundles are the
exception: whatever their verdicts, they don't count against that piece. So a bundled release can
rule out others, although its evidence only makes it `possible`.

### Short functions
A small function can match code that isn't the library's, so a short one is never evidence by
itself. It isn't searched for, and is only checked in two kinds of place:

- Where a call leads to it. Its row says "called, but too short to count".
- Where another release of its library has a long function as evidence, and its own release has no
  long one with that range. If it matches exactly that range and its calls hold, it's a counterpart,
  and both releases share the evidence. That happens when two releases have the same code, and one
  marks more of it for patching.

### Look-alikes
A broken match is a look-alike when all three of these are true:

- It has fewer than 256 unpatched bytes.
- None of its calls leads outside the image.
- No call joins it to another match of the same release, in either direction. A call joins two
  matches when it leads to the start of a match of the function that it names, whether or not that
  one's own calls hold. A function that's too short to be searched for joins nothing, and neither
  does a call from a match to itself.

A look-alike is neither evidence nor a conflict. Under a listed release, its row says `look-alike:`
in place of `CONFLICT:`. A release that has nothing but look-alikes is ruled out.

### Which call is blamed
The report blames a broken match on its call that goes astray, or if none does, on the one that
reaches such a call through the fewest further calls. On a tie, it takes the one whose `call` line
comes first in the candidate, whatever its offset. So following the blamed calls always ends at one
that goes astray, although the report may not print every step.

## The .lobj format
A candidate is a UTF-8 text file that describes one release. Indentation is free, and a name is one
word. `#` starts a comment only where it begins a word: at the start of a line, or after white
space. Elsewhere it's an ordinary character, so `1.1#rc2` is a whole name, and `bytes 53#push` is
refused.

```text
lobj 1
library zpack
release 1.1

function pack
  bytes 53 55 41 54 48 89 fb 48 89 f5 41 bc 09 00 00 00
  bytes e8 00000000
  call 17 rel32 checksum -4
  bytes 33 05 00000000
  patch 23 4  # the address of a variable
  bytes 89 04 2b 44 88 64 2b 04 48 8d 45 05 41 5c 5d 5b c3

function checksum
  bytes b8 01 00 00 00 48 85 f6 74 10 0f b6 17 c1 c0 05
  bytes 01 d0 48 ff c7 48 ff ce 75 f0 35 5a 5a 5a 5a c3

end
```

- `bytes HEX...` adds to the function's code.
- `call OFFSET ENCODING FUNCTION [ADDEND]` marks a field that the linker points at a function of
  this release. It's ignored in the match, and then checked. `abs16`, `abs32` and `abs64` hold the
  function's address plus the addend. `rel8`, `rel16` and `rel32` hold that minus the field's own
  address, as a signed number. The low byte comes first.
- `patch OFFSET SIZE` marks any other bytes that the linker fills in, such as the address of data, a
  call to another library, or a call in another encoding. They're ignored, and not checked.

Offsets count from the function's first byte. Offsets and sizes are decimal, or hex after `0x`, and
an addend is decimal. Marked bytes have to be inside the function, and can't overlap.

In an image of at most 65,536 bytes, a `rel16` call wraps around, as on a 16-bit processor. It leads
to the offset that it names, addend included, modulo 65,536, whatever `--base` is. If that's past
the image's end, the call leads outside the image. Larger images and the other encodings don't wrap,
so a call that relies on wrapping there is taken to be broken.

## Speed and memory
Everything is held in memory. An 88 MB image and 1,000 releases of 1,000 functions each took 4
seconds and 700 MB, for a report, a list or a check, and `--only` takes as long. Functions that
differ only in their patched bytes all match one another's places, so their cost grows with the
square of their number: ten releases with 2,000 such wrappers took 41 seconds and 3.2 GB.

## What's proved, and what's only tested
In short, it's proved that the search finds every match of a long function, that the verdicts follow
the rules on this page, and that the list, the check and the exit code agree with those verdicts.
Reading the files and wording the output are only tested.

The proofs start from the image's bytes and the parsed candidates, and end at the verdicts, the rows
and the exit code. They hold for every input, but don't say that a run finishes, or that it never
panics.

These things are proved about matches:
- A match ignores exactly the marked bytes. Every match of every function that's long enough is
  found, and so is every counterpart. No other short function counts as a match.
- A match's calls hold exactly when each leads to the function that it names, and the same is true
  of that one.
- In an image of at most 65,536 bytes, a `rel16` call whose field holds the low 16 bits of the
  distance plus the addend leads to its function, however far away that is.
- A broken match is a look-alike exactly when it meets the three conditions in "Look-alikes".
  Otherwise it's a conflict, unless it lies within a surviving function or several that overlap.
- Each broken match is blamed on the call that "Which call is blamed" describes. Unless that call
  goes astray, the same rule picks a call of the function that it leads to, which is one call
  nearer.
- A release's evidence is exactly its surviving functions. Those that overlap are one piece of
  evidence, which their releases share, and those that only touch are separate.

These are proved about verdicts:
- A release is listed exactly when it has evidence or a conflict, and no other release of its
  library rules it out, as "How one release rules out another" describes.
- A listed release is doubtful exactly when it has a conflict. Otherwise it's identified if it has
  evidence that no other listed release has, possible if other libraries have all of its evidence,
  and ambiguous in the remaining case.

These follow, and src/guarantees.stet proves each from the image and the candidates:
- Against any other candidate, an identified release has a surviving function that overlaps none of
  that one's. It also has one that overlaps none of any other library's, bundle or not.
- Two releases of a library are *alike* if their functions survive in the same places, and are
  broken in the same places once look-alikes are left out. Alike releases are listed with the same
  verdict or not at all, and neither is identified.
- Say that wherever release A has a surviving function, release B of the same library has one with
  exactly that range, whose calls hold. Then A isn't identified and doesn't rule out B, however much
  of B's function is patched.
- A release with a surviving function is listed, or else a release of its library is listed whose
  surviving functions cover every byte that its own do.
- A release only fits if it has a surviving function, and is only doubtful if it has a broken match
  that isn't a look-alike. Counterparts alone never make a library fit.
- A release never fits if it has a broken match that isn't a look-alike, with a byte that no
  candidate's surviving function covers.

These are proved about the report. Every release is *asked about*, or with `--only`, just that
library's:
- Each release that's asked about is put in exactly one place: a section, or one of the last three
  headings. No other release is put in any.
- Every listed release that's asked about gets a section with its verdict, which `--only` doesn't
  change. Releases only share a section if they have the same library, evidence and conflicts.
- In a section, each surviving function gets a row with the right range. The row says "also in" if a
  release outside the section has a match within that piece of evidence, and "only in" if none has.
- Unless an argument or a file is refused, the exit code is 0 if a release that's asked about fits,
  and 1 if none does. With `--declared`, it's 0 if every row passes, and 1 if not. Output that can't
  be written gives 3.
- If reading or parsing a file fails, or no candidate has the library that `--only` names, nothing
  is reported, and the exit code is 2.
- An empty image is never searched, so it never gets a report, a list or a check.
- As many releases are searched for as there are candidate files, even with `--only`.

These are proved about the list and the check, given the names that were read from the filed list:
- The list has every listed release that's asked about and no other, with the report's verdict,
  whatever is declared.
- A listed release's `check` is as the table says, and its `unexplained` is exactly the first run.
- A declared release that isn't listed gets a row that fails the check. There are no other rows.
- A check never passes while any candidate, even one that's ruled out, has a surviving function with
  a byte that no declared and listed release explains. Nor does it while any release is doubtful.
- Of two alike releases, neither is `confirmed`, and if one is listed, so is the other.
- A library has a warning exactly when it's asked about, and has a release with a match but none
  that's listed. As many warnings are sent to standard error before the CSV is printed, and none
  before a report.

The rest is only tested:
- Reading the arguments, the image, the .lobj files and the filed list. That includes which bytes a
  file marks for patching, which files are refused, and that `--only` accepts any candidate's
  library and refuses `--declared`.
- Each call encoding's width, and whether it's relative. Apart from the rule on `rel16`, the proofs
  take those from the same table as the code.
- Telling that an image begins as a candidate does. It's proved that no image is searched without
  passing that check.
- Turning the sections and rows into text, their order, the names in them, and the first line.
- The rows of short functions, look-alikes and conflicts, including the words for a blamed call, and
  that there are no further rows.
- Which of the last three headings a release is under, their lines, and the reasons that are given.
- The words and the order of the warnings, and that one that can't be written changes nothing.
- Turning the list into CSV, its order, `finding` and `bytes`, and that no release has two rows.
- The verdict of a declared release that isn't listed, and whether it's disputed or unchecked.

The tests compare reports, lists and checks with a plain model of the whole program, which tries
every offset. Their images come from toy linkers and have known answers, with two libraries that
share code, several releases in one image, several calls in a function and unrelated code. Others
have matches that overlap, calls that lead anywhere, a changed byte or missing candidates. What
`--only` prints is compared with the library's lines, cut from the whole report or list.
