# libid

Lists the library releases that are inside a finished binary, with byte ranges as evidence. It
searches the image for each candidate's functions, ignores the addresses that the linker filled in,
and checks that the functions' calls lead to one another.

    stet build -o tmp/libid
    tmp/libid examples/pump.bin examples/*.lobj

```text
Searched 160 bytes, loaded at 0x0, for 5 releases. Ranges are offsets in the image.

ringlog 2.0: identified
  0x0060..0x0083  log_put  only in this release

zpack 1.1 or 1.2: ambiguous (the surviving functions don't single out one release)
  0x0010..0x003c  pack      only in these releases
  0x0040..0x0060  checksum  also in zpack 1.0

Ruled out
  zpack 1.0: zpack 1.1 explains the same bytes, and also pack at 0x0010..0x003c

Not found
  ringlog 3.0
```

zpack 1.1 and 1.2 differ only in `unpack`, which the linker left out, so both are listed. A range
stops just before its second offset.

| Option | Meaning |
|-|-|
| `--base ADDRESS` | Where the image's first byte is loaded, 0 by default. Only absolute calls need it. The image is read as one flat run of bytes. |
| `--min-bytes N` | The unpatched bytes that a function needs to be evidence, 32 by default. See "Chance matches". |
| `--list` | Prints the listed releases as CSV, in place of the report. See "The list". |
| `--declared FILE` | Checks a filed list against the image, and implies `--list`. See "Checking a filed list". |
| `--only LIBRARY` | Shows just that library's releases, in the report or the list. See "One library alone". |

The exit code is 0 if a release fits, 1 if none does, 2 for a bad argument or file, and 3 if the
report couldn't be written. With `--declared`, 0 and 1 say whether the check passes.

The image comes first. It's refused if it's empty, or if it begins as a candidate does, with `lobj
1` as its first line after any byte-order mark, blank lines and comments. The file's name doesn't
matter.

**A compressed or hex-text image isn't decoded, so its libraries are missed,** and a check may pass
without them. Turn it into the plain binary first.

## Reading the report
Every candidate appears once. The first three kinds are the releases that fit. The report can only
choose among the candidates, so give it every release that you have. It takes all of their code for
the libraries' own (see "What to leave out of a candidate").

| Verdict | Meaning |
|-|-|
| identified | It has evidence that no other listed release has. |
| ambiguous | The library is there, but other releases of it share this one's evidence. |
| possible | Other libraries have all of its evidence too, so it may not be there at all. |
| doubtful | Some of its functions match while their calls don't, and they aren't look-alikes. Look at the CONFLICT lines: it may be a modified or unknown release, a wrong `--base`, or still unrelated code. |
| Ruled out | Another release of the library explains every byte that it does, and more. Or its only matches have broken calls, and each is a look-alike or lies within other functions whose calls hold. |
| Not found | None of the functions that were searched for is in the image. |
| Not searched for | All of its functions are shorter than `--min-bytes`, and none is a counterpart. |

A program may hold two releases of one library, and both are listed if each has evidence that the
other lacks. But where one explains everything that the other does, and more, the other is ruled
out, although a second copy that's stripped to its shared functions can't be disproved. A doubtful
release can rule out another too.

To rule out another release, a release needs a further piece of evidence that no other library has.
The exception is a bundle, such as an SDK that contains the library. A release of another library,
whatever its verdict, *bundles* a release if its evidence has every byte of that one's, and it then
doesn't count against that piece. So a bundled release can rule out others, although its evidence
only makes it `possible`. That has two limits:

- A partial bundle can leave several releases listed. Any other library's release that has the
  piece, and isn't a whole bundle, still counts against it.
- A separate copy of another release is ruled out, if the bundled release wholly explains it. A
  check then disputes that copy, although it was shipped.

A call goes *astray* if it leads outside the image or to other code. The report blames a broken
match on its call that goes astray, or if none does, on the one that reaches such a call through the
fewest further calls. On a tie, it takes the first in the candidate. So following the blamed calls
always ends at one that goes astray, although a function that's too short to be searched for has no
row.

Calls between libraries aren't checked, since the library that's called may not be a candidate.

## The list
    tmp/libid examples/pump.bin examples/*.lobj --list

```text
library,release,verdict,finding,bytes
ringlog,2.0,identified,1,35
zpack,1.1,ambiguous,2,76
zpack,1.2,ambiguous,2,76
```

There's a row for each *listed* release (identified, ambiguous, possible or doubtful), in the
report's order. The header is always printed, and the exit codes are the report's.

- `finding` numbers the report's sections, from 1. Releases that share a section share a number.
- `bytes` counts the image's bytes in the release's *evidence*, each once. That's its surviving
  functions, with their patched bytes and any counterparts, but no look-alike, conflict or function
  that's "too short to count".

A library that has a ruled-out release and no listed one may still be there, if `--base` is wrong
or the code was modified. So a list or a check warns of it on standard error, declared or not:

```text
libid: warning: not listed: ringlog 2.0: put at 0x0000..0x0022 matches, but its call to lock leads to other code at 0x0054 (is --base right?)
```

There's one line for each such library that's asked about, in the report's order, and it ends with
the library's first line under "Ruled out". The match may be there by chance, so a warning changes
neither the CSV nor the exit code, even if it can't be written. The report itself has no warnings.

CSV lines end in LF. A field is quoted only if it holds a comma, a quote or a line break. Names are
printed unchanged, so import them into a spreadsheet as text: it may otherwise save the release
`1.10` as `1.1`, or run a name that begins with `=`.

## One library alone
    tmp/libid examples/pump.bin examples/*.lobj --only zpack

```text
Searched 160 bytes, loaded at 0x0, for 3 releases of zpack. Ranges are offsets in the image.

zpack 1.1 or 1.2: ambiguous (the surviving functions don't single out one release)
  0x0010..0x003c  pack      only in these releases
  0x0040..0x0060  checksum  also in zpack 1.0

Ruled out
  zpack 1.0: zpack 1.1 explains the same bytes, and also pack at 0x0010..0x003c
```

Give all of your candidates, as usual. They're all still searched for, so the verdicts and rows are
those of the whole report, and "also in" may name another library that has the same code. With
`--list`, there are rows for just that library, and `finding` numbers its sections from 1.

The exit code is 0 if a release of that library fits. Otherwise it's 1, and the report says
"No release of zpack fits." Read on before you answer that the library is absent, since a release
may be doubtful or not searched for.

The name is compared exactly, including case. A library that no candidate has is refused, with exit
code 2 and no report or list. So is `--only` together with `--declared`.

## Checking a filed list
examples/filed.csv declares zpack 1.2 and ringlog 3.0.

    tmp/libid examples/pump.bin examples/*.lobj --declared examples/filed.csv

```text
library,release,verdict,finding,bytes,check,unexplained
ringlog,2.0,identified,1,35,undeclared,0x0060..0x0083
zpack,1.1,ambiguous,2,76,covered,
zpack,1.2,ambiguous,2,76,consistent,
ringlog,3.0,not found,,,disputed,
```

**A check can't see code that has no candidate.** If a library is neither declared nor given as a
candidate, the check passes with it in the image. Nor does it see what the search misses (see
"Chance matches"). A check that passes may still have warnings (see "The list"), so read those too.

The listed releases come first, with the verdicts that they have without `--declared`. Then comes
each other declared release, by library and then release, as `ruled out`, `not found`,
`not searched for` or `no candidate`. A byte is *explained* if it's in the evidence of a release, of
any library, that's both declared and listed.

| `check` | When | Passes |
|-|-|-|
| `confirmed` | Declared, and identified. | yes |
| `consistent` | Declared, and ambiguous or possible. | yes |
| `disputed` | Declared, and doubtful, ruled out or not found. | no |
| `unchecked` | Declared, and not searched for or without a candidate. | no |
| `covered` | Not declared, not doubtful, and every byte of its evidence is explained. | yes |
| `undeclared` | Any other listed release. | no |

For an undeclared release, `unexplained` is the first unbroken run of its evidence that isn't
explained, if there's one. A run continues across functions that touch. The exit code is 0 if every
row passes or there are none, and otherwise 1.

FILE is UTF-8 CSV (RFC 4180), from a spreadsheet or an earlier `--list`, with LF or CRLF and perhaps
a byte-order mark. Its header has the columns `library` and `release` in any position, and others
are ignored. ASCII white space at the ends of a value is ignored, and rows with nothing else are
skipped. Names are then compared exactly, including case. A release that's declared twice counts
once, and a header alone declares that there's no outside code.

FILE is refused, with exit code 2 and no list, if it can't be read, isn't such CSV, lacks or repeats
either column, or has a row with the wrong number of fields or an empty library or release.

## Chance matches
A small function can match code that isn't the library's. Two rules deal with that, and each has a
limit.

**A function under `--min-bytes` is never evidence by itself.** It isn't searched for, so a library
is missed if only such functions of it were linked. A lower `--min-bytes` finds more, and lets in
more chance matches. A short function is only checked in two kinds of place:

- Where a call leads to it.
- Where another release of its library has a long function as evidence, and its own release has no
  long one with that range. If it matches exactly that range and its calls hold, it's a
  *counterpart*, and both releases share the evidence. That happens when two releases have the same
  code, and one marks more of it for patching.

A short function shares nothing else. So a release can be identified by a function that another
library has under the cut, or that another release has under the cut and a few bytes shorter.

**A match with broken calls is a look-alike** when all three of these are true:

- It has fewer than 256 unpatched bytes.
- None of its calls leads outside the image.
- No call joins it to another match of the same release, in either direction. A call joins two
  matches when it leads to the start of a match of the function that it names, whether or not that
  one's own calls hold. A function that's too short to be searched for joins nothing, and neither
  does a call from a match to itself.

A look-alike is neither evidence nor a conflict. Under a listed release, its row says `look-alike:`
in place of `CONFLICT:`. A release that has nothing but look-alikes is ruled out.

The bytes can't always tell a stranger from a modified library. So a modified release can pass as a
fit, or be ruled out, when its only broken calls are in look-alikes. It also fits if no match calls
the changed function, which then looks like one that the linker left out.

## What to leave out of a candidate
**Every function in a candidate counts as the library's own.** The bytes don't say who wrote them,
and a compiler puts the same code in any program that needs it, such as that of `std::vector<int>`
or a fragment that cleans up after an exception. If a candidate has such code, your program's own
copy of it can do two kinds of harm:

- It can identify a release that you didn't ship, and rule out the one that you did. A check then
  confirms the wrong release, and disputes the right one.
- It can identify a library that isn't there at all.

So leave out templates, inline and other weak functions, and the compiler's fragments (such as
`.cold`). Write calls to them as `patch`, and not as `call`.

## The .lobj format
A candidate is a UTF-8 text file that describes one release. Indentation is free, and a name is one
word. `#` starts a comment only where it begins a word: at the start of a line, or after white space.
Elsewhere it's an ordinary character, so `1.1#rc2` is a whole name, and `bytes 53#push` is refused.

```text
lobj 1
library zpack
release 1.1

function pack
  bytes 53 55 41 54 48 89 fb 48 89 f5 41 bc 09 00 00 00
  bytes e8 00000000
  call 17 rel32 checksum -4
  bytes 33 05 00000000
  patch 23 4  # the address of a variable
  bytes 89 04 2b 44 88 64 2b 04 48 8d 45 05 41 5c 5d 5b c3

function checksum
  bytes b8 01 00 00 00 48 85 f6 74 10 0f b6 17 c1 c0 05
  bytes 01 d0 48 ff c7 48 ff ce 75 f0 35 5a 5a 5a 5a c3

end
```

- `bytes HEX...` adds to the function's code.
- `call OFFSET ENCODING FUNCTION [ADDEND]` marks a field that the linker points at a function of
  this release. It's ignored in the match, and then checked. `abs16`, `abs32` and `abs64` hold the
  function's address plus the addend. `rel8`, `rel16` and `rel32` hold that minus the field's own
  address, as a signed number. The low byte comes first.
- `patch OFFSET SIZE` marks any other bytes that the linker fills in, such as the address of data, a
  call to another library, or a call in another encoding. They're ignored, and not checked.

Offsets count from the function's first byte. Offsets and sizes are decimal, or hex after `0x`, and
an addend is decimal. Marked bytes have to be inside the function, and can't overlap.

In an image of at most 65,536 bytes, a `rel16` call wraps around, as on a 16-bit processor. It leads
to the offset that it names, addend included, modulo 65,536, whatever `--base` is. If that's past
the image's end, the call leads outside the image. Larger images and the other encodings don't wrap,
so a call that relies on wrapping there is taken to be broken.

## What's proved, and what's tested
The proofs start from the image's bytes and the parsed candidates, and end at the verdicts, the rows
and the exit code. They hold for every input, but don't say that a run finishes, or that it never
panics. Below, a function *survives* if it matches, its calls hold, and it either has at least
`--min-bytes` unpatched bytes or is a counterpart. A match is *broken* if its calls don't hold.

Proved about matches:
- A match ignores exactly the marked bytes. Every match of every function that's long enough is
  found, and so is every counterpart. No other short function counts as a match.
- A match's calls *hold* exactly when each leads to the function that it names, and the same is true
  of that one.
- In an image of at most 65,536 bytes, a `rel16` call whose field holds the low 16 bits of the
  distance plus the addend leads to its function, however far away that is.
- A broken match is a look-alike exactly when it meets the three conditions in "Chance matches".
  Otherwise it's a conflict, unless it lies within a surviving function or several that overlap.
- Each broken match is blamed on the call that "Reading the report" describes. Unless that call goes
  astray, the same rule picks a call of the function that it leads to, which is one call nearer.
- A release's evidence is exactly its surviving functions. Those that overlap are one piece of
  evidence, which their releases share, and those that only touch are separate.

Proved about verdicts:
- A release is listed exactly when it has evidence or a conflict, and no other release of its
  library beats it. To beat it, a release needs all of its evidence's bytes, all of its conflicts,
  and a further piece of evidence that no other library has, apart from the winner's bundles.
- A listed release is doubtful exactly when it has a conflict. Otherwise it's identified if it has
  evidence that no other listed release has, possible if other libraries have all of its evidence,
  and ambiguous in the remaining case.

These follow, and src/guarantees.stet proves each from the image and the candidates:
- Against any other candidate, an identified release has a surviving function that overlaps none of
  that one's. It also has one that overlaps none of any other library's, bundle or not.
- Two releases of a library are *alike* if their functions survive in the same places, and are
  broken in the same places once look-alikes are left out. Alike releases are listed with the same
  verdict or not at all, and neither is identified.
- Say that wherever release A has a surviving function, release B of the same library has one with
  exactly that range, whose calls hold. Then A isn't identified and doesn't rule out B, however much
  of B's function is patched.
- A release with a surviving function is listed, or else a release of its library is listed whose
  surviving functions cover every byte that its own do.
- A release only fits if it has a surviving function, and is only doubtful if it has a broken match
  that isn't a look-alike. Counterparts alone never make a library fit.
- A release never fits if it has a broken match that isn't a look-alike, with a byte that no
  candidate's surviving function covers.

Proved about the report. Every release is *asked about*, or with `--only`, just that library's:
- Each release that's asked about is put in exactly one place: a section, or one of the last three
  headings. No other release is put in any.
- Every listed release that's asked about gets a section with its verdict, which `--only` doesn't
  change. Releases only share a section if they have the same library, evidence and conflicts.
- In a section, each surviving function gets a row with the right range. The row says "also in" if a
  release outside the section has a match within that piece of evidence, and "only in" if none has.
- Unless an argument or a file is refused, the exit code is 0 if a release that's asked about fits,
  and 1 if none does. With `--declared`, it's 0 if every row passes, and 1 if not. Output that can't
  be written gives 3.
- If reading or parsing a file fails, or no candidate has the library that `--only` names, nothing
  is reported, and the exit code is 2.
- An empty image is never searched, so it never gets a report, a list or a check.
- As many releases are searched for as there are candidate files, even with `--only`.

Proved about the list and the check, given the names that were read from the filed list:
- The list has every listed release that's asked about and no other, with the report's verdict,
  whatever is declared.
- A listed release's `check` is as the table says, and its `unexplained` is exactly the first run.
- A declared release that isn't listed gets a row that fails the check. There are no other rows.
- A check never passes while any candidate, even one that's ruled out, has a surviving function with
  a byte that no declared and listed release explains. Nor does it while any release is doubtful.
- Of two alike releases, neither is `confirmed`, and if one is listed, so is the other.
- A library has a warning exactly when it's asked about, and has a release with a match but none
  that's listed. As many warnings are sent to standard error before the CSV is printed, and none
  before a report.

Only tested:
- Reading the arguments, the image, the .lobj files and the filed list. That includes which bytes a
  file marks for patching, which files are refused, and that `--only` accepts any candidate's
  library and refuses `--declared`.
- Each call encoding's width, and whether it's relative. Apart from the rule on `rel16`, the proofs
  take those from the same table as the code.
- Telling that an image begins as a candidate does. It's proved that no image is searched without
  passing that check.
- Turning the sections and rows into text, their order, the names in them, and the first line.
- The rows of short functions, look-alikes and conflicts, including the words for a blamed call, and
  that there are no further rows.
- Which of the last three headings a release is under, their lines, and the reasons that are given.
- The words and the order of the warnings, and that one that can't be written changes nothing.
- Turning the list into CSV, its order, `finding` and `bytes`, and that no release has two rows.
- The verdict of a declared release that isn't listed, and whether it's disputed or unchecked.

The tests compare reports, lists and checks with a plain model of the whole program, which tries
every offset. Their images come from toy linkers and have known answers, with two libraries that
share code, several releases in one image, several calls in a function and unrelated code. Others
have matches that overlap, calls that lead anywhere, a changed byte or missing candidates. What
`--only` prints is compared with the library's lines, cut from the whole report or list.

Everything is held in memory. An 88 MB image and 1,000 releases of 1,000 functions each took 4
seconds and 700 MB, for a report, a list or a check, and `--only` takes as long. Functions that
differ only in their patched bytes all match one another's places, so their cost grows with the
square of their number: ten releases with 2,000 such wrappers took 41 seconds and 3.2 GB.
