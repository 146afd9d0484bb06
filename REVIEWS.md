# Reviews

## 2027-01-09, after `--only`
**No bug was found.** There are four things for the owner to decide, below.

### What was tried
- A stripped, static x86-64 program, against 20 real static libraries converted to .lobj. Its
  libcrypto, libssl, SQLite and zlib were identified. Its libc and libstdc++ were doubtful, since
  the converter wrote weak and replaced symbols as `call`. With 60 made-up releases each of eight
  libraries (1.5 GB), every linked release was listed, in 9 s.
- 2,500 small random images, with overlapping matches, stray calls and a low `--min-bytes`. A
  separate script checked each row's bytes, that each candidate appears once, the list against the
  report, `--only` against both, and each list against its own check.
- Odd, empty and repeated options. Names with commas, quotes, dashes and invisible characters.
- Filed lists that are cut short, joined together or saved in other forms. Links, a slow pipe, a
  full disk, and piping the program into itself. An image of 4.6 GB, and 10,060 candidates.

### For the owner to decide
Each of these follows the rules as they're written. The worst comes first.

1. **A check can pass with an undeclared library in the image, and give no hint.** zpack has two
   64-byte functions, each with an `abs32` call to a 20-byte one, in a 33 KB image that's loaded at
   0x4000. With `--base 0x4000` it's identified. If `--base` is forgotten, the calls still land in
   the image, so both functions are look-alikes and zpack is ruled out. The report asks "is --base
   right?", but `--declared` with an empty list prints just the header, and exits with 0. So does
   an image that's given as hex text. Should a check warn of a release that has only look-alikes?
2. **Compiler boilerplate identifies a library that isn't there.** The real program has no ICU, yet
   `--only icui18n` says "icui18n 1: identified", and exits with 0. All that's "only in this release"
   is one 64-byte range of C++ cleanup code. With `--min-bytes 128`, a longer one takes its place.
   README.md only warns of *small* functions. Should one matching function be enough?
3. **The reason for a broken match can be circular.** `walk` calls itself and then `visit`, and one
   byte of `visit` is changed. The report rules the release out, because "walk at 0x0000..0x0044
   matches, but its call to walk leads to 0x0000, whose own calls don't fit". That call is right,
   and `visit` is named nowhere. A CONFLICT row does the same. The verdict is by the rules, but the
   line is poor evidence to attach. Should it name the call that really goes astray?
4. **With `--only LIBRARY --list`, a release that wasn't searched for looks absent.** The image is
   the library's one 20-byte function. The output is the header alone, with exit code 1, just as for
   a library that isn't there. Only the report tells them apart. Should standard error say so?

### Limits that the owner has already accepted
These were tried again, and are as README.md says. Each can still give a wrong filing or a long wait.

- 1.0 is linked, and its 30-byte function is followed by two bytes of padding. 1.1 has the same
  function with those two bytes in it. 1.0 is ruled out, and a declared 1.1 is `confirmed`.
- An absent library is identified by a 34-byte function that a linked library has too, with four of
  those bytes marked for patching.
- A declared 1.1 is `confirmed`, and the check passes, although the image also has all of 1.0, whose
  functions are all in 1.1. It's also `confirmed` if a function that nothing calls was modified.
- Thirty releases with 2,000 wrappers that differ only in their calls took 149 s and 8.8 GB, on a
  152 KB image. One release whose 2,000 wrappers use `patch` gave a report of 4 million lines.
