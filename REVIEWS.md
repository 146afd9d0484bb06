# Reviews

## 2027-01-09, after `--only`
**No bug was found.** There are four things for the owner to decide, below.

### What was tried
- A stripped, static x86-64 program, against 20 real static libraries converted to .lobj. Its
  libcrypto, libssl, SQLite and zlib were identified. Its libc and libstdc++ were doubtful, since
  the converter wrote weak and replaced symbols as `call`. With 60 made-up releases each of eight
  libraries (1.5 GB), every linked release was listed, in 9 s.
- 2,500 small random images, with overlapping matches, stray calls and a low `--min-bytes`. A
  separate script checked each row's bytes, that each candidate appears once, the list against the
  report, `--only` against both, and each list against its own check.
- Odd, empty and repeated options. Names with commas, quotes, dashes and invisible characters.
- Filed lists that are cut short, joined together or saved in other forms. Links, a slow pipe, a
  full disk, and piping the program into itself. An image of 4.6 GB, and 10,060 candidates.

### For the owner to decide
Each of these follows the rules as they're written. The worst comes first.

1. **A check can pass with an undeclared library in the image, and give no hint.** zpack has two
   64-byte functions, each with an `abs32` call to a 20-byte one, in a 33 KB image that's loaded at
   0x4000. With `--base 0x4000` it's identified. If `--base` is forgotten, the calls still land in
   the image, so both functions are look-alikes and zpack is ruled out. The report asks "is --base
   right?", but `--declared` with an empty list prints just the header, and exits with 0. So does
   an image that's given as hex text. Should a check warn of a release that has only look-alikes?
2. **Compiler boilerplate identifies a library that isn't there.** The real program has no ICU, yet
   `--only icui18n` says "icui18n 1: identified", and exits with 0. All that's "only in this release"
   is one 64-byte range of C++ cleanup code. With `--min-bytes 128`, a longer one takes its place.
   README.md only warns of *small* functions. Should one matching function be enough?
3. **The reason for a broken match can be circular.** `walk` calls itself and then `visit`, and one
   byte of `visit` is changed. The report rules the release out, because "walk at 0x0000..0x0044
   matches, but its call to walk leads to 0x0000, whose own calls don't fit". That call is right,
   and `visit` is named nowhere. A CONFLICT row does the same. The verdict is by the rules, but the
   line is poor evidence to attach. Should it name the call that really goes astray?
4. **With `--only LIBRARY --list`, a release that wasn't searched for looks absent.** The image is
   the library's one 20-byte function. The output is the header alone, with exit code 1, just as for
   a library that isn't there. Only the report tells them apart. Should standard error say so?

### Limits that the owner has already accepted
These were tried again, and are as README.md says. Each can still give a wrong filing or a long wait.

- 1.0 is linked, and its 30-byte function is followed by two bytes of padding. 1.1 has the same
  function with those two bytes in it. 1.0 is ruled out, and a declared 1.1 is `confirmed`.
- An absent library is identified by a 34-byte function that a linked library has too, with four of
  those bytes marked for patching.
- A declared 1.1 is `confirmed`, and the check passes, although the image also has all of 1.0, whose
  functions are all in 1.1. It's also `confirmed` if a function that nothing calls was modified.
- Thirty releases with 2,000 wrappers that differ only in their calls took 149 s and 8.8 GB, on a
  152 KB image. One release whose 2,000 wrappers use `patch` gave a report of 4 million lines.

## 2027-01-09, a second review
**No bug was found.** There are four more things for the owner to decide, below.

### What was tried
- 30,000 small random images, against a separate model of README.md's rules, with the functions,
  records and arguments shuffled. Every verdict and `bytes` agreed, and the 19,564 reasons under
  "Ruled out" were true.
- 40,000 damaged or oddly written candidates and filed lists, against separate parsers. They had
  stray control characters, moved lines and the largest numbers. Both accepted the same files.
- Nearly every Unicode character in a name, through the report, `--only`, the list and its check.
- Two releases built by g++, and a made-up history of 300. Real code at full size: a 117 MB image
  and 280 candidates from 14 real libraries (770 MB) took 8 s and 1.1 GB.
- An image that's replaced and a candidate that's rewritten during the run, signals, a non-blocking
  pipe, a closed output, a limit of 16 open files, and a file name that isn't UTF-8.

### For the owner to decide
Each of these follows the rules as they're written. The worst comes first.

1. **The program's own C++ code can rule out the linked release, and confirm one that isn't there.**
   zpack 1.0 has just `crc`. 1.1 has the same `crc`, and adds a function that calls `push_back` on a
   `std::vector<int>`. The program is linked with 1.0, and calls that `push_back` in its own code.
   All are built with `g++ -O2`, and the weak `_M_realloc_insert` (367 bytes) is in 1.1's candidate.
   The report says "zpack 1.1: identified", and rules out 1.0. A filed 1.0, which is true, is
   `disputed`, and a filed 1.1 is `confirmed`, with exit code 0. So a release with an advisory can
   pass for the one that mends it, and `--min-bytes 256` doesn't help. If 1.1 also has a conflict
   (tried with made-up bytes), `--only zpack` says "No release of zpack fits." and exits with 1,
   though 1.0 is there unmodified. Should README.md say to leave templates and inline functions out
   of candidates? Should a doubtful release be able to rule out one that isn't?
2. **One candidate that bundles a library makes all of that library's releases fit.** q has 300
   releases of 2,000 functions, and each changes ten. The image is exactly the newest, which is
   identified in a report of 1.6 MB. Add a candidate `app` that has all of the newest, and 50
   functions that aren't in the image. Now all 300 are `possible`, and the report is 349 MB, or 348
   with `--only q`. A list that declares `app` and the oldest q passes, with both `consistent`,
   though that q has under a quarter of the code. Should such releases be listed, and named in every
   row after "also in"?
3. **An empty or compressed image passes a check.** With a 0-byte image, as a failed copy leaves, or
   examples/pump.bin after `gzip`, a filed list that declares nothing gives the header alone and
   exit code 0. Only the report gives the image's size. Should an empty image be refused?
4. **The heading of `possible` can say far too much.** zpack's 400-byte `f` is in the image. Another
   library's only function is the last 32 bytes of `f`. zpack drops from identified to "possible
   (other libraries have all of these functions too)", and `f` is "also in" that library. NOTES.md
   counts overlapping matches as shared, but a reader of the report isn't told. Should the row say
   that just a part is shared?
