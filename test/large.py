#!/usr/bin/env python3
"""Runs the built program on large inputs. An argument multiplies the size of the first one."""
import os
import random
import struct
import subprocess
import sys
import time

SCALE = int(sys.argv[1]) if len(sys.argv) > 1 else 1
PROLOGUE = bytes.fromhex("554889e54157415641554154")
rng = random.Random(1)


def write_release(library, version, functions):
    """Each function is its code and its callees. A call is added after the code for each callee."""
    lines = ["lobj 1", f"library {library}", f"release {version}"]
    for index, (code, callees) in enumerate(functions):
        lines += [f"function f{index}", f"bytes {code.hex()}" + " e800000000" * len(callees)]
        lines += [f"call {len(code) + 5 * i + 1} rel32 f{to} -4" for i, to in enumerate(callees)]
    path = f"{library}-{version}.lobj"
    with open(path, "w") as file:
        file.write("\n".join(lines + ["end\n"]))
    return path


def link(image, functions, kept):
    starts, at = {}, len(image)
    for index in kept:
        starts[index] = at
        at += len(functions[index][0]) + 5 * len(functions[index][1])
    for index in kept:
        code, callees = functions[index]
        image += code
        for callee in callees:
            image += b"\xe8" + struct.pack("<i", starts[callee] - len(image) - 5)


def run(name, image, paths, exit_code, timeout=None, options=()):
    with open("image", "wb") as file:
        file.write(image)
    began = time.monotonic()
    command = [os.environ["PROGRAM"], "image", *paths, *options]
    done = subprocess.run(command, capture_output=True, text=True, timeout=timeout)
    print(f"{name}: {len(image)} bytes, {len(paths)} releases, {time.monotonic() - began:.1f} s")
    assert done.returncode == exit_code, done.stderr
    return done.stdout.splitlines()


def declare(rows):
    with open("filed.csv", "w") as file:
        file.write("\n".join(rows))
    return ["--declared", "filed.csv"]


def many_releases():
    """Release n changes function 100 n. Only the first 450 survive, so 4 to 9 are alike."""
    image, paths, expected = bytearray(), [], []
    for number in range(10 * SCALE):
        library, linked = f"lib{number:03}", number % 10
        functions = [
            (PROLOGUE + rng.randbytes(rng.randrange(20, 200)), rng.sample(range(i), min(i, 3)))
            for i in range(1000)
        ]
        for version in range(10):
            functions[100 * version] = (PROLOGUE + rng.randbytes(50), [])
            paths.append(write_release(library, version, functions))
            if version == linked:
                link(image, functions, rng.sample(range(450), 450))
        image += rng.randbytes(500_000) + PROLOGUE * 10_000 + bytes(200_000)
        verdict = f"{linked}: identified" if linked < 4 else "4 or 5 or 6 or 7 or 8 or 9: ambiguous"
        expected.append(f"{library} {verdict}")
    lines = run("many releases", image, paths, 0)
    assert sorted(line.split(" (")[0] for line in lines if line.startswith("lib")) == expected

    rows = run("their list", image, paths, 0, options=["--list"])
    assert len(rows) == 1 + SCALE * (4 + 6 * 6)
    checked = run("their check", image, paths, 0, options=declare(rows))
    assert [row.rsplit(",", 2)[0] for row in checked] == rows

    sections = "\n".join(lines).split("\n\n")
    own = [section for section in sections if section.startswith("lib004 ")]
    ruled_out = [line for line in lines if line.startswith("  lib004 ")]
    alone = run("one library", image, paths, 0, options=["--only", "lib004"])
    assert "for 10 releases of lib004." in alone[0] and len(ruled_out) == 4
    assert alone[2:] == own[0].splitlines() + ["", "Ruled out"] + ruled_out
    alone = run("its list", image, paths, 0, options=["--only", "lib004", "--list"])
    assert [row.rsplit(",", 1)[0] for row in alone[1:]] == [
        f"lib004,{version},ambiguous,1" for version in range(4, 10)
    ]


def long_filed_list():
    """One library has every function of another but the last, and most rows have no candidate."""
    count = 100_000
    functions = [(rng.randbytes(32), []) for _ in range(count)]
    paths = [write_release("all", 1, functions), write_release("most", 1, functions[:-1])]
    image = b"".join(code + b"\0" for code, _ in functions)
    absent = [f"gone{number},1" for number in range(5 * count)]
    options = declare(["library,release", "most,1", *absent])
    rows = run("a long filed list", image, paths, 1, timeout=60, options=options)
    unexplained = f"{len(image) - 33:#x}..{len(image) - 1:#x}"
    assert rows[1] == f"all,1,identified,1,{32 * count},undeclared,{unexplained}"
    assert rows[2] == f"most,1,possible,2,{32 * (count - 1)},consistent,"
    assert rows[3:] == [f"{name},no candidate,,,unchecked," for name in sorted(absent)]


def long_chain():
    """One changed byte at the end of a chain of calls breaks every function in it."""
    count = 100_000
    functions = [(rng.randbytes(32), [i + 1] if i + 1 < count else []) for i in range(count)]
    image, paths = bytearray(), [write_release("chain", 1, functions)]
    link(image, functions, range(count))
    assert sum("only in this" in line for line in run("a long chain", image, paths, 0)) == count
    image[-1] ^= 1
    assert sum("CONFLICT" in line for line in run("a broken chain", image, paths, 1)) == count - 1


def broken_cycles():
    """Each function calls the one before it and then the next, and the first calls them all."""
    count = 100_000
    functions = [(rng.randbytes(32), [i - 1, i + 1]) for i in range(count)]
    functions[0] = (rng.randbytes(32), range(count))
    functions.append((rng.randbytes(32), []))
    image, paths = bytearray(), [write_release("cycles", 1, functions)]
    link(image, functions, range(count + 1))
    image[-1] ^= 1
    rows = [line.split() for line in run("broken cycles", image, paths, 1, timeout=60)[5:]]
    blamed = {row[1]: row[6] for row in rows}
    # f1 is nearer by way of f0, and so on up to the middle.
    expected = {f"f{i}": f"f{i - 1 if i < count // 2 else i + 1}" for i in range(count)}
    assert blamed == expected | {"f0": f"f{count - 1}"}


def many_look_alikes():
    """A wrapper's bytes are all over the program's own code, and don't hide its library."""
    count = 100_000
    wrapper = rng.randbytes(32)
    functions = [(rng.randbytes(40), [i + 1]) for i in range(2000)] + [(wrapper, [0])]
    image, paths = bytearray(), [write_release("db", 1, functions)]
    link(image, functions, range(len(functions)))
    image += (wrapper + b"\xe8" + bytes(4) + b"\xc3") * count
    lines = run("many look-alikes", image, paths, 0)
    assert lines[2] == "db 1: identified" and len(lines) == 3 + len(functions) + count
    assert sum("look-alike:" in line for line in lines) == count


def many_warnings():
    """Each library has just a look-alike. Warnings that are lost change nothing else."""
    count = 2000
    wrappers = [rng.randbytes(32) for _ in range(count)]
    paths = [
        write_release(f"w{n:04}", 1, [(wrapper, [1]), (b"gone", [])])
        for n, wrapper in enumerate(wrappers)
    ]
    image = b"".join(wrapper + b"\xe8" + bytes(4) + b"\xc3" for wrapper in wrappers)
    ruled_out = run("many ruled out", image, paths, 1)[-count:]
    command = [os.environ["PROGRAM"], "image", *paths, *declare(["library,release"])]
    done = subprocess.run(command, capture_output=True, text=True)
    warnings = [f"libid: warning: not listed: {line[2:]}" for line in ruled_out]
    assert done.stderr.splitlines() == warnings
    assert (done.returncode, done.stdout.count("\n")) == (0, 1)

    reader, broken_pipe = os.pipe()
    os.close(reader)
    for stderr, redirection in [(broken_pipe, ""), (None, "2>/dev/full"), (None, "2>&-")]:
        shell = ["sh", "-c", f'exec "$@" {redirection}', "sh", *command]
        lost = subprocess.run(shell, stdout=subprocess.PIPE, stderr=stderr, text=True)
        assert (lost.returncode, lost.stdout) == (0, done.stdout), redirection


def blank_function():
    """A function that looks like erased flash matches at every offset of it."""
    paths = [write_release("blank", version, [(b"\xff" * 32, [])]) for version in (1, 2)]
    lines = run("erased flash", b"\xff" * 200_000, paths, 0)
    assert lines[2].startswith("blank 1 or 2: ambiguous") and len(lines) == 3 + 200_000 - 31


def bundled_library():
    """Later releases bundle another library, which is all that sets them apart in the image."""
    own, bundled = ([(rng.randbytes(40), []) for _ in range(count)] for count in (100, 1000))
    paths = [write_release("app", f"{n:03}", own + bundled * (n >= 200)) for n in range(400)]
    paths += [write_release(f"other{n}", 1, [(rng.randbytes(40), [])]) for n in range(600)]
    paths.append(write_release("zip", 1, bundled))
    image = b"".join(code for code, _ in own + bundled)
    lines = run("a bundled library", image, paths, 0, timeout=60)
    verdicts = [line.split(": ")[1].split()[0] for line in lines if line.startswith(("app", "zip"))]
    assert verdicts == ["ambiguous", "ambiguous", "possible"]


def bundled_history():
    """An sdk has all of the newest release, and each older one has ten functions fewer."""
    functions = [(rng.randbytes(40), []) for _ in range(2050)]
    paths = [write_release("zpack", n, functions[: 1010 + 10 * n]) for n in range(100)]
    paths.append(write_release("sdk", 1, functions))
    image = b"".join(code + b"\0" for code, _ in functions)
    lines = run("a bundled history", image, paths, 0, timeout=60)
    headings = [line.split(" (")[0] for line in lines if line.startswith(("sdk", "zpack"))]
    assert headings == ["sdk 1: identified", "zpack 99: possible"]
    assert sum("zpack 99 explains the same bytes" in line for line in lines) == 99


def cpu_seconds(name, image, paths, exit_code):
    before = os.times().children_user
    run(name, image, paths, exit_code, timeout=60)
    return os.times().children_user - before


def related_releases():
    """However releases are related, comparing them doesn't take far longer than reading them."""
    functions = [(rng.randbytes(40), []) for _ in range(1000)]
    image = b"".join(code for code, _ in functions)
    histories = {
        "alike": [1000] * 1000,
        "growing": range(600, 1000),
        "in a few steps": rng.choices(rng.sample(range(500, 1000), 5), k=700),
    }
    for name, sizes in histories.items():
        paths = [write_release("app", n, functions[:size]) for n, size in enumerate(sizes)]
        # A fork of many more would time the report's size, with a section for each growing release.
        fork = write_release("fork", 1, functions[980:])
        sdk = write_release("sdk", 1, functions)
        limit = 5 + 20 * cpu_seconds(f"{name}, only read", b"\0", paths, 1)
        assert cpu_seconds(name, image, paths, 0) < limit
        assert cpu_seconds(f"{name}, with a fork", image, paths + [fork], 0) < limit
        assert cpu_seconds(f"{name}, bundled", image, paths + [fork, sdk], 0) < limit


many_releases()
long_filed_list()
long_chain()
broken_cycles()
many_look_alikes()
many_warnings()
blank_function()
bundled_library()
bundled_history()
related_releases()
