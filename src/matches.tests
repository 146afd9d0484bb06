import ./lobj
import ./objects { Function }

// a calls b, which calls c. Each call is one byte, which holds the distance to the callee.
const chain = """
  lobj 1
  library chain
  release 1
  function a
    bytes aa 00
    call 1 rel8 b
  function b
    bytes bb 00
    call 1 rel8 c
  function c
    bytes cc
  end
  """

fn at(function: Size, start: Size) -> Placement { Placement { function, start } }

fn sorted_out(source: Str, bytes: [u8], matches: [Placement]) -> Matches {
  Matches.new(lobj.parse(source), Image { bytes, base: 0 }, matches)
}

test "calls may lead forward and backward" {
  matches = [at(0, 1), at(1, 3), at(2, 0)]
  expect sorted_out(chain, [0xcc, 0xaa, 1, 0xbb, 0xfc], matches)
    == Matches { confirmed: matches, helpers: [], broken: [] }
}

test "a callee that wasn't searched for is checked where the call leads" {
  expect sorted_out(chain, [0xcc, 0xaa, 1, 0xbb, 0xfc, 0xcc], [at(0, 1)])
    == Matches { confirmed: [at(0, 1)], helpers: [at(1, 3), at(2, 0)], broken: [] }
}

test "a call that goes astray breaks its function and that one's callers, but not its callee" {
  result = sorted_out(chain, [0xcc, 0xaa, 1, 0xbb, 0xfd], [at(0, 1), at(1, 3), at(2, 0)])
  expect result.confirmed == [at(2, 0)]
  expect result.broken.map(broken => (broken.placement, broken.fault))
    == [(at(0, 1), Fault.broken_callee(3)), (at(1, 3), Fault.other_bytes(1))]
}

test "a call may not lead off either end of the image" {
  result = sorted_out(chain, [0xbb, each(2, 0xfe), 0xcc], [at(1, 0)])
  expect result.broken.map(broken => broken.fault) == [Fault.outside_image]
}

test "functions that call each other stand or fall together" {
  cycle = chain.replace("rel8 c", "rel8 a")
  matches = [at(0, 0), at(1, 2)]
  expect sorted_out(cycle, [0xaa, 1, 0xbb, 0xfd], matches).confirmed == matches
  expect sorted_out(cycle, [0xaa, 1, 0xbb, 0xfe], matches).confirmed == []
}

fn look_alikes(source: Str, bytes: [u8], matches: [Placement]) -> List<Bool> {
  sorted_out(source, bytes, matches).broken.map(broken => broken.is_look_alike)
}

test "a function that wasn't searched for joins nothing" {
  bytes: [u8; 5] = [0xaa, 1, 0xbb, 1, 0xee]
  expect look_alikes(chain, bytes, [at(0, 0), at(1, 2)]) == [false, false]
  expect look_alikes(chain, bytes, [each(at(0, 0), at(1, 2))]) == [true]
}

test "a call to itself doesn't join a match, but one to another copy does" {
  recursive = chain.replace("aa 00", "aa 00 00\ncall 2 rel8 a")
  matches = [at(0, 0), at(0, 3)]
  expect look_alikes(recursive, [0xaa, 0, 0xfe, 0xaa, 0, 0xfe], matches) == [true, true]
  expect look_alikes(recursive, [0xaa, 0, 0xfe, 0xaa, 0, 0xfb], matches) == [false, false]
}

test "a match isn't a look-alike if a later call leads outside the image" {
  forked = chain.replace("aa 00", "aa 00 00\ncall 2 rel8 c")
  expect look_alikes(forked, [0xaa, 0, 0], [at(0, 0)]) == [true]
  expect look_alikes(forked, [0xaa, 0, 1], [at(0, 0)]) == [false]
  expect look_alikes(forked, [0xaa, 2, 0], [at(0, 0)]) == [false]
}

test "of calls that are equally near, the first in the file is blamed, whatever its offset" {
  forked = chain.replace("aa 00", "aa 00 00\ncall 2 rel8 c")
  expect sorted_out(forked, [0xaa, 0, 0], [at(0, 0)]).broken[0].call.offset == 2

  twice = chain.replace("aa 00", "aa 00 00\ncall 2 rel8 b")
  expect sorted_out(twice, [0xaa, 2, 3, 0xbb, 0, 0xbb, 0], [at(0, 0)]).broken[0].call.offset == 2
}

type Index = Int where 0 <= it < 3

// Every function here is its own index, followed by a one-byte address for each call, and the
// image's bytes are small. So matches and calls that hold are both common.
test "exactly the matches that a plain elimination keeps are confirmed" (
  callees: [List<Index>; 3],
  cells: List<(Index, Index)>,
) {
  targets = callees.map(all => copy all.first_items(2))
  functions = List.filled_by(3, index => Function {
    name: "f{index}",
    pattern: [some(u8(index))] + targets[index].map(_ => none),
    calls: List.filled_by(targets[index].size, i => {
      Call { offset: 1 + i, encoding: :rel8, callee: targets[index][i], addend: 3 }
    }),
  })

  bytes = cells.flat_map(((function, distance)) => [u8(function), u8(distance)])
  var matches = List<Placement>()
  for start, byte in bytes {
    if start + targets[byte].size < bytes.size { matches.push(at(byte, start)) }
  }

  var kept = copy matches
  for _ in matches {
    before = copy kept
    kept.retain(caller => {
      List.filled_by(targets[caller.function].size, i => i).all(i => {
        field = caller.start + 1 + i
        before.any(callee => {
          callee.function == targets[caller.function][i]
            and callee.start == field + bytes[field] - 3
        })
      })
    })
  }

  release = Release { library: "x", version: "1", functions }
  result = Matches.new(release, Image { bytes, base: 0 }, matches)
  expect result.confirmed == kept
  expect result.broken.map(broken => broken.placement)
    == matches.filter(found => not kept.has(found))
}
