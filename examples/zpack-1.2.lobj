lobj 1
library zpack
release 1.2

function checksum
  bytes 31 c0 48 85 f6 74 0d 0f b6 17 01 d0 48 ff c7 48 ff ce 75 f3 c3

function pack
  bytes 53 48 89 fb ba 09 00 00 00
  bytes e8 00000000
  call 10 rel32 checksum -4
  bytes 33 05 00000000
  patch 16 4  # the address of a variable
  bytes 89 03 5b c3

function unpack
  bytes 48 81 fe 00 20 00 00 77 05
  bytes e9 00000000
  call 10 rel32 checksum -4
  bytes 83 c8 ff c3

end
