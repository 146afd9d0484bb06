lobj 1
library zpack
release 1.2

function checksum
  bytes b8 01 00 00 00 48 85 f6 74 10 0f b6 17 c1 c0 05
  bytes 01 d0 48 ff c7 48 ff ce 75 f0 35 5a 5a 5a 5a c3

function pack
  bytes 53 55 41 54 48 89 fb 48 89 f5 41 bc 09 00 00 00
  bytes e8 00000000
  call 17 rel32 checksum -4
  bytes 33 05 00000000
  patch 23 4  # the address of a variable
  bytes 89 04 2b 44 88 64 2b 04 48 8d 45 05 41 5c 5d 5b c3

function unpack
  bytes f3 0f 1e fa 48 81 fe 00 20 00 00 77 16 48 83 fe 05
  bytes 72 10 48 83 ee 05 80 7c 37 04 09 77 05
  bytes e9 00000000
  call 31 rel32 checksum -4
  bytes 83 c8 ff c3

end
