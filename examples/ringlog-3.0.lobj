lobj 1
library ringlog
release 3.0

function log_put
  bytes f3 0f 1e fa 8b 07 40 88 74 07 08 ff c0 83 e0 7f 89 07
  bytes 3b 47 04 75 0b 8d 50 01 83 e2 7f 89 57 04 31 c0 c3

end
