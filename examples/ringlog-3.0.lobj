lobj 1
library ringlog
release 3.0

function log_put
  bytes 8b 07 40 88 74 07 04 ff c0 83 e0 7f 89 07 c3

end
