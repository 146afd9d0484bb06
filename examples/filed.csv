library,release
zpack,1.2
ringlog,3.0
