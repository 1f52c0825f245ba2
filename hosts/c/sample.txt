schie 0 -340 0 0
vliet 0 -420 0 0
schie 1 -335 0 0
vliet 1 -418 0 0
schie 2 -332 0 0
vliet 2 -423 0 0
schie 3 -327 0 0
vliet 3 -419 0 0
schie 4 -323 0 0
vliet 4 -419 0 0
schie 5 -319 0 0
schie 6 -315 0 0
schie 7 -311 0 0
schie 8 -307 0 0
schie 9 -303 0 0
schie 10 -299 0 0
schie 11 -297 0 0
schie 12 -295 0 0
schie 13 -293 0 0
schie 14 -293 0 1
schie 15 -294 0 1
schie 16 -295 0 1
schie 17 -296 0 1
schie 18 - 0 1
schie 19 - 0 1
schie 20 - 0 1
schie 21 - 0 1
schie 22 -310 1 1
schie 23 -311 1 1
vliet 23 -419 0 0
schie 24 -313 1 1
vliet 24 -419 0 0
schie 25 -314 0 1
vliet 25 -420 0 0
schie 26 -315 0 1
vliet 26 -418 0 0
schie 27 -317 0 1
vliet 27 -423 0 0
