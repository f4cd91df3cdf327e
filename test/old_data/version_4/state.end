
2988240428 7402 18 2 3980
