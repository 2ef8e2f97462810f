
2253361284 4275 24 2 1953
