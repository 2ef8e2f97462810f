
3981834880 2206 6 2 1953
