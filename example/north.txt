name: North Ridge
trust: 2
20 112
80 110
50 200
