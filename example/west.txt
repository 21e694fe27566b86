name: West Bank
trust: 3
0 0
100 0 verified  # bridge
100 100
0 100
