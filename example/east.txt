name: East Bank
trust: 1
103 0  # by the bridge
200 0
200 100
102 99
note: the ford floods in spring
98 40
