# time in nanoseconds, size in bytes, optional color

# A burst of full-size packets
0        1500
12000    1500
24000    1500
36000    1500
48000    1500
60000    1500

# Steady traffic, some of it already marked upstream
3000000  1500 green
4500000  576  yellow
6000000  1500
7500000  64   red
9000000  1500 green
