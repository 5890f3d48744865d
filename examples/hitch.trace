# Four frames and a deadline of 160 ticks. A job moves from worker-1 to worker-2,
# the third frame is slow, and lines 23 to 25 were lost in the fourth.
1 0 main frame
2 0 main begin - update
3 10 main begin 2 physics
4 60 main end 3
5 100 main end 2
6 150 main frame
7 150 main begin - update
8 160 worker-1 begin - stream level
9 170 worker-1 begin 8 decompress
10 190 worker-1 pause 8
11 210 main end 7
12 300 main frame
13 300 main begin - update
14 310 main begin 13 physics
15 320 worker-2 resume 8
16 400 worker-2 end 9
17 405 worker-2 end 8
18 550 main end 14
19 590 main end 13
20 600 main frame
21 600 main begin - update
22 610 main begin 21 physics
26 900 main begin 21 animate
27 930 main end 26
28 940 main end 21
29 950 main frame
