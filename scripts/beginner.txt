# A young child on tables/classic.txt, who works one or two rods at a time and spins them hard.
#
# seconds  rod  movement
0.0 centre        slide 5
0.0 centre        spin 1400
0.4 centre        slide 100 speed 6
0.0 goalie        face 90
0.2 goalie        slide 25 speed 3
0.9 left-wing     spin 1400
0.9 left-wing     slide 100
1.5 left-wing     slide 0
1.0 right-wing    spin -1400
1.0 right-wing    slide 100
1.5 right-wing    slide 0
2.0 left-defence  spin -1400
2.0 left-defence  slide 0
2.5 left-defence  slide 100
2.0 right-defence spin 1400
2.0 right-defence slide 0
2.4 right-defence slide 100
1.8 goalie        slide 55 speed 3
repeat 3.1
