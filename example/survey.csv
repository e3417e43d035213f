distance_ft,gauge_in,cant_in
0,56.5,0
10,56.5,0
20,56.5,0
30,56.5,0
40,56.5,0
50,56.5,0
60,56.5,0
70,56.5,0
80,56.5,0
90,56.5,0
100,57.6,0.5
110,57.8,1.5
120,57.6,2.75
130,56.5,2.75
140,56.5,2.25
150,56.5,1.75
160,56.5,1.25
170,56.5,0.75
180,56.5,0.25
190,56.5,0
200,56.5,0
210,56.5,0
220,56.5,0
230,56.5,0
240,56.5,0
250,57.6,0
260,57.7,0
270,57.7,0
280,57.6,0
290,56.5,0
300,56.5,0
310,56.5,0
320,56.5,0
330,56.5,0
340,56.5,0
350,56.5,0
360,57.6,0
370,57.9,0
380,57.7,0
390,,0
400,,0
410,57.6,0
420,57.6,0
430,56.5,0
440,56.5,0
450,56.5,0
460,56.5,0
470,56.5,0
480,56.5,0
490,56.5,0
500,56.5,0
550,56.5,3
560,56.5,3
570,56.5,3
580,56.5,3
590,56.5,3
600,56.5,3
610,56.5,3
620,56.5,3
630,56.5,3
640,56.5,3
650,56.5,3
660,56.5,3
670,56.5,3
680,56.5,3
690,56.5,3
700,56.5,3
