distance_ft,gauge_in,cant_in
0,56.5,0
26.4,56.5,0
52.8,56.5,0
79.2,56.5,1
105.6,56.5,2
132,56.5,3
158.4,56.5,4
184.8,56.5,4
211.2,56.5,2.75
237.6,56.5,2.5
264,56.5,4
290.4,56.5,3
316.8,57.75,2
343.2,56.5,1
369.6,56.5,0
396,56.5,0
422.4,56.5,0
