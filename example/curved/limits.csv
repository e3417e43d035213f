check,length_ft,over_in,speed_mph
wide_gauge,,1,60
narrow_gauge,,0.5,0
cant,,1,40
cant,,2,10
total_cant,,7,0
twist,52.8,3,10
