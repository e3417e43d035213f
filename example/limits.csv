check,length_ft,over_in,speed_mph
wide_gauge,,1,60
wide_gauge,,1.25,25
wide_gauge,,1.5,0
narrow_gauge,,0.5,0
cant,,7,25
twist,20,1,40
twist,20,2,10
