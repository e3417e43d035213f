section,milepost,cant_in
West,12.47,0
West,12.49,4
Bypass,12.46,4
Bypass,12.48,0
