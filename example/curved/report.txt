Survey         12.4600 West to 12.4900 Bypass, 422.4 ft, mileposts going up
Samples        17, spaced 26.4 ft
Nominal gauge  56.5 in
Curve points   4, left rail positive
Checked        wide gauge, narrow gauge, cant, total cant, 52.8 ft twist

SPEED LIMITS: 2
From            To              Odometer   Length   Speed
12.4500 Bypass  12.4550 Bypass     211.2  26.4 ft  40 mph
12.4700 Bypass  12.4700 Bypass     316.8     0 ft  60 mph

DEFECTS: 2
From            To              Odometer   Length  Defect         Worst  Design  Worst at         Speed
12.4500 Bypass  12.4550 Bypass     211.2  26.4 ft  cant          2.5 in    4 in  12.4550 Bypass  40 mph
12.4700 Bypass  12.4700 Bypass     316.8     0 ft  wide gauge  57.75 in       -  12.4700 Bypass  60 mph

UNMEASURED: none

MILEPOST JUMPS: 1
At            Becomes         Odometer  Numbers
12.5000 West  12.4500 Bypass     211.2  repeat
