Survey         12.4500 West to 13.0126 East, 700 ft, mileposts going up
Samples        67, spaced 10 ft
Nominal gauge  56.5 in
Joined within  100 ft
Checked        wide gauge, narrow gauge, cant, 20 ft twist

SPEED LIMITS: 3
From            To              Odometer  Length   Speed
12.4670 West    12.4746 West          90   40 ft  10 mph
12.4973 West    12.4720 Bypass       250  130 ft  25 mph
12.4777 Bypass  12.4795 Bypass       410   10 ft  60 mph

DEFECTS: 4
From            To              Odometer  Length  Defect         Worst  Worst at         Speed
12.4670 West    12.4746 West          90   40 ft  20 ft twist  2.25 in  12.4727 West    10 mph
12.4689 West    12.4727 West         100   20 ft  wide gauge   57.8 in  12.4708 West    25 mph
12.4973 West    12.4720 Bypass       250  130 ft  wide gauge   57.9 in  12.4701 Bypass  25 mph
12.4777 Bypass  12.4795 Bypass       410   10 ft  wide gauge   57.6 in  12.4777 Bypass  60 mph

UNMEASURED: 2
From            To              Odometer  Length  Not measured
12.4720 Bypass  12.4777 Bypass       380   30 ft  gauge
12.4947 Bypass  12.5042 Bypass       500   50 ft  gauge, cant, twist

TWIST NOT FULLY CHECKED: 1
From            To              Odometer  Length  Check
12.4909 Bypass  12.5080 Bypass       480   90 ft  20 ft twist

MILEPOST JUMPS: 2
At              Becomes         Odometer  Numbers
12.5000 West    12.4500 Bypass       264  repeat
12.5200 Bypass  13.0000 East       633.6  jump
