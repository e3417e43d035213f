section,from_mp,to_mp
West,0,12.5
Bypass,12.45,12.52
East,13,40
