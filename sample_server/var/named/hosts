printer     A     10.0.0.9
$GENERATE 101-120 pc${-100,2} A 10.0.0.$
