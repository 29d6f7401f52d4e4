# Agreed with the council
# feeder          block  stage  load MW
Mill Road         B1         1    9.500
North Heights     B2         2    8.900
HARBOUR ESTATE    B3         3   12.000
Gas Works         B3         3    1.200
General Hospital  -          -    6.400
Water Works       -          -    4.100
Airport           -          -    7.500
Town Centre       -          -   14.800
Station Street    -          -    7.300
Riverside         -          -    6.200
Orchard Park      -          -    5.400
College Hill      -          -    4.700
Old Quay          -          -    4.300
Brook Lane #1     -          -    3.600
Brook Lane #2     -          -    2.900
