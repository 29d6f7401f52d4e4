feeder,load_mw,essential
General Hospital,6.4,yes
Water Works,4.1,yes
Airport,7.5,yes
Town Centre,14.2,no
Harbour Estate,12.6,no
Mill Road,9.8,no
North Heights,8.9,no
Station Street,7.3,no
Riverside,6.2,no
Orchard Park,5.4,no
College Hill,4.7,no
Old Quay,4.3,no
Brook Lane #1,3.6,no
Brook Lane #2,2.9,no
Moor Farms,2.1,no
