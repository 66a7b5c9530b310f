3 sensors, 6 directions, 60.000 degrees apart
Found in 2 search steps. All angles run clockwise, as seen from above.
Narrowest stripe: 3 cells, 180.000 degrees, 157.00 mm as marked.

RING
It turns with the vane. Cell 0 is centered under the pointer, and # is paint.
cell  degrees
   0    0.000  ##...#

ARCS TO PAINT
Paint clockwise between these millimeters from the pointer. An arc may cross 0.
   from       to
    236       79

SENSORS
Fix them to the mast, at these millimeters from north. A sensor reads 1 over paint.
sensor       mm
     0        0
     1      105
     2      209

DECODING TABLE
Sensor 0 is the rightmost digit. A reading that isn't listed means a fault.
reading  direction  degrees
    001          0    0.000
    010          2  120.000
    011          1   60.000
    100          4  240.000
    101          5  300.000
    110          3  180.000
