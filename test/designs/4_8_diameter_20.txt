4 sensors, 8 directions, 45.000 degrees apart
Found in 2 search steps. All angles run clockwise, as seen from above.
Narrowest stripe: 3 cells, 135.000 degrees, 23.56 mm.

RING
It turns with the vane. Cell 0 is centered under the pointer, and # is paint.
cell  degrees
   0    0.000  ##.....#

ARCS TO PAINT
Paint clockwise between these angles from the pointer. An arc may cross 0.
   from       to
292.500   67.500

SENSORS
Fix them to the mast, at these angles from north. A sensor reads 1 over paint.
sensor  degrees
     0    0.000
     1   90.000
     2  180.000
     3  270.000

DECODING TABLE
Sensor 0 is the rightmost digit. A reading that isn't listed means a fault.
reading  direction  degrees
   0001          0    0.000
   0010          2   90.000
   0011          1   45.000
   0100          4  180.000
   0110          3  135.000
   1000          6  270.000
   1001          7  315.000
   1100          5  225.000
