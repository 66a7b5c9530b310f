8 sensors, 16 directions, 22.500 degrees apart
Found in 2 search steps. All angles run clockwise, as seen from above.
Narrowest stripe: 3 cells, 67.500 degrees, 58.90 mm.

RING
It turns with the vane. Cell 0 is centered under the pointer, and # is paint.
cell  degrees
   0    0.000  ##.............#

ARCS TO PAINT
Paint clockwise between these angles from the pointer. An arc may cross 0.
   from       to
326.250   33.750

SENSORS
Fix them to the mast, at these angles from north. A sensor reads 1 over paint.
sensor  degrees
     0    0.000
     1   45.000
     2   90.000
     3  135.000
     4  180.000
     5  225.000
     6  270.000
     7  315.000

DECODING TABLE
Sensor 0 is the rightmost digit. A reading that isn't listed means a fault.
 reading  direction  degrees
00000001          0    0.000
00000010          2   45.000
00000011          1   22.500
00000100          4   90.000
00000110          3   67.500
00001000          6  135.000
00001100          5  112.500
00010000          8  180.000
00011000          7  157.500
00100000         10  225.000
00110000          9  202.500
01000000         12  270.000
01100000         11  247.500
10000000         14  315.000
10000001         15  337.500
11000000         13  292.500
