5 sensors, 30 directions, 12.000 degrees apart
Found in 7 search steps. All angles run clockwise, as seen from above.

RING
It turns with the vane. Cell 0 is centered under the pointer, and # is paint.
cell  degrees
   0    0.000  ####.....###........###..#####

ARCS TO PAINT
Paint clockwise between these angles from the pointer. An arc may cross 0.
   from       to
102.000  138.000
234.000  270.000
294.000   42.000

SENSORS
Fix them to the mast, at these angles from north. A sensor reads 1 over paint.
sensor  degrees
     0    0.000
     1   72.000
     2  144.000
     3  216.000
     4  288.000

DECODING TABLE
Sensor 0 is the rightmost digit. A reading that isn't listed means a fault.
reading  direction  degrees
  00001          0    0.000
  00010          6   72.000
  00011          5   60.000
  00100         12  144.000
  00101          1   12.000
  00110         11  132.000
  00111         10  120.000
  01000         18  216.000
  01001         19  228.000
  01010          7   84.000
  01011          8   96.000
  01100         17  204.000
  01101         20  240.000
  01110         16  192.000
  01111          9  108.000
  10000         24  288.000
  10001         29  348.000
  10010         25  300.000
  10011          4   48.000
  10100         13  156.000
  10101          2   24.000
  10110         14  168.000
  10111          3   36.000
  11000         23  276.000
  11001         28  336.000
  11010         26  312.000
  11011         27  324.000
  11100         22  264.000
  11101         21  252.000
  11110         15  180.000
