5 sensors, 10 directions, 36.000 degrees apart
Found in 2 search steps. All angles run clockwise, as seen from above.
Narrowest stripe: 3 cells, 108.000 degrees.
The budget ran out. A ring with wider stripes may exist.

RING
It turns with the vane. Cell 0 is centered under the pointer, and # is paint.
cell  degrees
   0    0.000  ##.......#

ARCS TO PAINT
Paint clockwise between these angles from the pointer. An arc may cross 0.
   from       to
306.000   54.000

SENSORS
Fix them to the mast, at these angles from north. A sensor reads 1 over paint.
sensor  degrees
     0    0.000
     1   72.000
     2  144.000
     3  216.000
     4  288.000

DECODING TABLE
Sensor 0 is the rightmost digit. A reading that isn't listed means a fault.
reading  direction  degrees
  00001          0    0.000
  00010          2   72.000
  00011          1   36.000
  00100          4  144.000
  00110          3  108.000
  01000          6  216.000
  01100          5  180.000
  10000          8  288.000
  10001          9  324.000
  11000          7  252.000
