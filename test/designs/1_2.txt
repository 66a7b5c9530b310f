1 sensor, 2 directions, 180.000 degrees apart
Found in 2 search steps. All angles run clockwise, as seen from above.

RING
It turns with the vane. Cell 0 is centered under the pointer, and # is paint.
cell  degrees
   0    0.000  .#

ARCS TO PAINT
Paint clockwise between these angles from the pointer. An arc may cross 0.
   from       to
 90.000  270.000

SENSORS
Fix them to the mast, at these angles from north. A sensor reads 1 over paint.
sensor  degrees
     0    0.000

DECODING TABLE
Sensor 0 is the rightmost digit. A reading that isn't listed means a fault.
reading  direction  degrees
      0          0    0.000
      1          1  180.000
