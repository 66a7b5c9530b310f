7 sensors, 14 directions, 25.714 degrees apart
Found in 2 search steps. All angles run clockwise, as seen from above.
Narrowest stripe: 3 cells, 77.143 degrees, 6731.98 mm.

RING
It turns with the vane. Cell 0 is centered under the pointer, and # is paint.
cell  degrees
   0    0.000  ##...........#

ARCS TO PAINT
Paint clockwise between these angles from the pointer. An arc may cross 0.
   from       to
321.429   38.571

SENSORS
Fix them to the mast, at these angles from north. A sensor reads 1 over paint.
sensor  degrees
     0    0.000
     1   51.429
     2  102.857
     3  154.286
     4  205.714
     5  257.143
     6  308.571

DECODING TABLE
Sensor 0 is the rightmost digit. A reading that isn't listed means a fault.
reading  direction  degrees
0000001          0    0.000
0000010          2   51.429
0000011          1   25.714
0000100          4  102.857
0000110          3   77.143
0001000          6  154.286
0001100          5  128.571
0010000          8  205.714
0011000          7  180.000
0100000         10  257.143
0110000          9  231.429
1000000         12  308.571
1000001         13  334.286
1100000         11  282.857
