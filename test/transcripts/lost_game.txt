> light
How full each ring is, going outward from the sun:

Tilt      0°   30°   60°   90°  120°  150°  Caught
0.2 AU     .     .     .     .     .     .      0%
0.3 AU   40%     .     .     .     .     .   8.86%
   o  Mercury: 59.7% daylight
0.5 AU     .     .     .     .     .     .      0%
   o  Venus: 59.7% daylight
0.8 AU     .     .     .     .     .     .      0%
   o  HOME: 59.7% daylight
1.2 AU     .     .     .     .     .     .      0%
   o  Mars, Jupiter, Saturn: 59.7% daylight

Ring        Catches  Of the sun  Lost to shade
0.3 AU, 0°  33.9 YW       8.86%             0%

Captured           33,932,924,403,158,948 GW  8.86%
Escaping          348,867,075,596,841,052 GW  91.1%
The sun's output  382,800,000,000,000,000 GW   100%

> transit
Cargo                                  Mass  Arrives
Salvage from 0.3 AU, 0° to Mercury  28.1 Et     2280

> energy
In the 2260s you had 42.4 YW. Factories could take 14.3%, and spent 1.21%.
Collectors that wore out: 56.2 Et. Half of their mass is salvaged.

Job                     Share  Spent     Made
Mercury, given 6.09 YW
  mining                  35%     0%        0
  copying                 25%     8%  4.29 Et
  launching               40%     0%        0

> mass
Mined from Mercury   330,000,000,000,000 Mt   330 Et
Total mined          330,000,000,000,000 Mt   330 Et

Ore                   13,007,641,019,635 Mt    13 Et
Factories             16,569,942,856,896 Mt  16.5 Et
Collectors           224,833,426,153,732 Mt   224 Et
In transit            28,104,178,269,216 Mt  28.1 Et
Worn to dust          47,484,811,700,521 Mt  47.4 Et
Total accounted for  330,000,000,000,000 Mt   330 Et

> undo
Taken back:
# 2260
next 1
yes
# 2270

=== 2260, with 34 decades left ===
Sun     [##..................] 11% caught, of a goal of 90%
Energy  42.4 YW: 35% to mining, 25% to copying and 40% to launching
Home    4.0 °C and harsh, in 49.6% of its daylight

Planet   Rock left      Ore  Factories  Arriving  Daylight
Mercury         0%  4.29 Et    12.2 Et         0     49.6%

Ring        Plan   Full  Catches  Arriving
0.3 AU, 0°  100%  50.3%  42.4 YW         0

Hint: Factories on Mercury have only ore left. `send` them on when it runs low.
Hint: 57.5% of your energy went unused for want of factories.
DANGER: On your present orders, home freezes in 2270.

> energy
In the 2250s you had 19.6 YW. Factories could take 42.4%, and spent 0.856%.
Collectors that wore out: 26 Et. Half of their mass is salvaged.

Job                     Share  Spent    Made
Mercury, given 8.33 YW
  mining                  35%     0%       0
  copying                 25%     2%  1.4 Et
  launching               40%     0%       0

