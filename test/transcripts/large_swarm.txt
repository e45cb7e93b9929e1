> light
How full each ring is, going outward from the sun:

Tilt      0°   30°   60°   90°  120°  150°  Caught
0.2 AU     .     .     .     .     .     .      0%
0.3 AU     .     .  100%  100%  100%     .     54%
   o  Mercury: 81.8% daylight
0.5 AU     .     .     .     .     .     .      0%
   o  Venus: 81.8% daylight
0.8 AU     .     .     .     .     .     .      0%
   o  HOME: 81.8% daylight
1.2 AU     .   21%     .     .     .     .   3.46%
   o  Mars, Jupiter, Saturn: 79.8% daylight

Ring          Catches  Of the sun  Lost to shade
0.3 AU, 60°   84.2 YW         22%             0%
0.3 AU, 90°   61.2 YW         16%            27%
0.3 AU, 120°  61.2 YW         16%            27%
1.2 AU, 30°   13.2 YW       3.46%            27%

Captured          219,962,858,846,877,244 GW  57.4%
Escaping          162,837,141,153,122,756 GW  42.5%
The sun's output  382,800,000,000,000,000 GW   100%

> transit
Cargo                                      Mass  Arrives
Salvage from 0.3 AU, 60° to Jupiter     55.8 Et     2320
Salvage from 0.3 AU, 90° to Jupiter     55.8 Et     2320
Salvage from 0.3 AU, 120° to Jupiter    55.8 Et     2320
Collectors from Jupiter to 0.3 AU, 90°   125 Et     2320
Salvage from 0.3 AU, 60° to Jupiter     55.8 Et     2330
Salvage from 0.3 AU, 90° to Jupiter     55.8 Et     2330
Salvage from 0.3 AU, 120° to Jupiter    55.8 Et     2330
Collectors from Jupiter to 0.3 AU, 90°   125 Et     2330

> energy
In the 2290s you had 206 YW. Factories could take 100%, and spent 8.05%.
Collectors that wore out: 334 Et. Half of their mass is salvaged.

Job                     Share  Spent     Made
Venus, given 199 YW
  mining                  26%     0%        0
  copying                  9%     5%    79 Et
  launching               65%     0%        0
Jupiter, given 7.16 YW
  mining                  26%    26%   155 Et
  copying                  9%     9%  5.37 Et
  launching               65%    65%   125 Et

> mass
Mined from Mercury      65,180,902,813,035 Mt  65.1 Et
Mined from Venus     4,870,000,000,000,000 Mt  4.87 Zt
Mined from Jupiter     310,336,064,486,523 Mt   310 Et
Total mined          5,245,516,967,299,558 Mt  5.24 Zt

Ore                     48,803,405,898,591 Mt  48.8 Et
Factories              526,039,613,669,439 Mt   526 Et
Collectors           3,605,551,524,701,542 Mt   3.6 Zt
In transit             586,423,836,070,154 Mt   586 Et
Worn to dust           478,698,586,959,832 Mt   478 Et
Total accounted for  5,245,516,967,299,558 Mt  5.24 Zt

