3,000,000 years simulated with seed 1. Amounts are in dollars.

An average year           No insurance         p1         p2         p3         p4         p5         p6         p7         p8
  Losses                         8,264      8,264      8,264      8,264      8,264      8,264      8,264      8,264      8,264
  Insured                            0      7,754      7,256      6,783      6,337      5,924      5,546      5,198      4,881
  Retained                       8,264        510      1,008      1,481      1,927      2,340      2,718      3,066      3,383
  Premiums                           0          0          0          0          0          0          0          0          0
  Retained plus premiums         8,264        510      1,008      1,481      1,927      2,340      2,718      3,066      3,383

Retained in a bad year    No insurance         p1         p2         p3         p4         p5         p6         p7         p8
  50% (1 in 2)                       0          0          0          0          0          0          0          0          0
  90% (1 in 10)                      0          0          0          0          0          0          0          0          0
  99% (1 in 100)                     0          0          0          0          0          0          0          0          0
  99.9% (1 in 1,000)                 0          0          0          0          0          0          0          0          0
  99.99% (1 in 10,000)      22,250,262  1,000,000  2,000,000  3,000,000  4,000,000  5,000,000  6,000,000  7,000,000  8,000,000
  Worst simulated          217,081,901  1,000,000  2,000,000  3,000,000  4,000,000  5,000,000  6,000,000  7,000,000  8,000,000
    in year                     606779       6809       6809       6809       6809       6809       6809       6809       6809

No insurance: its worst 3,000 years (beyond 99.9%)
  Kind of loss   Average loss   Retained    Share  Years as the largest
  rogue trading     8,263,546  8,263,546  100.00%                 1,535
  All               8,263,546  8,263,546  100.00%                 1,535

p1: its layers
  Layer  Premium  Average paid  Years with cap used up
  only         0         7,753               0 (0.00%)

p1: its worst 3,000 years (beyond 99.9%)
  Kind of loss   Average loss  Retained    Share  Years as the largest
  rogue trading     8,263,546   510,388  100.00%                 1,535
  All               8,263,546   510,388  100.00%                 1,535

p2: its layers
  Layer  Premium  Average paid  Years with cap used up
  only         0         7,256               0 (0.00%)

p2: its worst 3,000 years (beyond 99.9%)
  Kind of loss   Average loss   Retained    Share  Years as the largest
  rogue trading     8,263,546  1,008,031  100.00%                 1,535
  All               8,263,546  1,008,031  100.00%                 1,535

p3: its layers
  Layer  Premium  Average paid  Years with cap used up
  only         0         6,782               0 (0.00%)

p3: its worst 3,000 years (beyond 99.9%)
  Kind of loss   Average loss   Retained    Share  Years as the largest
  rogue trading     8,263,546  1,481,381  100.00%                 1,535
  All               8,263,546  1,481,381  100.00%                 1,535

p4: its layers
  Layer  Premium  Average paid  Years with cap used up
  only         0         6,337               0 (0.00%)

p4: its worst 3,000 years (beyond 99.9%)
  Kind of loss   Average loss   Retained    Share  Years as the largest
  rogue trading     8,263,546  1,926,563  100.00%                 1,535
  All               8,263,546  1,926,563  100.00%                 1,535

p5: its layers
  Layer  Premium  Average paid  Years with cap used up
  only         0         5,924               0 (0.00%)

p5: its worst 3,000 years (beyond 99.9%)
  Kind of loss   Average loss   Retained    Share  Years as the largest
  rogue trading     8,263,546  2,339,834  100.00%                 1,535
  All               8,263,546  2,339,834  100.00%                 1,535

p6: its layers
  Layer  Premium  Average paid  Years with cap used up
  only         0         5,546               0 (0.00%)

p6: its worst 3,000 years (beyond 99.9%)
  Kind of loss   Average loss   Retained    Share  Years as the largest
  rogue trading     8,263,546  2,717,650  100.00%                 1,535
  All               8,263,546  2,717,650  100.00%                 1,535

p7: its layers
  Layer  Premium  Average paid  Years with cap used up
  only         0         5,198               0 (0.00%)

p7: its worst 3,000 years (beyond 99.9%)
  Kind of loss   Average loss   Retained    Share  Years as the largest
  rogue trading     8,263,546  3,065,590  100.00%                 1,535
  All               8,263,546  3,065,590  100.00%                 1,535

p8: its layers
  Layer  Premium  Average paid  Years with cap used up
  only         0         4,880               0 (0.00%)

p8: its worst 3,000 years (beyond 99.9%)
  Kind of loss   Average loss   Retained    Share  Years as the largest
  rogue trading     8,263,546  3,383,496  100.00%                 1,535
  All               8,263,546  3,383,496  100.00%                 1,535
