3,000,000 years simulated with seed 1. Amounts are in dollars.

An average year            No insurance         p1         p2         p3         p4         p5         p6         p7         p8
  Losses                      7,809,757  7,809,757  7,809,757  7,809,757  7,809,757  7,809,757  7,809,757  7,809,757  7,809,757
  Insured                             0  6,927,329  6,200,071  5,599,343  5,097,499  4,673,010  4,310,219  3,997,301  3,725,218
  Retained                    7,809,757    882,428  1,609,686  2,210,414  2,712,258  3,136,747  3,499,538  3,812,456  4,084,539
  Premiums                            0          0          0          0          0          0          0          0          0
  Retained plus premiums      7,809,757    882,428  1,609,686  2,210,414  2,712,258  3,136,747  3,499,538  3,812,456  4,084,539

Retained in a bad year     No insurance         p1         p2         p3         p4         p5         p6         p7         p8
  50% (1 in 2)                3,510,741  1,000,000  2,000,000  3,000,000  3,510,741  3,510,741  3,510,741  3,510,741  3,510,741
  90% (1 in 10)              16,775,412  1,000,000  2,000,000  3,000,000  4,000,000  5,000,000  6,000,000  7,000,000  8,000,000
  99% (1 in 100)             65,779,319  1,000,000  2,000,000  3,000,000  4,000,000  5,000,000  6,000,000  7,000,000  8,000,000
  99.9% (1 in 1,000)        242,189,068  1,000,000  2,000,000  3,000,000  4,000,000  5,000,000  6,000,000  7,000,000  8,000,000
  99.99% (1 in 10,000)      707,722,514  1,000,000  2,000,000  3,000,000  4,000,000  5,000,000  6,000,000  7,000,000  8,000,000
  Worst simulated         2,069,838,988  1,000,000  2,000,000  3,000,000  4,000,000  5,000,000  6,000,000  7,000,000  8,000,000
    in year                      647812          2          2          2          2          2          2          2          2

No insurance: its worst 3,000 years (beyond 99.9%)
  Kind of loss   Average loss     Retained    Share  Years as the largest
  rogue trading   167,157,765  167,157,765   34.91%                   737
  data breaches   164,010,869  164,010,869   34.25%                 1,115
  lawsuits        147,639,970  147,639,970   30.83%                 1,148
  All             478,808,604  478,808,604  100.00%                 3,000

p1: its layers
  Layer  Premium  Average paid  Years with cap used up
  only         0     6,927,328               0 (0.00%)

p1: its yearly deductibles and sublimits
  Term                        Amount       Years used up
  only: yearly deductible  1,000,000  2,403,425 (80.11%)

p1: its worst 3,000 years (beyond 99.9%)
  Kind of loss   Average loss   Retained    Share  Years as the largest
  lawsuits          7,728,655    818,234   81.82%                 2,395
  data breaches     1,417,722    172,255   17.23%                   577
  rogue trading       566,026      9,510    0.95%                    28
  All               9,712,403  1,000,000  100.00%                 3,000

p2: its layers
  Layer  Premium  Average paid  Years with cap used up
  only         0     6,200,071               0 (0.00%)

p2: its yearly deductibles and sublimits
  Term                        Amount       Years used up
  only: yearly deductible  2,000,000  1,976,713 (65.89%)

p2: its worst 3,000 years (beyond 99.9%)
  Kind of loss   Average loss   Retained    Share  Years as the largest
  lawsuits          9,001,588  1,651,351   82.57%                 2,511
  data breaches     1,642,346    315,648   15.78%                   438
  rogue trading       744,367     33,002    1.65%                    51
  All              11,388,301  2,000,000  100.00%                 3,000

p3: its layers
  Layer  Premium  Average paid  Years with cap used up
  only         0     5,599,343               0 (0.00%)

p3: its yearly deductibles and sublimits
  Term                        Amount       Years used up
  only: yearly deductible  3,000,000  1,641,423 (54.71%)

p3: its worst 3,000 years (beyond 99.9%)
  Kind of loss   Average loss   Retained    Share  Years as the largest
  lawsuits         10,323,961  2,493,614   83.12%                 2,537
  data breaches     1,879,823    435,899   14.53%                   390
  rogue trading       845,155     70,488    2.35%                    73
  All              13,048,940  3,000,000  100.00%                 3,000

p4: its layers
  Layer  Premium  Average paid  Years with cap used up
  only         0     5,097,498               0 (0.00%)

p4: its yearly deductibles and sublimits
  Term                        Amount       Years used up
  only: yearly deductible  4,000,000  1,380,412 (46.01%)

p4: its worst 3,000 years (beyond 99.9%)
  Kind of loss   Average loss   Retained    Share  Years as the largest
  lawsuits         11,983,954  3,341,603   83.54%                 2,572
  data breaches     2,216,194    545,248   13.63%                   336
  rogue trading       911,154    113,149    2.83%                    92
  All              15,111,303  4,000,000  100.00%                 3,000

p5: its layers
  Layer  Premium  Average paid  Years with cap used up
  only         0     4,673,009               0 (0.00%)

p5: its yearly deductibles and sublimits
  Term                        Amount       Years used up
  only: yearly deductible  5,000,000  1,173,942 (39.13%)

p5: its worst 3,000 years (beyond 99.9%)
  Kind of loss   Average loss   Retained    Share  Years as the largest
  lawsuits         13,658,641  4,210,548   84.21%                 2,597
  data breaches     2,607,048    609,735   12.19%                   283
  rogue trading     1,043,995    179,717    3.59%                   120
  All              17,309,683  5,000,000  100.00%                 3,000

p6: its layers
  Layer  Premium  Average paid  Years with cap used up
  only         0     4,310,219               0 (0.00%)

p6: its yearly deductibles and sublimits
  Term                        Amount       Years used up
  only: yearly deductible  6,000,000  1,008,662 (33.62%)

p6: its worst 3,000 years (beyond 99.9%)
  Kind of loss   Average loss   Retained    Share  Years as the largest
  lawsuits         15,181,488  5,035,268   83.92%                 2,576
  data breaches     2,974,494    733,106   12.22%                   294
  rogue trading     1,140,245    231,626    3.86%                   130
  All              19,296,227  6,000,000  100.00%                 3,000

p7: its layers
  Layer  Premium  Average paid  Years with cap used up
  only         0     3,997,301               0 (0.00%)

p7: its yearly deductibles and sublimits
  Term                        Amount     Years used up
  only: yearly deductible  7,000,000  873,406 (29.11%)

p7: its worst 3,000 years (beyond 99.9%)
  Kind of loss   Average loss   Retained    Share  Years as the largest
  lawsuits         16,701,821  5,882,320   84.03%                 2,576
  data breaches     3,398,191    845,110   12.07%                   292
  rogue trading     1,221,892    272,571    3.89%                   132
  All              21,321,904  7,000,000  100.00%                 3,000

p8: its layers
  Layer  Premium  Average paid  Years with cap used up
  only         0     3,725,218               0 (0.00%)

p8: its yearly deductibles and sublimits
  Term                        Amount     Years used up
  only: yearly deductible  8,000,000  762,440 (25.41%)

p8: its worst 3,000 years (beyond 99.9%)
  Kind of loss   Average loss   Retained    Share  Years as the largest
  lawsuits         18,141,387  6,768,026   84.60%                 2,578
  data breaches     3,753,973    923,790   11.55%                   288
  rogue trading     1,328,746    308,184    3.85%                   134
  All              23,224,106  8,000,000  100.00%                 3,000
