105, 24, 0, 2 failed since 0
105, 48, 0, 0 failed since 24
105, 96, 0, 2 failed since 48
105, 168, 495, 1 failed since 96
125, 24, 0, 5 failed since 0
125, 48, 0, 2 failed since 24
125, 96, 0, 2 failed since 48
125, 168, 488, 3 failed since 96
150, 24, 0, 15 failed since 0
150, 48, 50, 6 failed since 24
150, 96, 0, 7 failed since 48
150, 168, 413, 9 failed since 96
