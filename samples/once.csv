105, 168, 990, 10 failed since 0
125, 168, 976, 24 failed since 0
150, 168, 941, 59 failed since 0
