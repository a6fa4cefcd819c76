105, 6.5, 0
105, 58, 0
105, 139, 0
105, 168, 197, no failure
125, 0.8, 0
125, 5.2, 0
125, 21, 0
125, 47.5, 0
125, 96, 0
125, 151, 0
125, 168, 194, no failure
150, 0.2, 0
150, 0.9, 0
150, 2.6, 0
150, 5.5, 0
150, 11, 0
150, 18, 0
150, 29, 0
150, 43, 0
150, 61, 0
150, 84, 0
150, 112, 189
