Pantry 1-4, Stairs 2-2, Attic 1-5: scored 100
  Cook  60 53 46 40 33 26 20 13  6  0
  Maid   0  0  0  0 15 13 71 63 89 77
  Vicar  0  0  0  0  0  0  0  0  0  0
  1-6 Cook [Pantry]
  7-10 Maid [Attic, Stairs]
  mislead: 5 of 5, 100%, helped by [Pantry], hurt by []
  conceal: 5 of 5, 100%, helped by [], hurt by []
  plant: 1 of 1, 100%, helped by [Stairs], hurt by []
  unmask: 1 of 1, 100%, helped by [Attic, Stairs], hurt by []
  clear: 1 of 1, 100%, helped by [], hurt by []
Vestry 1-7, Pantry 1-6, Stairs 1-4, Attic 1-3: scored 88
  Cook  35 31 27 23 19 15 11 67 56 46 40 48 39 31 23  0  0  0  0  0
  Maid   0  0  0  0  0  0  0  0  0  0  0  0  0  0 15 13 11 10 68 59
  Vicar 35 31 27 23 19 15 11  7  3  0  0 35 31 27 23 19 15 11  7  3
  1-7 Nobody []
  8-14 Cook [Pantry, Vestry]
  15-18 Nobody []
  19-20 Maid [Attic, Stairs]
  mislead: 7 of 17, 41%, helped by [Pantry, Vestry], hurt by [Pantry, Vestry]
  conceal: 17 of 17, 100%, helped by [], hurt by []
  plant: 1 of 1, 100%, helped by [Stairs], hurt by []
  unmask: 1 of 1, 100%, helped by [Attic, Stairs], hurt by []
  clear: 1 of 1, 100%, helped by [], hurt by []
Attic 2-5, Vestry 4-7, Stairs 1-4, Pantry 5-6: scored 51
  Cook   0  0  0  0  0  0  0  0  0  0  0  0  0  0
  Maid  60 53 81 71 20 14  8  2  0  5  3  3  6  8
  Vicar  0  0  0  0  0  0  0  0  0  0  0  0 35 31
  1-5 Maid [Attic]
  6-12 Nobody []
  13-14 Vicar [Pantry]
  mislead: 0 of 12, 0%, helped by [], hurt by [Attic]
  conceal: 7 of 12, 58%, helped by [Vestry], hurt by [Attic]
  plant: 1 of 1, 100%, helped by [Attic, Stairs], hurt by []
  unmask: 0 of 1, 0%, helped by [], hurt by [Pantry]
  clear: 1 of 1, 100%, helped by [], hurt by []
Pantry 1-4, Vestry 2-3, Attic 1-1: scored 40
  Cook  60 53 46 40 33 26 20
  Maid   0  0  0  0  0  0  0
  Vicar  0  0  0  0  0  0  0
  1-7 Cook [Pantry]
  mislead: 6 of 6, 100%, helped by [Pantry], hurt by []
  conceal: 6 of 6, 100%, helped by [], hurt by []
  plant: 0 of 1, 0%, helped by [], hurt by []
  unmask: 0 of 1, 0%, helped by [], hurt by [Pantry]
  clear: 0 of 1, 0%, helped by [], hurt by [Pantry]
Attic 4-5, Pantry 2-4, Vestry 5-6: scored 44
  Cook   0  0  0  0  0  0  0
  Maid  35 31 27 23 19 15 11
  Vicar  0  0  0  0  0  0  0
  1-4 Maid [Attic]
  5-7 Nobody []
  mislead: 0 of 5, 0%, helped by [], hurt by [Attic]
  conceal: 1 of 5, 20%, helped by [], hurt by [Attic]
  plant: 1 of 1, 100%, helped by [Attic], hurt by []
  unmask: 0 of 1, 0%, helped by [], hurt by []
  clear: 1 of 1, 100%, helped by [], hurt by []
Attic 1-5: scored 40
  Cook   0  0  0  0  0
  Maid   0 60 53 81 71
  Vicar  0  0  0  0  0
  1-1 Nobody []
  2-5 Maid [Attic]
  mislead: 0 of 0, 0%, helped by [], hurt by []
  conceal: 0 of 0, 0%, helped by [], hurt by []
  plant: 0 of 1, 0%, helped by [], hurt by []
  unmask: 1 of 1, 100%, helped by [Attic], hurt by []
  clear: 1 of 1, 100%, helped by [], hurt by []
