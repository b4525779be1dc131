Kalah: 30 to 18 in 55 moves, [5, 1, 0, 2, 5, 4, 3, 5, 3, 2, 0, 4, 1, 0, 5, 4, 5, 4, 5, 2, 2, 5, 4, 3, 4, 3, 0, 5, 0, 1, 1, 4, 2, 5, 5, 3, 4, 2, 3, 1, 4, 2, 1, 4, 5, 0, 0, 5, 1, 1, 3, 2, 4, 3, 5]
Oware: 14 to 25 in 150 moves, [5, 5, 2, 2, 5, 1, 1, 0, 5, 0, 4, 0, 1, 5, 1, 2, 3, 3, 1, 0, 3, 2, 5, 2, 4, 0, 5, 3, 2, 0, 5, 2, 4, 0, 3, 3, 4, 4, 0, 1, 5, 1, 0, 4, 0, 2, 0, 4, 1, 2, 5, 1, 4, 3, 0, 1, 3, 4, 2, 0, 1, 1, 0, 4, 3, 3, 2, 5, 4, 1, 0, 5, 0, 4, 5, 5, 1, 0, 4, 1, 3, 0, 2, 0, 5, 0, 4, 3, 0, 0, 1, 5, 3, 4, 4, 5, 2, 2, 2, 5, 3, 3, 4, 1, 0, 3, 2, 0, 3, 2, 1, 4, 1, 5, 3, 1, 1, 3, 2, 2, 0, 3, 1, 4, 5, 2, 2, 0, 0, 1, 3, 4, 1, 3, 2, 4, 5, 2, 0, 0, 3, 3, 4, 3, 1, 1, 5, 2, 2, 5]
Congkak: 74 to 24 in 52 moves, [6, 5, 0, 6, 5, 3, 2, 0, 0, 0, 1, 1, 0, 5, 0, 3, 1, 1, 0, 4, 2, 2, 1, 0, 4, 3, 1, 2, 0, 3, 6, 1, 4, 0, 0, 1, 3, 5, 2, 4, 0, 1, 3, 2, 1, 6, 5, 4, 3, 2, 1, 0]
wide Kalah: 120 to 120 in 190 moves, [11, 0, 2, 11, 10, 10, 1, 3, 3, 10, 0, 4, 5, 10, 6, 1, 4, 11, 7, 11, 2, 8, 0, 7, 2, 5, 4, 9, 5, 2, 2, 6, 8, 9, 1, 7, 11, 0, 4, 5, 2, 11, 8, 0, 2, 8, 3, 1, 4, 10, 8, 6, 9, 10, 8, 11, 6, 9, 3, 10, 2, 11, 4, 9, 11, 8, 11, 4, 11, 8, 2, 2, 7, 11, 4, 6, 9, 10, 3, 5, 8, 6, 7, 9, 4, 7, 0, 4, 3, 10, 1, 5, 7, 7, 3, 8, 10, 9, 6, 6, 7, 0, 5, 3, 10, 1, 10, 7, 4, 8, 9, 9, 2, 10, 2, 4, 5, 10, 9, 6, 10, 3, 8, 0, 11, 4, 7, 11, 9, 11, 10, 7, 8, 9, 5, 11, 8, 10, 7, 11, 1, 9, 0, 8, 6, 11, 9, 2, 10, 11, 8, 3, 3, 6, 1, 5, 7, 10, 11, 4, 8, 8, 9, 11, 4, 6, 9, 5, 10, 8, 9, 9, 10, 11, 10, 11, 7, 7, 9, 8, 10, 8, 6, 9, 11, 9, 11, 10, 7, 11]
opposed chains: 48 to 32 in 279 moves, [5, 0, 4, 4, 5, 0, 3, 2, 5, 5, 4, 0, 1, 3, 2, 7, 6, 7, 2, 3, 1, 4, 0, 6, 5, 4, 1, 3, 2, 0, 5, 5, 6, 4, 4, 3, 7, 1, 3, 2, 0, 1, 5, 5, 1, 4, 7, 7, 4, 6, 7, 4, 2, 5, 7, 4, 3, 0, 3, 6, 2, 5, 3, 7, 1, 6, 2, 3, 5, 4, 3, 5, 6, 2, 0, 4, 4, 5, 5, 3, 1, 4, 2, 0, 7, 0, 7, 3, 3, 0, 7, 0, 7, 0, 7, 0, 7, 0, 7, 0, 7, 0, 7, 0, 7, 0, 7, 0, 7, 0, 7, 0, 7, 0, 7, 0, 7, 0, 7, 0, 7, 0, 7, 0, 7, 0, 7, 0, 7, 0, 7, 0, 7, 0, 7, 0, 7, 0, 7, 0, 7, 0, 7, 0, 7, 0, 7, 0, 7, 0, 7, 0, 7, 0, 7, 0, 7, 0, 7, 0, 7, 0, 7, 0, 7, 0, 7, 0, 7, 0, 7, 0, 7, 0, 7, 1, 7, 2, 7, 1, 4, 0, 5, 4, 6, 3, 7, 0, 7, 0, 7, 0, 7, 0, 7, 0, 7, 0, 7, 0, 7, 0, 7, 0, 7, 0, 7, 0, 7, 0, 7, 0, 7, 0, 7, 0, 7, 0, 7, 0, 7, 0, 7, 0, 7, 0, 7, 0, 7, 0, 7, 0, 7, 0, 7, 0, 7, 0, 7, 0, 7, 0, 7, 0, 7, 0, 7, 0, 7, 0, 7, 0, 7, 0, 7, 0, 7, 0, 7, 0, 7, 0, 7, 0, 7, 0, 7, 0, 7, 0, 7, 0, 7, 0, 7, 0, 7, 0, 7]
short relays: 46 to 61 in 70 moves, [3, 8, 5, 8, 8, 6, 0, 6, 2, 7, 3, 5, 8, 3, 8, 6, 8, 4, 4, 3, 8, 8, 4, 8, 7, 8, 3, 8, 5, 6, 8, 1, 7, 8, 2, 8, 5, 8, 0, 1, 3, 3, 5, 1, 4, 4, 5, 6, 6, 8, 0, 5, 1, 7, 3, 2, 6, 3, 4, 4, 8, 7, 5, 5, 6, 6, 7, 8, 7, 8]
opposed relays: 105 to 55 in 107 moves, [6, 6, 3, 6, 0, 7, 1, 3, 5, 1, 0, 2, 8, 0, 1, 3, 7, 0, 7, 0, 2, 4, 1, 8, 0, 1, 0, 1, 5, 0, 0, 8, 0, 0, 1, 9, 8, 1, 0, 0, 2, 1, 3, 0, 1, 0, 2, 0, 1, 2, 0, 4, 0, 1, 3, 4, 0, 2, 5, 0, 1, 0, 2, 0, 1, 2, 0, 3, 7, 4, 0, 2, 8, 0, 1, 6, 1, 9, 6, 5, 0, 2, 0, 6, 8, 2, 5, 9, 0, 2, 7, 9, 8, 6, 5, 1, 6, 4, 1, 0, 5, 2, 7, 0, 1, 8, 9]
