Kalah: 32 to 16 in 51 moves, [5, 1, 0, 2, 5, 4, 4, 5, 1, 5, 0, 1, 4, 5, 2, 3, 5, 1, 2, 4, 5, 3, 5, 4, 0, 2, 2, 3, 1, 5, 0, 4, 5, 3, 5, 1, 2, 5, 3, 4, 0, 5, 1, 3, 2, 2, 3, 5, 4, 1, 5]
Oware: 26 to 16 in 163 moves, [5, 5, 1, 2, 1, 1, 5, 3, 2, 3, 3, 1, 1, 3, 5, 2, 0, 5, 0, 2, 3, 3, 2, 1, 1, 0, 0, 5, 0, 4, 5, 3, 3, 0, 1, 0, 5, 2, 2, 5, 0, 4, 0, 3, 1, 5, 3, 4, 0, 5, 5, 0, 2, 1, 1, 2, 2, 3, 3, 4, 0, 5, 5, 0, 1, 1, 0, 2, 1, 3, 2, 4, 3, 5, 4, 1, 0, 4, 0, 2, 1, 3, 5, 4, 2, 2, 4, 5, 3, 0, 2, 1, 0, 3, 1, 4, 0, 2, 1, 4, 4, 0, 2, 1, 3, 5, 0, 2, 4, 3, 0, 4, 2, 5, 5, 0, 0, 1, 3, 2, 4, 3, 0, 5, 1, 1, 0, 2, 3, 3, 1, 0, 5, 0, 4, 0, 2, 1, 4, 3, 3, 2, 4, 4, 0, 3, 2, 4, 1, 5, 5, 0, 1, 2, 0, 1, 1, 3, 2, 5, 3, 0, 5]
Congkak: 52 to 46 in 56 moves, [6, 5, 0, 6, 6, 2, 6, 3, 1, 0, 6, 1, 6, 3, 1, 2, 1, 0, 2, 0, 6, 3, 0, 2, 0, 6, 0, 2, 4, 5, 4, 6, 4, 0, 2, 0, 0, 6, 2, 3, 5, 4, 1, 2, 0, 1, 3, 2, 1, 6, 5, 4, 3, 2, 1, 0]
wide Kalah: 128 to 112 in 216 moves, [11, 0, 2, 11, 5, 1, 11, 6, 5, 11, 0, 11, 9, 9, 8, 3, 11, 1, 10, 9, 5, 11, 9, 6, 10, 3, 4, 5, 8, 1, 2, 4, 8, 8, 4, 6, 7, 7, 11, 10, 1, 11, 0, 3, 11, 3, 8, 11, 5, 11, 2, 6, 4, 10, 7, 8, 6, 5, 4, 9, 10, 2, 6, 5, 7, 1, 6, 10, 10, 0, 9, 8, 3, 10, 1, 2, 7, 9, 7, 4, 10, 10, 2, 8, 3, 9, 10, 6, 5, 6, 10, 7, 4, 10, 2, 11, 11, 11, 9, 10, 0, 8, 7, 8, 9, 3, 11, 10, 11, 5, 11, 7, 4, 0, 7, 4, 5, 1, 11, 8, 11, 10, 9, 9, 10, 2, 6, 8, 9, 5, 6, 7, 10, 11, 0, 7, 3, 11, 8, 9, 10, 10, 1, 8, 6, 9, 11, 10, 11, 7, 4, 1, 8, 3, 7, 4, 2, 0, 11, 0, 8, 1, 6, 7, 4, 5, 9, 9, 5, 11, 7, 6, 9, 9, 6, 11, 8, 7, 7, 8, 9, 10, 0, 9, 11, 10, 1, 2, 11, 3, 0, 0, 2, 5, 4, 1, 3, 2, 1, 8, 4, 3, 5, 4, 6, 6, 7, 7, 8, 8, 9, 11, 9, 10, 10, 11]
opposed chains: 25 to 55 in 281 moves, [6, 0, 6, 3, 6, 0, 4, 7, 6, 3, 2, 4, 4, 3, 1, 6, 6, 3, 7, 1, 0, 6, 5, 0, 4, 4, 1, 0, 7, 0, 7, 0, 7, 0, 7, 0, 7, 0, 7, 0, 7, 0, 7, 0, 7, 0, 7, 0, 7, 0, 7, 0, 7, 0, 7, 0, 7, 0, 7, 0, 7, 0, 7, 0, 7, 0, 7, 0, 7, 0, 7, 0, 7, 0, 7, 0, 7, 0, 7, 0, 0, 3, 2, 4, 7, 0, 7, 0, 1, 5, 3, 7, 4, 6, 0, 4, 7, 0, 2, 2, 7, 6, 0, 4, 5, 5, 2, 6, 3, 7, 4, 5, 5, 6, 1, 0, 7, 0, 7, 2, 2, 4, 6, 0, 1, 5, 0, 6, 4, 7, 5, 5, 2, 3, 7, 4, 1, 7, 0, 6, 2, 4, 1, 5, 2, 2, 7, 3, 4, 0, 6, 2, 3, 0, 6, 2, 7, 4, 5, 1, 0, 1, 2, 7, 3, 2, 4, 6, 5, 4, 6, 2, 7, 5, 1, 4, 3, 3, 4, 1, 2, 2, 3, 1, 5, 0, 7, 0, 7, 0, 7, 0, 7, 0, 7, 0, 7, 0, 7, 0, 7, 0, 7, 0, 7, 0, 7, 0, 7, 0, 7, 0, 7, 0, 7, 0, 7, 0, 7, 0, 7, 0, 7, 0, 7, 0, 7, 0, 7, 0, 7, 0, 7, 0, 7, 0, 7, 0, 7, 0, 7, 0, 7, 0, 7, 0, 7, 0, 7, 0, 7, 0, 7, 0, 7, 0, 7, 0, 7, 0, 7, 0, 7, 0, 7, 0, 7, 0, 7, 0, 7, 0, 7, 0, 7, 0, 7, 0, 6, 0, 5]
short relays: 68 to 39 in 95 moves, [3, 8, 3, 8, 6, 5, 0, 4, 5, 3, 5, 5, 6, 8, 8, 3, 1, 8, 7, 1, 3, 7, 7, 8, 4, 6, 0, 4, 2, 1, 2, 5, 8, 3, 5, 4, 8, 2, 0, 4, 1, 0, 6, 3, 2, 0, 7, 6, 8, 6, 2, 8, 7, 4, 0, 1, 3, 4, 2, 8, 6, 5, 3, 7, 0, 8, 2, 3, 3, 6, 8, 0, 2, 4, 4, 8, 7, 1, 6, 2, 3, 3, 7, 4, 4, 6, 8, 0, 5, 1, 6, 2, 7, 3, 8]
opposed relays: 90 to 70 in 53 moves, [6, 9, 0, 0, 7, 3, 7, 8, 9, 1, 0, 2, 3, 1, 4, 6, 0, 1, 4, 5, 9, 2, 6, 9, 6, 4, 8, 2, 2, 9, 7, 5, 0, 2, 0, 3, 0, 4, 0, 3, 6, 3, 0, 5, 2, 8, 6, 7, 5, 8, 0, 1, 4]
