
3590223519 15994 28 2 9465
