
845728488 20033 27 2 9319
