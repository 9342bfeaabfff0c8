
3251133605 13696 21 2 10059
