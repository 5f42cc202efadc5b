
790995895 8215 23 2 1728
