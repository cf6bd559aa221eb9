
1392488464 5439 5 3 4407

