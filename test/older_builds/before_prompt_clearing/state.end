
2295300334 12204 15 2 4193
