
1424178683 20908 32 2 5287
