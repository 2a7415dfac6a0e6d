
3733088193 28793 47 2 5287
