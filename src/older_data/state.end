
2615647366 24883 29 2 5683
