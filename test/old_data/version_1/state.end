
2921655290 4783 18 2 2540
