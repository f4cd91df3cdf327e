
2843327947 8125 22 2 4544
