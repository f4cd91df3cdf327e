
3921926805 10676 31 2 2541
