PC01NOTEWish you were here